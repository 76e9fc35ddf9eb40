// Settles what only a whole pair can show about a token in it. Each doubt is guessed at, and the
// guess is kept where it makes a pair that bears it out.
import ./amount { read_unit, read_unit_after, read_unit_before }
import ./figures { doubtful_scale }
import ./mentions
import ./nouns { is_time }
import ./ratio
import ./read_words { read_number }
import ./slips { has_slip, meant_scale }
import ./style_sheet { StyleSheet }
import ./survey { Survey }
import ./tokens { Token, is_kind, key_at }
import ./vocabulary { is_number_word }

// Returns the tokens with all but the digits in these ranges taken from `guessed`.
fn with_ranges_of(
  take tokens: List<Token>,
  guessed: [Token],
  ranges: [(Size, Size)],
) -> List<Token> {
  claim every at, token in old tokens {
    if token.kind is :digits { result.get(at) == some(token) }
  }

  for (start, end) in ranges {
    for at in start..end {
      if tokens[at].kind is not :digits { tokens[at] = guessed[at] }
    }
  }

  tokens
}

// Returns the tokens with each slip in a pair's words replaced and marked.
fn settle_slips(take tokens: List<Token>, sheet: StyleSheet) -> List<Token> {
  claim every at, token in old tokens {
    if token.kind is :digits { result.get(at) == some(token) }
  }

  if not has_slip(tokens, 0, tokens.size) { return tokens }

  // An amount with one slip takes in the doubtful words too, such as the end of "twnety fvie", so
  // that its correction doesn't leave them behind.
  guessed = slips.as_meant(tokens)
  amounts = mentions.find(guessed, sheet)
    .map(mention => (mention.place.amount_at, mention.place.end))
    .filter(((start, end)) => has_slip(tokens, start, end))
  likely = with_ranges_of(tokens, guessed, amounts)

  // Outside a pair's words, a guess could only hide or shorten a pair beside it.
  found = Survey(likely, sheet, :trial)
  in_pairs = found.pairs.map(pair => (pair.words_place.amount_at, pair.words_place.end))
    + found.unreadable.map(pair => {
      // A garbled pair's words may be either half.
      if pair.is_garbled() { return (pair.frame.start, pair.frame.end) }
      (pair.broken.amount_at, pair.broken.end)
    })

  with_ranges_of(tokens, likely, in_pairs)
}

// Returns the tokens with the guesses that are borne out. `is_borne_out` is asked of the range of
// each pair, readable or not, that's found once they've all been made.
fn with_guesses(
  take tokens: List<Token>,
  sheet: StyleSheet,
  guess: fn([Token], Size) -> Token?,
  is_borne_out: fn([Token], Size, Size) -> Bool,
) -> List<Token> {
  claim every at, token in old tokens {
    if token.kind is :digits { result.get(at) == some(token) }
  }

  var guessed = List<Token>()
  for at in 0..tokens.size {
    token = guess(tokens, at) else continue
    if guessed.is_empty() { guessed.extend(tokens) }
    guessed[at] = token
  }

  if guessed.is_empty() { return tokens }
  found = Survey(settle_slips(copy guessed, sheet), sheet, :trial)
  kept = found.ranges().filter(((start, end)) => is_borne_out(tokens, start, end))
  with_ranges_of(tokens, guessed, kept)
}

// Guesses that the currency in "2.11 Rs. 500" belongs to the number after it, which has no other.
fn guess_currency(tokens: [Token], at: Size) -> Token? {
  follows_digits = is_kind(tokens, at - 1, :digits)
  if not follows_digits and not is_number_word(key_at(tokens, at - 1)) { return none }
  (_, next) = try read_unit_before(tokens, at)

  // With words on both sides, it's one sum, as "five pounds fifty" is.
  if not follows_digits and not is_kind(tokens, next, :digits) { return none }
  is_bare = if figures.read(tokens, next) is some(figure) {
    figure.unit is :plain
  } else {
    // The paise of "Rupees Five Thousand Fifty Paise" are only its end.
    said = try read_number(tokens, next)
    unit = read_unit_after(tokens, said.end)?.0 else :plain
    unit is :plain or (unit.is_coin() and not said.number.is_below(ratio.of(100)))
  }

  if is_bare { Token { ..tokens[at], starts_sum: true } } else { none }
}

// Says whether a pair starts with such a currency and is a sum, as the one in "500 dollars three
// (3) times" or "500 USD 30 (thirty) days" isn't.
fn is_sum(tokens: [Token], start: Size, end: Size) -> Bool {
  if guess_currency(tokens, start) is none { return false }
  (_, number_at) = read_unit_before(tokens, start) else panic("it was guessed to be a currency")
  for at in number_at..end {
    if read_unit(tokens, at) is not none { return true }
  }

  (tokens[start].has_capital or tokens[start].kind is :mark)
    and not tokens[end..].first_items(2).any(token => is_time(token.key))
}

// Guesses that the "m" of "5m" is short for a scale, and spells it out.
fn guess_scale(tokens: [Token], at: Size) -> Token? {
  if not is_kind(tokens, at - 1, :digits) { return none }
  scale = try doubtful_scale(tokens[at].key)
  Token { ..tokens[at], key: scale.name }
}

fn has_million_or_billion(tokens: [Token], start: Size, end: Size) -> Bool {
  for at in start..end {
    if meant_scale(tokens, at) is some(:million | :billion) { return true }
  }

  false
}

// Returns a paragraph's tokens as they're to be read.
pub fn settle(take tokens: List<Token>, sheet: StyleSheet) -> List<Token> {
  claim every at, token in old tokens {
    if token.kind is :digits { result.get(at) == some(token) }
  }

  with_currencies = with_guesses(tokens, sheet, guess_currency, is_sum)
  settle_slips(with_guesses(with_currencies, sheet, guess_scale, has_million_or_billion), sheet)
}
