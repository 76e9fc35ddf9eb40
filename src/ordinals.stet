// Ordinals in words, such as "twenty-first".
import ./figures
import ./tokens { Token, is_closing, is_opening }
import ./vocabulary { cardinal_of, misspelt_ordinal }
import ./words { Words }

// Returns the last word of an ordinal as the plain number word that it's made from.
fn as_cardinal(token: Token) -> Token? {
  if cardinal_of(token.key) is some(key) { return Token { ..token, key } }
  Token { ..token, key: try misspelt_ordinal(token.key), is_misspelt: true }
}

// Reads all of the tokens as one ordinal, whose last word has been through `as_cardinal`.
fn read_cardinal(tokens: [Token]) -> Words? {
  var found = try words.read_to_end(tokens, 0)
  is_count = found.amount.number.is_whole() and not found.amount.number.is_negative()
  if found.end < tokens.size or found.amount.unit is not :plain or not is_count { return none }
  found.amount.unit = :ordinal
  found
}

// Reads all of the tokens as one ordinal.
pub fn read_all(tokens: [Token]) -> Words? {
  last = try as_cardinal(try tokens.last())
  read_cardinal(copy tokens[..tokens.size - 1] + [last])
}

// Enough to get past a noun and a comma, between a half and the other's bracket.
const max_tokens_apart = 5

fn is_digits_or_bracket(token: Token) -> Bool {
  token.kind is :digits or is_opening(token.key) or is_closing(token.key)
}

fn find_last_word(tokens: [Token], start: Size, end: Size) -> Size? {
  for at in reverse start..end {
    if is_digits_or_bracket(tokens[at]) { break }
    if as_cardinal(tokens[at]) is not none { return at }
  }

  none
}

// Finds the "fifth" of "fifth (5th)", whose figure starts at `start`.
fn find_word_before(tokens: [Token], start: Size) -> Size? {
  open = try tokens[..start].find_last_where(is_digits_or_bracket)
  if not is_opening(tokens[open].key) { return none }
  find_last_word(tokens, max(open - max_tokens_apart, 0), open)
}

// Finds the "fifth" of "5th (fifth)", whose figure ends at `end`.
fn find_word_after(tokens: [Token], end: Size) -> Size? {
  open = end + try tokens[end..].first_items(max_tokens_apart).find_where(is_digits_or_bracket)
  close = open + 1 + try tokens[open + 1..].find_where(is_digits_or_bracket)
  if not is_opening(tokens[open].key) or not is_closing(tokens[close].key) { return none }
  find_last_word(tokens, open + 1, close)
}

// The ordinals in a paragraph's words that may be the other half of one in digits. Anywhere else
// they aren't amounts, since they're as often a fraction or a noun, as in "one hundredth" and "per
// second". `tokens` has their last words as cardinals, and `ends` is in order.
pub type Halves { tokens: List<Token>, ends: List<Size> }

pub fn find_halves(tokens: [Token]) -> Halves {
  var halves = Halves { tokens: [], ends: [] }
  for at, token in tokens {
    if token.kind is not :digits { continue }
    figure = figures.read_ordinal(tokens, at) else continue
    for found in [find_word_before(tokens, at), find_word_after(tokens, figure.end)] {
      last = found else continue
      halves.tokens.extend(tokens[halves.tokens.size..last])
      halves.tokens.push(as_cardinal(tokens[last]) else panic("it was found to be an ordinal"))
      halves.ends.push(last + 1)
    }
  }

  halves
}

// Reads the ordinal that starts at `at`.
pub fn Halves.read(self, at: Size) -> Words? {
  end = try @ends.get(@ends.partition_point(earlier => earlier <= at))
  Words { ..try read_cardinal(@tokens[at..end]), end }
}
