// Settles what only a whole pair can show about a word in it. Each doubt is guessed at, and the
// guess is kept where it makes a pair that bears it out.
import ./figures { doubtful_scale }
import ./garbled
import ./mentions
import ./misspelt { meant_scale }
import ./pairs
import ./slips { with_words_of }
import ./style_sheet { StyleSheet }
import ./tokens { Token, is_kind }

// Returns the range of tokens of each pair, readable or not.
fn find_ranges(guessed: [Token], sheet: StyleSheet) -> List<(Size, Size)> {
  tokens = slips.mark(copy guessed, sheet)
  found = mentions.find(tokens, sheet)
  paired = pairs.find(tokens, found)
  paired.map(pair => (pair.start(), pair.end))
    + garbled.find_all(tokens, found, paired).map(half_read => half_read.whole)
}

fn has_million_or_billion(tokens: [Token], start: Size, end: Size) -> Bool {
  for at in start..end {
    if meant_scale(tokens, at) is some(:million | :billion) { return true }
  }

  false
}

// Spells out the "m" of "five million (5m)", whose pair's own words have a million or a billion.
fn with_scales(take tokens: List<Token>, sheet: StyleSheet) -> List<Token> {
  claim every at, token in old tokens {
    if token.kind is :digits { result.get(at) == some(token) }
  }

  var guesses = List<(Size, Token)>()
  for at, token in tokens {
    if is_kind(tokens, at - 1, :digits) and doubtful_scale(token.key) is some(scale) {
      guesses.push((at, Token { ..token, key: scale.name }))
    }
  }

  if guesses.is_empty() { return tokens }
  var guessed = copy tokens
  for (at, guess) in guesses { guessed[at] = guess }
  borne_out =
    find_ranges(guessed, sheet).filter(((start, end)) => has_million_or_billion(tokens, start, end))
  with_words_of(tokens, guessed, borne_out)
}

// Returns a paragraph's tokens as they're to be read.
pub fn settle(take tokens: List<Token>, sheet: StyleSheet) -> List<Token> {
  claim every at, token in old tokens {
    if token.kind is :digits { result.get(at) == some(token) }
  }

  slips.mark(with_scales(tokens, sheet), sheet)
}
