// Says where a qualifier makes a limit, as in "not more than $500", and so doesn't round its
// amount.
import ./style_sheet { StyleSheet, ends_with_over }
import ./tokens { Token, has_gap, key_at, longest_end }

fn follows_denial(tokens: [Token], at: Size) -> Bool {
  for token in reverse tokens[..at].last_items(4) {
    if token.kind is not :word { return false }
    if token.key is "no" | "not" | "never" | "nor" | "cannot" or token.key.ends_with("n't") {
      return true
    }
  }

  false
}

// Says whether the qualifier from `start` to `end` comes soon after a "not". A style sheet's own
// phrase may have both in it, as "not more than" has.
pub fn is_denied(tokens: [Token], start: Size, end: Size, sheet: StyleSheet) -> Bool {
  for at in start..end {
    if follows_denial(tokens, at) and sheet.read_qualifier(tokens, at) is not none { return true }
  }

  false
}

const caps: List<Text> = [
  "in no event",
  "in no case",
  "under no circumstances",
  "at no time",
  "shall not",
]

fn starts_sentence(tokens: [Token], at: Size) -> Bool {
  tokens[at].has_capital and tokens[at].gap is :space and key_at(tokens, at - 1) is "." | "?" | "!"
}

// Says of each token whether a phrase such as "in no event" comes before it in its sentence.
pub fn find_capped(tokens: [Token]) -> List<Bool> {
  var capped = List<Bool>(), cap_end: Size? = none
  for at, token in tokens {
    if starts_sentence(tokens, at) { cap_end = none }
    capped.push(cap_end is some(end) and end <= at)
    if cap_end is none and token.key is "in" | "under" | "at" | "shall" {
      cap_end = longest_end(tokens, at, caps)
    }
  }

  capped
}

// Says whether the token at `at` is the last of a word. "Well-known" and "U.S." are one each.
fn ends_word(tokens: [Token], at: Size) -> Bool {
  next = if key_at(tokens, at + 1) is "." and has_gap(tokens, at + 1, :touching) {
    at + 2
  } else {
    at + 1
  }

  goes_on = tokens.get(next) is some(token) and token.kind is not :mark and token.gap is not :space
  tokens[at].kind is not :mark and not goes_on
}

const over_reach = 3

// Says whether "over" or the like ends within the three words before `start`, in its sentence.
pub fn follows_over(tokens: [Token], start: Size) -> Bool {
  before = tokens[..start]
  var words = 0
  for at in reverse 0..start {
    if ends_word(before, at) { words += 1 }
    if words > over_reach or starts_sentence(tokens, at + 1) { return false }
    if ends_with_over(tokens[..at + 1]) { return true }
  }

  false
}
