// Says where a qualifier makes a limit, as in "not more than $500", and so doesn't round its
// amount.
import ./style_sheet { StyleSheet, over_phrases }
import ./tokens { Token, is_kind, key_at, longest_end }

fn follows_denial(tokens: [Token], at: Size) -> Bool {
  for token in reverse tokens[..at].last_items(4) {
    if token.kind is not :word { return false }
    if token.key is "no" | "not" | "never" | "nor" | "cannot" or token.key.ends_with("n't") {
      return true
    }
  }

  false
}

// Says whether the qualifier from `start` to `end` comes soon after a "not". A style sheet's own
// phrase may have both in it, as "not more than" has.
pub fn is_denied(tokens: [Token], start: Size, end: Size, sheet: StyleSheet) -> Bool {
  for at in start..end {
    if follows_denial(tokens, at) and sheet.read_qualifier(tokens, at) is not none { return true }
  }

  false
}

const caps: List<Text> = [
  "in no event",
  "in no case",
  "under no circumstances",
  "at no time",
  "shall not",
]

fn starts_sentence(tokens: [Token], at: Size) -> Bool {
  tokens[at].has_capital and tokens[at].gap is :space and key_at(tokens, at - 1) is "." | "?" | "!"
}

// Says of each token whether a phrase such as "in no event" comes before it in its sentence.
pub fn find_capped(tokens: [Token]) -> List<Bool> {
  var capped = List<Bool>(), cap_end: Size? = none
  for at, token in tokens {
    if starts_sentence(tokens, at) { cap_end = none }
    capped.push(cap_end is some(end) and end <= at)
    if cap_end is none and token.key is "in" | "under" | "at" | "shall" {
      cap_end = longest_end(tokens, at, caps)
    }
  }

  capped
}

// Says whether a word ends before the token at `at`. The apostrophe in "2026's" counts as space.
fn is_after_gap(tokens: [Token], at: Size) -> Bool {
  is_possessive = tokens[at].key == "s" and is_kind(tokens, at - 1, :digits)
  (tokens[at].gap is :space and not is_possessive) or tokens[at].key == "—"
}

const over_reach = 3

// Says of each token whether "over" or the like ends within the three words before it, in its
// sentence.
pub fn find_after_over(tokens: [Token]) -> List<Bool> {
  var follows = List<Bool>(), over_end: Size? = none, words_left = 0, is_in_word = false
  for at, token in tokens {
    if is_in_word and is_after_gap(tokens, at) {
      words_left -= 1
      is_in_word = false
    }

    if over_end == some(at) {
      words_left = over_reach
      is_in_word = false
    }

    if starts_sentence(tokens, at) { words_left = 0 }
    follows.push(words_left > 0)
    if token.kind is not :mark { is_in_word = true }
    if longest_end(tokens, at, over_phrases) is some(end) { over_end = end }
  }

  follows
}
