// The bracket that may stand between two halves, as in `five dollars (the "Fee") ($5)`.
import ./fillers { is_abbreviation, skip_closers }
import ./mentions { Mention }
import ./nouns { max_noun_words }
import ./tokens { Token, is_closing, is_kind, is_opening, key_at, skip }

// Without this, each of many unclosed brackets would be searched to the end of the paragraph.
const max_depth = 16

// Any noun ends at `noun_end`, and the bracket runs from token `open` up to token `end`.
pub data Aside { noun_end: Size, open: Size, end: Size }

// Reads a bracket with no digit in it, which is at `at` but for a comma or an abbreviation's point.
pub fn read(tokens: [Token], at: Size) -> Aside? {
  open = skip(tokens, if is_abbreviation(tokens, at - 1) { skip(tokens, at, ".") } else { at }, ",")
  if not is_opening(key_at(tokens, open)) { return none }
  var depth = 0
  for inner_at in open..tokens.size {
    token = tokens[inner_at]
    if is_opening(token.key) { depth += 1 } else if is_closing(token.key) { depth -= 1 }
    if token.kind is :digits or depth > max_depth { break }
    if depth > 0 { continue }
    if (tokens[open].key == "(") != (token.key == ")") { break }
    return Aside { noun_end: at, open, end: inner_at + 1 }
  }

  none
}

// Returns the position after an aside if there's one at `at`, and otherwise `at`.
pub fn skip_aside(tokens: [Token], at: Size) -> Size { read(tokens, at)?.end else at }

// Finds one that follows an amount and any noun.
pub fn find_after(tokens: [Token], mention: Mention) -> Aside? {
  noun_at = skip_closers(tokens, mention.place.end)
  var at = noun_at
  while at < noun_at + max_noun_words and is_kind(tokens, at, :word) { at += 1 }
  read(tokens, at)
}

// Finds one after the first mention, and the index of the next mention that isn't inside it.
pub fn find_between(tokens: [Token], found: [Mention]) -> (Aside, Size)? {
  aside = try find_after(tokens, found[0])
  if (try found.get(1)).place.start < aside.open { return none }
  (aside, try found.find_where(mention => mention.place.start >= aside.end))
}
