// Decides which pairs are limits, as "not more than five hundred dollars ($500)" is. No qualifier
// rounds a limit, so its halves have to be exactly the same.
import ./compare
import ./mentions { Place }
import ./pairs { Pair }
import ./style_sheet { StyleSheet, over_phrases }
import ./tokens { Token, is_kind, key_at, longest_end }

// What comes before an amount that may make its pair a limit.
pub type Lead =
  | nothing
  | denial  // a qualifier soon after "not" or the like
  | cap     // a qualifier anywhere after "in no event" or the like, in its sentence
  | over    // no qualifier, but "over" or the like shortly before

fn follows_denial(tokens: [Token], at: Size) -> Bool {
  for token in reverse tokens[..at].last_items(4) {
    if token.kind is not :word { return false }
    if token.key is "no" | "not" | "never" | "nor" | "cannot" or token.key.ends_with("n't") {
      return true
    }
  }

  false
}

// Says whether the qualifier from `start` to `end` comes soon after a "not". A style sheet's own
// phrase may have both in it, as "not more than" has.
pub fn is_denied(tokens: [Token], start: Size, end: Size, sheet: StyleSheet) -> Bool {
  for at in start..end {
    if follows_denial(tokens, at) and sheet.read_qualifier(tokens, at) is not none { return true }
  }

  false
}

const caps: List<Text> = [
  "in no event",
  "in no case",
  "under no circumstances",
  "at no time",
  "shall not",
]

fn starts_sentence(tokens: [Token], at: Size) -> Bool {
  tokens[at].has_capital and tokens[at].gap is :space and key_at(tokens, at - 1) is "." | "?" | "!"
}

// Says of each token whether a phrase such as "in no event" comes before it in its sentence.
fn find_capped(tokens: [Token]) -> List<Bool> {
  var capped = List<Bool>(), cap_end: Size? = none
  for at, token in tokens {
    if starts_sentence(tokens, at) { cap_end = none }
    capped.push(cap_end is some(end) and end <= at)
    if cap_end is none and token.key is "in" | "under" | "at" | "shall" {
      cap_end = longest_end(tokens, at, caps)
    }
  }

  capped
}

// Says whether a word ends before the token at `at`. The apostrophe in "2026's" counts as space.
fn is_after_gap(tokens: [Token], at: Size) -> Bool {
  is_possessive = tokens[at].key == "s" and is_kind(tokens, at - 1, :digits)
  (tokens[at].gap is :space and not is_possessive) or tokens[at].key == "—"
}

const over_reach = 3

// Says of each token whether "over" or the like ends within the three words before it, in its
// sentence.
fn find_after_over(tokens: [Token]) -> List<Bool> {
  var follows = List<Bool>(), over_end: Size? = none, words_left = 0, is_in_word = false
  for at, token in tokens {
    if is_in_word and is_after_gap(tokens, at) {
      words_left -= 1
      is_in_word = false
    }

    if over_end == some(at) {
      words_left = over_reach
      is_in_word = false
    }

    if starts_sentence(tokens, at) { words_left = 0 }
    follows.push(words_left > 0)
    if token.kind is not :mark { is_in_word = true }
    if longest_end(tokens, at, over_phrases) is some(end) { over_end = end }
  }

  follows
}

// Says of each of a paragraph's tokens whether a cap reaches it, and whether an "over" does.
pub type Leads { capped: List<Bool>, after_over: List<Bool> }

pub fn Leads.new(tokens: [Token]) -> Leads {
  Leads { capped: find_capped(tokens), after_over: find_after_over(tokens) }
}

pub fn Leads.before(self, place: Place, was_denied: Bool) -> Lead {
  if was_denied { return :denial }
  if place.rounding is not none and @capped[place.amount_at - 1] { return :cap }
  if place.rounding is none and @after_over[place.start] { :over } else { :nothing }
}

// The qualifier is left out of the range, so that no quote has it and no correction changes it.
fn as_limit(place: Place) -> Place { Place { ..place, start: place.amount_at, rounding: none } }

// Returns the place as it is in the first half of a pair, whatever the second half may be.
pub fn in_front(place: Place) -> Place {
  if place.lead is :cap { as_limit(place) } else { place }
}

pub spec fn is_limit(pair: Pair) -> Bool {
  first = pair.first_place().lead
  pair.words_place.lead is :denial
    or pair.figure_place.lead is :denial
    or first is :cap
    or (first is :over and compare.is_second_less(pair))
    or pair.figure.unit is :ordinal
}

// Says whether the pair has no qualifier left to round it, if it's a limit.
pub spec fn is_applied_to(pair: Pair) -> Bool {
  opaque

  if is_limit(pair) {
    pair.words_place.rounding is none and pair.figure_place.rounding is none
  }
}

fn needs_exact_halves(pair: Pair) -> Bool {
  // An ordinal is held to be a limit, whatever comes before it.
  if pair.figure.unit is :ordinal { return true }
  if pair.words_place.lead is :denial or pair.figure_place.lead is :denial { return true }
  match pair.first_place().lead {
    :nothing => false
    :denial | :cap => true
    // "About" mustn't pass the smaller value in "over some five hundred (about 490)".
    :over => compare.has_smaller_second(pair)
  }
}

// Takes both qualifiers off a pair that's a limit, since neither may loosen it.
pub fn apply(take pair: Pair) -> Pair {
  claim every tokens: List<Token> {
    if (old pair).is_true_to(tokens) { result.is_true_to(tokens) }
  }

  claim is_applied_to(result)

  if needs_exact_halves(pair) {
    pair.words_place = as_limit(pair.words_place)
    pair.figure_place = as_limit(pair.figure_place)
  }

  pair
}
