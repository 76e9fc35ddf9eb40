// Pairs with a half that can't be read. Most unreadable words are still one amount, and pair as any
// others do. A garbled half isn't, as "five thousnad" and "1, 000" aren't, so it's looked for
// beside each amount that's left unpaired.
import ./amount { read_unit, unit_named_by }
import ./asides { Aside }
import ./figures
import ./fillers { skip_closers }
import ./further_words
import ./limits
import ./mentions { Mention, Place }
import ./nouns { has_stray_number, is_function_word }
import ./pairs { Frame, Pair }
import ./ratio
import ./read_words { is_denominator }
import ./tokens { Token, is_and, is_kind, key_at }
import ./vocabulary { is_number_word, looks_like_number, misspelt_small_words, scale_of }
import ./words

pub data UnreadablePair {
  frame: Frame,
  broken: Place,         // the half that can't be read
  other: Mention,        // which may be unreadable words too, beside garbled digits
  paired: Pair? = none,  // how the halves paired, unless one is garbled
}

pub fn of_pair(take pair: Pair) -> UnreadablePair {
  other = Mention { place: pair.figure_place, form: :figures(pair.figure) }
  UnreadablePair { frame: pair.frame(), broken: pair.words_place, other, paired: pair }
}

pub fn UnreadablePair.is_garbled(self) -> Bool { @paired is none }

pub fn UnreadablePair.has_readable_words(self) -> Bool {
  @other.form is :words(said) and not said.is_unreadable
}

// Returns the position of the figure's digits, unless it's the figure that can't be read.
pub fn UnreadablePair.digits_at(self) -> Size? {
  if @other.form is :figures(figure) { figure.digits_at } else { none }
}

// Returns what a correction replaces. A garbled half already takes in an "only" or the like.
pub fn UnreadablePair.replaced(self, tokens: [Token]) -> Place {
  if @is_garbled() { return @broken }
  Place { ..@broken, end: skip_closers(tokens[..@frame.end], @broken.end) }
}

// Says whether the broken half names no unit, and has a noun after it, as in "five thousnad
// shares".
pub fn UnreadablePair.has_only_noun(self, tokens: [Token]) -> Bool {
  is_bare = if @paired is some(pair) {
    pair.words.amount.unit is :plain
  } else {
    not names_unit(tokens, @broken.start, @broken.end)
  }

  is_bare and is_kind(tokens, @replaced(tokens).end, :word)
}

// Enough for the words of any sum below a quintillion, with its cents.
const max_bracket_tokens = 50

// Says whether the tokens are all words of an amount, or one slip away, and still don't make one.
fn are_garbled_words(inner: [Token]) -> Bool {
  if words.read(inner, 0) is some(found) and skip_closers(inner, found.end) == inner.size {
    return false
  }

  for at, token in inner {
    belongs = is_and(token.key)
      or token.key is "point" | "only" | ","
      or (token.kind is :word and looks_like_number(token.key) and not is_function_word(token.key))
      or scale_of(token.key) is not none
      or is_denominator(inner, at)
      or unit_named_by(inner, at) is not none
    if not belongs { return false }
  }

  inner.any(token => is_number_word(token.key))
}

// Says whether the tokens are a figure that has come apart, as "$1, 000" has.
fn are_garbled_digits(inner: [Token]) -> Bool {
  figure = figures.read(inner, 0) else return false
  rest = inner[figure.end..]
  rest.any(token => token.kind is :digits)
    and rest.all(token => token.gap is not :hyphen)
    and rest.all(token => token.kind is :digits or token.key is "," | ".")
}

// Returns the position of the ")" that follows an amount, which ends at `end`. If the amount has a
// unit, further words may come first.
fn find_close(tokens: [Token], end: Size, has_unit: Bool) -> Size? {
  close = if has_unit { further_words.find_close(tokens, end) else end } else { end }
  if key_at(tokens, close) == ")" { close } else { none }
}

fn range_if_any(start: Size, end: Size) -> (Size, Size)? {
  if start < end { (start, end) } else { none }
}

// The amount in a bracket runs from `start` to `end`, and any further words from there to `close`.
data Bracket { start: Size, end: Size, close: Size }

// Finds the bracket that follows an amount, which ends at `after`.
fn bracket_after(tokens: [Token], after: Size) -> Bracket? {
  open = skip_closers(tokens, after)
  if key_at(tokens, open) != "(" { return none }
  start = open + 1
  var has_unit = false
  for end in start..min(start + max_bracket_tokens, tokens.size) {
    // The amount in "(five dollars, plus VAT)" doesn't end with its comma.
    last = key_at(tokens, end - 1)
    is_sum = has_unit and last != "," and not is_and(last)
    if find_close(tokens, end, is_sum) is some(close) { return Bracket { start, end, close } }
    if read_unit(tokens, end) is not none { has_unit = true }
  }

  none
}

// Says whether a pair's words are a bracket that `find_garbled` would judge too.
pub fn has_garbled_bracket(tokens: [Token], pair: Pair) -> Bool {
  pair.words.is_unreadable
    and pair.figure.unit is not :ordinal
    and bracket_after(tokens, pair.figure_place.end) is some(Bracket { start, end, .. })
    and start == pair.words_place.start
    and are_garbled_words(tokens[start..end])
}

fn names_unit(tokens: [Token], start: Size, end: Size) -> Bool {
  for at in start..end {
    if read_unit(tokens, at) is not none { return true }
  }

  false
}

// Finds a bracket after the amount, or after its aside, that can't be read.
fn find_in_bracket(tokens: [Token], mention: Mention, aside: Aside?) -> UnreadablePair? {
  if mention.unit() is :ordinal { return none }
  Bracket { start, end, close } = try bracket_after(tokens, aside?.end else mention.place.end)
  if aside is not none and not (mention.unit().is_named() and names_unit(tokens, start, end)) {
    return none
  }

  // A small count is often followed by a list, as in "three (12, 15, 19)".
  if mention.unit() is :plain and mention.rough_number().is_below(ratio.of(100)) { return none }

  inner = tokens[start..end]
  is_garbled = match mention.form {
    :words(_) => are_garbled_digits(inner)
    // An ambiguous figure is flagged anyway, and can't be trusted for a correction.
    :figures(figure) => figure.reading is :clear(_) and are_garbled_words(inner)
  }

  if not is_garbled { return none }
  front = limits.in_front(mention.place)
  UnreadablePair {
    frame: Frame { start: front.start, end: close + 1, aside, further: range_if_any(end, close) },
    broken: Place.unqualified(start, end),
    other: Mention { ..mention, place: front },
  }
}

pub fn is_before_garbled_half(tokens: [Token], mention: Mention) -> Bool {
  find_in_bracket(tokens, mention, none) is not none
}

// Returns where an amount ends that has stray words from `start`, before any noun that ends the
// tokens.
fn find_stray_end(tokens: [Token], start: Size, is_rupees: Bool) -> Size {
  var end = start
  for at in start..tokens.size {
    is_stray = has_stray_number(tokens[at..], is_rupees)
      or not misspelt_small_words(tokens[at].key).is_empty()
    if is_stray { end = at + 1 }
  }

  skip_closers(tokens, read_unit(tokens, end)?.1 else end)
}

// Finds words that run on into a stray one, before a figure in brackets.
fn find_before_bracket(
  tokens: [Token],
  first: Mention,
  second: Mention,
  aside: Aside?,
) -> UnreadablePair? {
  (:words(_), :figures(figure)) = (first.form, second.form) else return none
  if first.is_part_of_one(tokens) or figure.unit is :ordinal { return none }
  (open, end) = (second.place.start - 1, skip_closers(tokens, second.place.end))
  if key_at(tokens, open) != "(" { return none }
  (words_at, words_end) = (first.place.amount_at, aside?.noun_end else open)
  stray = tokens[first.place.end..words_end]
  if stray.size > 3 { return none }
  close = try find_close(tokens, end, figure.unit is not :plain)

  if aside is some(between) {
    are_named = figure.unit.is_named() and names_unit(tokens, words_at, words_end)
    if between.end != open or not are_named { return none }
  }

  are_words = stray.all(token => token.kind is :word or is_and(token.key))
  if figure.reading is not :clear(_) or not are_words { return none }
  is_rupees = first.is_open_rupees(tokens)
  if not has_stray_number(stray, is_rupees) { return none }
  start = limits.in_front(first.place).start
  stray_end = find_stray_end(tokens[..words_end], first.place.end, is_rupees)
  UnreadablePair {
    frame: Frame { start, end: close + 1, aside, further: range_if_any(end, close) },
    broken: Place.unqualified(words_at, stray_end),
    other: second,
  }
}

// Looks for a garbled pair that starts with the first of these mentions.
fn find(tokens: [Token], mentions: [Mention]) -> UnreadablePair? {
  first = mentions[0]
  if find_in_bracket(tokens, first, none) is some(found) { return found }
  aside = asides.find_after(tokens, first)
    else return find_before_bracket(tokens, first, try mentions.get(1), none)
  if find_in_bracket(tokens, first, aside) is some(found) { return found }
  (_, index) = try asides.find_between(tokens, mentions)
  find_before_bracket(tokens, first, mentions[index], aside)
}

// Checks each amount that isn't in a pair, in case it's in a garbled one.
pub fn find_garbled(tokens: [Token], found: [Mention], paired: [Pair]) -> List<UnreadablePair> {
  claim if every mention in found { mention.is_true_to(tokens) } {
    every pair in result { pair.other.is_true_to(tokens) }
  }

  in_pairs = Set.of(paired.flat_map(pair => [pair.words_place.end, pair.figure_place.end]))
  var garbled = List<UnreadablePair>()
  for at, mention in found {
    if in_pairs.has(mention.place.end) { continue }
    if find(tokens, found[at..]) is some(pair) { garbled.push(pair) }
  }

  garbled
}
