// Decides which neighboring amounts are one amount that's stated twice.
import ./amount { Amount, Unit, is_point, read_unit, read_unit_after, unit_named_by }
import ./asides { Aside }
import ./compare
import ./figures { Figure, doubtful_scale }
import ./further_words
import ./mentions { Mention, Place }
import ./nouns { has_stray_number, is_function_word, is_noun_phrase, is_same_noun, is_time }
import ./ratio
import ./read_words { is_denominator }
import ./tokens { Token, is_kind, key_at, longest_end, skip }
import ./unreadable
import ./words { Words, starts_sum }

// `shared_unit` is one that stands apart from a bare half, as in "five (5) percent".
pub data Pair {
  words: Words,
  words_place: Place,
  figure: Figure,
  figure_place: Place,
  shared_unit: Unit?,
  further: (Size, Size)?,  // the range of tokens of the "per month" in "($5 per month)"
  aside: Aside?,
  end: Size,
}

pub fn Pair.start(self) -> Size { min(@words_place.start, @figure_place.start) }

// The tokens that a pair takes up, readable or not, and the parts that every correction keeps.
pub data Frame { start: Size, end: Size, aside: Aside?, further: (Size, Size)? }

pub fn Pair.frame(self) -> Frame {
  Frame { start: @start(), end: @end, aside: @aside, further: @further }
}

pub fn Pair.has_words_first(self) -> Bool { @words_place.start < @figure_place.start }

// Says whether the first half has no qualifier of its own, but has an "over" shortly before it.
pub fn Pair.follows_over(self) -> Bool {
  first = if @has_words_first() { @words_place } else { @figure_place }
  first.rounding is none and first.follows_over
}

pub spec fn Pair.is_true_to(self, tokens: [Token]) -> Bool {
  @words_place.is_true_to(tokens)
    and @figure_place.is_true_to(tokens)
    and @figure.is_true_to(tokens)
    and @words_place.is_limit == @figure_place.is_limit
    and (@words.amount.unit is :ordinal) == (@figure.unit is :ordinal)
    and if @figure.unit is :ordinal { @figure_place.is_limit }
}

// Says whether the pair is a limit, if it has to be one for an "over" before it to hold.
pub spec fn Pair.keeps_over(self) -> Bool {
  opaque

  if @follows_over() and compare.is_second_less(self) { @words_place.is_limit }
}

pub const max_noun_words = 4
const max_link_tokens = 6

// Words that may end an amount or introduce its second half, and that say nothing about its value.
const closers: List<Text> = ["only", "exactly", "even", "/ -", ". -", "/ ="]

const lead_ins: List<Text> = [
  "in words", "in figures", "i . e", "that is", "namely", "say", "being", "or", "exactly",
  "precisely", "actually", "±", "+ / -", "+", "=", ":", ",", ".",
  // These loosen an amount only if the style sheet says so, but they mustn't hide the pair.
  "slightly", "somewhat", "a little", "very", "just", "some", "under", "less than", "fewer than",
  "at least", "at most", "up to", "close to", "in excess of", "not more than", "no more than",
  "not less than", "no less than",
]

fn skip_all(tokens: [Token], at: Size, phrases: [Text]) -> Size {
  var end = at
  while longest_end(tokens, end, phrases) is some(next) { end = next }
  end
}

pub fn skip_closers(tokens: [Token], at: Size) -> Size { skip_all(tokens, at, closers) }

// Two neighbors, and the words after the first that say what it counts.
type Candidate { tokens: [Token], first: read Mention, second: read Mention, noun: [Token] }

fn Candidate.has_no_units(self) -> Bool {
  not @first.unit().is_named() and not @second.unit().is_named()
}

fn Candidate.has_like_units(self) -> Bool {
  @first.unit().is_named() and @first.unit().is_like(@second.unit())
}

fn Candidate.are_at_least(self, least: Int) -> Bool {
  [@first.rough_number(), @second.rough_number()].all(n => not n.abs().is_below(ratio.of(least)))
}

// Returns the unit that the words after a bare half give it. They may name it, as in "fifty
// Jamaican cents ($0.50)", or shorten the other's, as in "ten basis points (10 points)".
fn Candidate.unit_in_noun(self, inner: [Token]) -> Unit? {
  (bare, other) = if @first.unit() is :plain { (@first, @second) } else { (@second, @first) }
  noun = if @first.unit() is :plain { @noun } else { inner }
  if bare.unit() is not :plain or not other.unit().is_named() or noun.is_empty() { return none }

  if unit_named_by(noun, noun.size - 1) is some(unit) {
    return if unit.is_percentage() == other.unit().is_percentage() { unit } else { none }
  }

  are_points = is_point(noun[noun.size - 1].key) and is_point(key_at(@tokens, other.place.end - 1))
  if are_points { other.unit() } else { none }
}

// Says whether the bracket in "thirty days (30)" repeats the amount before the noun.
fn Candidate.can_pass_noun(self) -> Bool {
  last = @noun.last() else return true
  if @has_like_units() { return true }
  if not is_noun_phrase(@noun) { return false }
  if @unit_in_noun([]) is some(unit) and unit.is_percentage() { return true }
  if not @has_no_units() {
    return read_unit(@noun, @noun.size - 1) is some((unit, _)) and unit.is_like(@second.unit())
  }

  // Prose spells out small counts, so "two options (1)" is likelier to start a list.
  count = @first.rough_number()
  is_time(last.key) or not count.is_whole() or not count.is_below(ratio.of(10))
}

// Says whether the bracket in "thirty days (30 days)", with `inner` after its amount, is a repeat.
fn Candidate.can_pass_inner(self, inner: [Token]) -> Bool {
  if inner.any(token => token.kind is :digits) or has_stray_number(inner) { return false }
  if inner.first_items(2).map(token => token.key) is ["," | ";", "the"] { return @has_like_units() }
  last = inner.last_where(token => token.kind is :word) else return @can_pass_noun()
  if not @noun.is_empty() { return @noun.any(word => is_same_noun(word.key, last.key)) }

  // "500 (five hundred shares)" is a pair, but "Table 12 (forty patients)" isn't.
  inner.size == 1 and ((@has_no_units() and @are_at_least(100)) or @unit_in_noun(inner) is not none)
}

// Says whether the tokens from `at` to the second amount repeat those before the first, as in
// "up to five (up to 5)".
fn Candidate.repeats_lead(self, at: Size) -> Bool {
  if at > @second.place.start { return true }  // A lead-in is also a qualifier on this style sheet.
  lead = @tokens[at..@second.place.start]
  lead.size <= max_noun_words
    and lead.map(token => token.key)
      == @tokens[..@first.place.start].last_items(lead.size).map(token => token.key)
}

// Says whether a point after the word at `at` belongs to it, as in "per cent." and "5 cr.".
pub fn is_abbreviation(tokens: [Token], at: Int) -> Bool {
  match key_at(tokens, at) {
    "cent" => key_at(tokens, at - 1) == "per"
    word => word is "pct" | "cr" | "crs" | "mn" | "mln" | "mil" | "mio" | "bn" | "bln" | "bil"
  }
}

// What ties two halves together. Its fields are those of their pair.
data Link { shared_unit: Unit? = none, further: (Size, Size)? = none, end: Size }

// Reads a bracket that opens at `at` and holds just the second amount, with any further words.
fn Candidate.read_bracket(self, at: Size) -> Link? {
  // The point may end a sentence too, as in "five per cent. (2) The tenant".
  is_after_point = key_at(@tokens, at) == "."
    and is_abbreviation(@tokens, at - 1)
    and (@second.form is :words(_) or @second.unit() is not :plain)
  open = skip(@tokens, if is_after_point { at + 1 } else { at }, ",")
  closing = match key_at(@tokens, open) {
    "(" => ")"
    "[" => "]"
    else => return none
  }

  if not @repeats_lead(skip_all(@tokens, open + 1, lead_ins)) { return none }
  inner_at = skip_closers(@tokens, @second.place.end)
  if @second.unit().is_named() and further_words.find_close(@tokens, inner_at) is some(close) {
    if key_at(@tokens, close) != closing or not @can_pass_noun() { return none }
    return Link { shared_unit: @unit_in_noun([]), further: (inner_at, close), end: close + 1 }
  }

  size = try @tokens[inner_at..].first_items(7).find_where(token => token.key == closing)
  inner = @tokens[inner_at..inner_at + size]
  if not @can_pass_inner(inner) { return none }

  end = inner_at + size + 1
  is_citation = closing == "]"
    and @second.form is :figures(figure)
    and figure.unit is :plain
    and figure.end == figure.digits_at + 1
    and key_at(@tokens, figure.digits_at).bytes.all(b => b.is_digit())
    and not is_time(key_at(@tokens, end))
    and read_unit(@tokens, end) is none
  if is_citation { none } else { Link { shared_unit: @unit_in_noun(inner), end } }
}

const punctuation: List<Text> = [",", ";", ":", ".", "-", "—", "=", "/", "|"]

const labels: List<Text> = [
  "in words", "in figures", "in numbers", "amount in words", "amount in figures",
]

// Says whether the tokens from `at` announce the second half, as "in words:" does.
fn Candidate.is_labeled(self, at: Size) -> Bool {
  link = @tokens[at..@second.place.start]
  label_end = longest_end(link, skip_all(link, 0, punctuation), labels) else return false
  skip_all(link, label_end, punctuation) == link.size and @can_pass_noun()
}

const restatements: List<Text> = [
  ", or", "—", "— or", "- -", "=", "i . e .", "i . e . ,", ", i . e .", ", i . e . ,", ", that is",
  ", that is ,", ", namely",
]

// A receipt may have no more than these between its two halves.
const receipt_links: List<Text> = ["", "-", "/", ":", "|"]

// Says whether the tokens from `at` make a restatement, as in "2,950,000, or nearly three million".
// These links have many other uses, so the two amounts have to look alike.
fn Candidate.is_restated(self, at: Size) -> Bool {
  link = @tokens[at..@second.place.start]
  if link.size > max_link_tokens { return false }
  keys = link.map(token => token.key).join(" ")
  is_receipt = @noun.is_empty() and @first.unit() is :money(_) and receipt_links.has(keys)
  are_alike = @has_like_units() or (@has_no_units() and @are_at_least(10))
  if not (restatements.has(keys) or is_receipt) or not are_alike or not @can_pass_noun() {
    return false
  }

  next_at = skip_closers(@tokens, @second.place.end)
  next = key_at(@tokens, next_at)

  // In "five dollars, or $6 (six dollars)", the second amount has a half of its own.
  if not is_kind(@tokens, next_at, :word) { return next is not "(" | "[" }
  if not @noun.is_empty() { return @noun.any(word => is_same_noun(word.key, next)) }
  is_rounded = @first.place.rounding is not none or @second.place.rounding is not none
  is_rounded and not is_time(next) and not is_function_word(next)
}

// Says whether the units let the two be one amount, and not a conversion or a share of a total.
fn are_comparable(words: Mention, figure: Mention, is_exact: Bool) -> Bool {
  (said, shown) = (words.rough_number(), figure.rough_number())
  match (words.unit(), figure.unit()) {
    // "120 (two thirds)"
    (:plain, :plain | :money(_)) =>
      said.is_whole() or not said.abs().is_below(ratio.of(1)) or shown.is_below(ratio.of(10))
    (:plain, _) | (_, :plain) => true
    (a, b) if a.is_percentage() or b.is_percentage() => a.is_like(b)
    // "$500 (about four hundred euros)"
    (a, b) => a.is_like(b) or is_exact or said == shown
  }
}

// Says whether a unit after the bracket belongs to the pair. In "five (€5) dollars", it's the one
// that the words lack, although it isn't the figure's.
fn is_shared(unit: Unit, first: Mention, second: Mention) -> Bool {
  units = [first.unit(), second.unit()]
  units.all(own => own is :plain or own.is_like(unit))
    or (units.has(:plain)
      and not units.any(own => own.is_percentage())
      and not unit.is_percentage())
}

fn Candidate.read_link(self, at: Size) -> Link? {
  if @read_bracket(at) is some(link) {
    (unit, unit_end) = read_unit_after(@tokens, link.end) else return link
    if starts_sum(@tokens, link.end) or not is_shared(unit, @first, @second) { return link }
    return Link { ..link, shared_unit: unit, end: unit_end }
  }

  if @first.unit() is :ordinal or not (@is_labeled(at) or @is_restated(at)) { return none }
  Link { shared_unit: @unit_in_noun([]), end: @second.place.end }
}

fn find_link(tokens: [Token], first: Mention, second: Mention) -> Link? {
  noun_at = skip_closers(tokens[..second.place.start], first.place.end)
  for at in noun_at..=min(noun_at + max_noun_words, second.place.start) {
    if has_stray_number(tokens[noun_at..at], first.is_open_rupees(tokens)) { break }
    candidate = Candidate { tokens, first, second, noun: tokens[noun_at..at] }
    if candidate.read_link(at) is some(link) { return link }
    if not is_kind(tokens, at, :word) { break }
  }

  none
}

// Across an aside, each half has to be a sum of money or a percentage by itself.
fn find_link_across(tokens: [Token], first: Mention, aside: Aside, second: Mention) -> Link? {
  noun = tokens[skip_closers(tokens, first.place.end)..aside.noun_end]
  if not first.unit().is_named() or not second.unit().is_named() { return none }
  if has_stray_number(noun, first.is_open_rupees(tokens)) { return none }
  Candidate { tokens, first, second, noun }.read_link(aside.end)
}

const of_one_percent: List<Text> = ["of one", "of a", "of 1"]

// Reads the unit that ends "one half (0.5%) of one percent".
fn Pair.percentage_after(self, tokens: [Token]) -> Unit? {
  (unit, _) = try read_unit(tokens, longest_end(tokens, @end, of_one_percent) else @end)
  if unit.is_percentage() and @figure.unit.is_percentage() { unit } else { none }
}

// Says whether the words are a fraction that's a share of the whole, as in "one fifth (20%)". They
// aren't in "point two (0.2%)" or "one fifth (0.2%) of one percent".
fn Pair.is_fraction_of_whole(self, tokens: [Token]) -> Bool {
  if not @figure.unit.is_percentage() or @words.amount.unit is not :plain { return false }
  if @shared_unit is not none or @percentage_after(tokens) is not none { return false }
  for at in @words_place.amount_at..@words.end {
    if is_denominator(tokens, at) { return @words.amount.number.abs().is_below(ratio.of(1)) }
  }

  false
}

// Left as a bare number, a share could take the figure's unit, and a fifth would pass for 0.2%.
fn Pair.make_words_a_percentage(edit self) {
  @words.amount = Amount.of_value(@words.amount.number, @shared_unit else @figure.unit)
  if @shared_unit is not none { @words.amount.unit = :plain }
}

// Says whether the figure has an "m" or the like after it that wasn't read as a scale, and isn't a
// noun that the words have too, as it is in "two hundred metres (200 m)".
fn Pair.drops_letter(self, tokens: [Token]) -> Bool {
  letter = key_at(tokens, @figure.end)
  if @figure.unit is not :plain or doubtful_scale(letter) is none { return false }
  for at in @words.end..=@end {
    if at != @figure.end and is_same_noun(key_at(tokens, at), letter) { return false }
  }

  true
}

fn pair_of(tokens: [Token], first: Mention, second: Mention, aside: Aside? = none) -> Pair? {
  claim if first.is_true_to(tokens) and second.is_true_to(tokens) and result is some(made) {
    made.is_true_to(tokens)
  }

  (said, shown) = if first.form is :words(_) { (first, second) } else { (second, first) }
  (:words(words), :figures(figure)) = (said.form, shown.form) else return none
  if (words.amount.unit is :ordinal) != (figure.unit is :ordinal) { return none }
  Link { shared_unit, further, end } = if aside is some(between) {
    try find_link_across(tokens, first, between, second)
  } else {
    try find_link(tokens, first, second)
  }

  front = first.place.in_front()
  is_exact = front.rounding is none and second.place.rounding is none
  if shared_unit is none and not are_comparable(said, shown, is_exact) { return none }

  // No qualifier on its other half can loosen a limit, and an ordinal is held to be one.
  is_limit = front.is_limit or second.place.is_limit or figure.unit is :ordinal
  var pair = Pair {
    words,
    words_place: if is_limit { said.place.as_limit() } else { said.place },
    figure,
    figure_place: if is_limit { shown.place.as_limit() } else { shown.place },
    shared_unit,
    further,
    aside,
    end,
  }

  if pair.drops_letter(tokens) { return none }
  pair.words.take_currency(shared_unit else figure.unit)

  // The words can't take the figure's unit in "one half (50 bps) of one percent".
  if pair.percentage_after(tokens) is some(unit) and unit != figure.unit {
    pair.shared_unit = shared_unit else unit
  }

  if pair.is_fraction_of_whole(tokens) { pair.make_words_a_percentage() }
  pair
}

const share_links: List<Text> = ["in", "out of", "in every", "out of every"]

// Joins the two numbers of "one in five" or "nine out of ten" into one fraction.
fn join_share(tokens: [Token], first: Mention, second: Mention) -> Mention? {
  (:words(part), :words(whole)) = (first.form, second.form) else return none
  if try longest_end(tokens, part.end, share_links) != second.place.amount_at { return none }
  are_counts = [part, whole].all(n => n.amount.unit is :plain and n.amount.number.is_whole())
  is_unreadable = part.is_unreadable or whole.is_unreadable
  is_too_many = not is_unreadable and whole.amount.number.is_below(part.amount.number.abs())
  if not are_counts or is_too_many { return none }

  amount = Amount { number: try part.amount.number.divided_by(whole.amount.number), unit: :plain }
  Mention {
    place: Place { ..first.place, end: whole.end },
    form: :words(Words { amount, name: none, end: whole.end, is_unreadable }),
  }
}

// Pairs the first three mentions, if they're "one in five" and a percentage, in either order.
fn pair_of_share(tokens: [Token], found: [Mention]) -> Pair? {
  claim if (every mention in found { mention.is_true_to(tokens) }) and result is some(made) {
    made.is_true_to(tokens)
  }

  [first, second, third, ..] = found else return none
  var pair = if first.form is :words(_) {
    try pair_of(tokens, try join_share(tokens, first, second), third)
  } else {
    try pair_of(tokens, first, try join_share(tokens, second, third))
  }

  if not (pair.shared_unit else pair.figure.unit).is_percentage() { return none }
  pair.make_words_a_percentage()
  pair
}

// Pairs the first mention with the one after its aside, and counts the mentions that this covers.
fn pair_across_aside(tokens: [Token], found: [Mention]) -> (Pair, Size)? {
  claim if (every mention in found { mention.is_true_to(tokens) }) and result is some((pair, _)) {
    pair.is_true_to(tokens)
  }

  (aside, index) = try asides.find_between(tokens, found)
  if unreadable.is_before_garbled_half(tokens, found[0]) { return none }
  (try pair_of(tokens, found[0], found[index], aside), index + 1)
}

// Makes a limit of "over some five hundred (about 490)", so that "about" can't pass a smaller
// value.
fn held_to_over(take pair: Pair) -> Pair {
  claim every tokens: List<Token> {
    if (old pair).is_true_to(tokens) { result.is_true_to(tokens) }
  }

  claim result.keeps_over()

  if pair.follows_over() and compare.has_smaller_second(pair) {
    pair.words_place = pair.words_place.as_limit()
    pair.figure_place = pair.figure_place.as_limit()
  }

  pair
}

// No mention is in more than one pair.
pub fn find(tokens: [Token], found: [Mention]) -> List<Pair> {
  claim if every mention in found { mention.is_true_to(tokens) } {
    every pair in result { pair.is_true_to(tokens) }
  }

  claim every pair in result { pair.keeps_over() }

  var pairs = List<Pair>(), at = 0
  while at + 1 < found.size {
    if pair_of_share(tokens, found[at..]) is some(pair) {
      pairs.push(pair)
      at += 3
    } else if pair_of(tokens, found[at], found[at + 1]) is some(pair) {
      pairs.push(pair)
      at += 2
    } else if pair_across_aside(tokens, found[at..]) is some((pair, count)) {
      pairs.push(pair)
      at += count
    } else {
      at += 1
    }
  }

  pairs.map(pair => held_to_over(pair))
}
