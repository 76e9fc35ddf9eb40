// Reads what ties two neighboring amounts together: a bracket, a label or a restatement.
import ./amount { Unit, is_point, read_unit, read_unit_after, unit_named_by }
import ./asides { Aside }
import ./fillers { is_abbreviation, skip_closers, skip_lead_ins }
import ./further_words
import ./mentions { Mention }
import ./nouns {
  has_stray_number, is_function_word, is_noun_phrase, is_same_noun, is_time, max_noun_words,
}
import ./ratio
import ./tokens { Token, is_kind, key_at, longest_end, skip, skip_all }
import ./words { starts_sum }

// What ties two halves together. Its fields are those of their pair.
pub data Link { shared_unit: Unit? = none, further: (Size, Size)? = none, end: Size }

// Two neighbors, and the words after the first that say what it counts.
type Candidate { tokens: [Token], first: read Mention, second: read Mention, noun: [Token] }

fn Candidate.has_no_units(self) -> Bool {
  not @first.unit().is_named() and not @second.unit().is_named()
}

fn Candidate.has_like_units(self) -> Bool {
  @first.unit().is_named() and @first.unit().is_like(@second.unit())
}

fn Candidate.are_at_least(self, least: Int) -> Bool {
  [@first.rough_number(), @second.rough_number()].all(n => not n.abs().is_below(ratio.of(least)))
}

// Returns the unit that the words after a bare half give it. They may name it, as in "fifty
// Jamaican cents ($0.50)", or shorten the other's, as in "ten basis points (10 points)".
fn Candidate.unit_in_noun(self, inner: [Token]) -> Unit? {
  (bare, other) = if @first.unit() is :plain { (@first, @second) } else { (@second, @first) }
  noun = if @first.unit() is :plain { @noun } else { inner }
  if bare.unit() is not :plain or not other.unit().is_named() or noun.is_empty() { return none }

  if unit_named_by(noun, noun.size - 1) is some(unit) {
    return if unit.is_percentage() == other.unit().is_percentage() { unit } else { none }
  }

  are_points = is_point(noun[noun.size - 1].key) and is_point(key_at(@tokens, other.place.end - 1))
  if are_points { other.unit() } else { none }
}

// Says whether the bracket in "thirty days (30)" repeats the amount before the noun.
fn Candidate.can_pass_noun(self) -> Bool {
  last = @noun.last() else return true
  if @has_like_units() { return true }
  if not is_noun_phrase(@noun) { return false }
  if @unit_in_noun([]) is some(unit) and unit.is_percentage() { return true }
  if not @has_no_units() {
    return read_unit(@noun, @noun.size - 1) is some((unit, _)) and unit.is_like(@second.unit())
  }

  // Prose spells out small counts, so "two options (1)" is likelier to start a list.
  count = @first.rough_number()
  is_time(last.key) or not count.is_whole() or not count.is_below(ratio.of(10))
}

// Says whether the bracket in "thirty days (30 days)", with `inner` after its amount, is a repeat.
fn Candidate.can_pass_inner(self, inner: [Token]) -> Bool {
  if inner.any(token => token.kind is :digits) or has_stray_number(inner) { return false }
  if inner.first_items(2).map(token => token.key) is ["," | ";", "the"] { return @has_like_units() }
  last = inner.last_where(token => token.kind is :word) else return @can_pass_noun()
  if not @noun.is_empty() { return @noun.any(word => is_same_noun(word.key, last.key)) }

  // "500 (five hundred shares)" is a pair, but "Table 12 (forty patients)" isn't.
  inner.size == 1 and ((@has_no_units() and @are_at_least(100)) or @unit_in_noun(inner) is not none)
}

// Says whether the tokens from `at` to the second amount repeat those before the first, as in
// "up to five (up to 5)".
fn Candidate.repeats_lead(self, at: Size) -> Bool {
  if at > @second.place.start { return true }  // A lead-in is also a qualifier on this style sheet.
  lead = @tokens[at..@second.place.start]
  lead.size <= max_noun_words
    and lead.map(token => token.key)
      == @tokens[..@first.place.start].last_items(lead.size).map(token => token.key)
}

// What may follow a bracket's amount, unless it's further words. That's enough for a comma, "the"
// and a noun, as in `($600, the "Initial Annual Base Rent")`.
const max_inner_tokens = 2 + max_noun_words

// Reads a bracket that opens at `at` and holds just the second amount, with any further words.
fn Candidate.read_bracket(self, at: Size) -> Link? {
  // The point may end a sentence too, as in "five per cent. (2) The tenant".
  is_after_point = key_at(@tokens, at) == "."
    and is_abbreviation(@tokens, at - 1)
    and (@second.form is :words(_) or @second.unit() is not :plain)
  open = skip(@tokens, if is_after_point { at + 1 } else { at }, ",")
  closing = match key_at(@tokens, open) {
    "(" => ")"
    "[" => "]"
    else => return none
  }

  if not @repeats_lead(skip_lead_ins(@tokens, open + 1)) { return none }
  inner_at = skip_closers(@tokens, @second.place.end)
  if @second.unit().is_named() and further_words.find_close(@tokens, inner_at) is some(close) {
    if key_at(@tokens, close) != closing or not @can_pass_noun() { return none }
    return Link { shared_unit: @unit_in_noun([]), further: (inner_at, close), end: close + 1 }
  }

  size = try @tokens[inner_at..].first_items(max_inner_tokens + 1)
    .find_where(token => token.key == closing)
  inner = @tokens[inner_at..inner_at + size]
  if not @can_pass_inner(inner) { return none }

  end = inner_at + size + 1
  is_citation = closing == "]"
    and @second.form is :figures(figure)
    and figure.unit is :plain
    and figure.end == figure.digits_at + 1
    and key_at(@tokens, figure.digits_at).bytes.all(b => b.is_digit())
    and not is_time(key_at(@tokens, end))
    and read_unit(@tokens, end) is none
  if is_citation { none } else { Link { shared_unit: @unit_in_noun(inner), end } }
}

const punctuation: List<Text> = [",", ";", ":", ".", "-", "—", "=", "/", "|"]

const labels: List<Text> = [
  "in words", "in figures", "in numbers", "amount in words", "amount in figures",
]

// Says whether the tokens from `at` announce the second half, as "in words:" does.
fn Candidate.is_labeled(self, at: Size) -> Bool {
  link = @tokens[at..@second.place.start]
  label_end = longest_end(link, skip_all(link, 0, punctuation), labels) else return false
  skip_all(link, label_end, punctuation) == link.size and @can_pass_noun()
}

const restatements: List<Text> = [
  ", or", "—", "— or", "- -", "=", "i . e .", "i . e . ,", ", i . e .", ", i . e . ,", ", that is",
  ", that is ,", ", namely",
]

// The longest of those is ", i.e.,".
const max_link_tokens = 6

// A receipt may have no more than these between its two halves.
const receipt_links: List<Text> = ["", "-", "/", ":", "|"]

// Says whether the tokens from `at` make a restatement, as in "2,950,000, or nearly three million".
// These links have many other uses, so the two amounts have to look alike.
fn Candidate.is_restated(self, at: Size) -> Bool {
  link = @tokens[at..@second.place.start]
  if link.size > max_link_tokens { return false }
  keys = link.map(token => token.key).join(" ")
  is_receipt = @noun.is_empty() and @first.unit() is :money(_) and receipt_links.has(keys)
  are_alike = @has_like_units() or (@has_no_units() and @are_at_least(10))
  if not (restatements.has(keys) or is_receipt) or not are_alike or not @can_pass_noun() {
    return false
  }

  next_at = skip_closers(@tokens, @second.place.end)
  next = key_at(@tokens, next_at)

  // In "five dollars, or $6 (six dollars)", the second amount has a half of its own.
  if not is_kind(@tokens, next_at, :word) { return next is not "(" | "[" }
  if not @noun.is_empty() { return @noun.any(word => is_same_noun(word.key, next)) }
  is_rounded = @first.place.rounding is not none or @second.place.rounding is not none
  is_rounded and not is_time(next) and not is_function_word(next)
}

// Says whether a unit after the bracket belongs to the pair. In "five (€5) dollars", it's the one
// that the words lack, although it isn't the figure's.
fn is_shared(unit: Unit, first: Mention, second: Mention) -> Bool {
  units = [first.unit(), second.unit()]
  units.all(own => own is :plain or own.is_like(unit))
    or (units.has(:plain)
      and not units.any(own => own.is_percentage())
      and not unit.is_percentage())
}

fn Candidate.read_link(self, at: Size) -> Link? {
  if @read_bracket(at) is some(link) {
    (unit, unit_end) = read_unit_after(@tokens, link.end) else return link
    if starts_sum(@tokens, link.end) or not is_shared(unit, @first, @second) { return link }
    return Link { ..link, shared_unit: unit, end: unit_end }
  }

  if @first.unit() is :ordinal or not (@is_labeled(at) or @is_restated(at)) { return none }
  Link { shared_unit: @unit_in_noun([]), end: @second.place.end }
}

fn find_after_noun(tokens: [Token], first: Mention, second: Mention) -> Link? {
  noun_at = skip_closers(tokens[..second.place.start], first.place.end)
  for at in noun_at..=min(noun_at + max_noun_words, second.place.start) {
    if has_stray_number(tokens[noun_at..at], first.is_open_rupees(tokens)) { break }
    candidate = Candidate { tokens, first, second, noun: tokens[noun_at..at] }
    if candidate.read_link(at) is some(link) { return link }
    if not is_kind(tokens, at, :word) { break }
  }

  none
}

// Across an aside, each half has to be a sum of money or a percentage by itself.
fn find_across(tokens: [Token], first: Mention, aside: Aside, second: Mention) -> Link? {
  noun = tokens[skip_closers(tokens, first.place.end)..aside.noun_end]
  if not first.unit().is_named() or not second.unit().is_named() { return none }
  if has_stray_number(noun, first.is_open_rupees(tokens)) { return none }
  Candidate { tokens, first, second, noun }.read_link(aside.end)
}

pub fn find(tokens: [Token], first: Mention, second: Mention, aside: Aside?) -> Link? {
  between = aside else return find_after_noun(tokens, first, second)
  find_across(tokens, first, between, second)
}
