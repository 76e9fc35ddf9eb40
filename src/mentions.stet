// Finds each amount in a paragraph, with its qualifier.
import ./agreement { Rounding }
import ./amount { Unit, read_unit_after }
import ./asides { skip_aside }
import ./figures { Figure }
import ./limits { Lead, Leads }
import ./ordinals
import ./ratio { Ratio }
import ./style_sheet { StyleSheet, has_over }
import ./tokens { Token, has_gap, is_kind, key_at, phrase_end }
import ./vocabulary { is_number_word, value_of }
import ./words { Words }

// A range of tokens. The qualifier runs from `start` to `amount_at`, and may be empty.
pub data Place {
  start: Size,
  amount_at: Size,
  end: Size,
  rounding: Rounding?,
  lead: Lead = :nothing,
}

pub fn Place.unqualified(start: Size, end: Size) -> Place {
  Place { start, amount_at: start, end, rounding: none }
}

// An amount is rounded only if it has a qualifier, and one with "over" in it rounds only one way.
pub spec fn Place.is_true_to(self, tokens: [Token]) -> Bool {
  (@rounding is none) == (@start == @amount_at)
    and (@rounding?.direction == some(:over) or not has_over(tokens, @start, @amount_at))
}

pub type Form = words(Words) | figures(Figure)

pub data Mention { place: Place, form: Form }

pub spec fn Mention.is_true_to(self, tokens: [Token]) -> Bool {
  @place.is_true_to(tokens) and if @form is :figures(figure) { figure.is_true_to(tokens) }
}

pub fn Mention.unit(self) -> Unit {
  match @form {
    :words(found) => found.amount.unit
    :figures(found) => found.unit
  }
}

// Returns the number as it's written, or the first guess at an ambiguous one.
pub fn Mention.rough_number(self) -> Ratio {
  match @form {
    :words(found) => found.amount.number
    :figures(found) => found.reading.likeliest()
  }
}

// Says whether these are words such as "Rupees Two", which a lakh or a crore may follow.
pub fn Mention.is_open_rupees(self, tokens: [Token]) -> Bool {
  @unit() is :money(:rupee | :taka) and value_of(key_at(tokens, @place.end - 1)) is not none
}

// Says whether a tilde at `at` is Markdown's strikethrough, as in "~~five" and "~old~ five".
fn is_strikethrough(tokens: [Token], at: Size) -> Bool {
  if key_at(tokens, at) != "~" or not has_gap(tokens, at, :touching) { return false }
  key_at(tokens, at - 1) == "~"
    or (has_gap(tokens, at + 1, :space) and not is_kind(tokens, at - 1, :mark))
}

// Says whether the next figure has a minus sign, even after some words, as in "(not more
// than -$5)".
fn has_signed_figure(rest: [Token]) -> Bool {
  rest.first_items(10).first_where(token => token.key == "-" or token.kind is :digits)?.key
    == some("-")
}

// Says whether the "minus" at `at` subtracts, as in "the price minus five dollars ($5)".
fn is_subtraction(tokens: [Token], at: Size, end: Size) -> Bool {
  before = key_at(tokens, at - 1)
  introduces_sign = match before {
    "or" => key_at(tokens, at - 2) != "plus"
    "of" | "is" | "was" | "are" | "were" | "be" | "at" | "to" | "from" | "by" | "words" => true
    else => not is_kind(tokens, at - 1, :word)
      and not is_kind(tokens, at - 1, :digits)
      and before is not ")" | "%"
  }

  key_at(tokens, at) == "minus"
    and not introduces_sign
    and not has_signed_figure(tokens[skip_aside(tokens, end)..])
}

fn read_words(tokens: [Token], nths: ordinals.Halves, at: Size) -> Words? {
  if nths.read(at) is some(ordinal) { return ordinal }
  found = try words.read_to_end(tokens, at)

  // "A third (3rd) party" has an ordinal, and "one third (3rd)" a fraction.
  if not is_number_word(key_at(tokens, at)) and nths.read(at + 1) is not none {
    none
  } else {
    found
  }
}

fn read_amount(
  tokens: [Token],
  nths: ordinals.Halves,
  start: Size,
  amount_at: Size,
  rounding: Rounding?,
) -> Mention? {
  (form, end): (Form, Size) = if figures.read(tokens, amount_at) is some(figure) {
    (:figures(figure), figure.end)
  } else {
    found = try read_words(tokens, nths, amount_at)
    if start == amount_at and is_subtraction(tokens, start, found.end) { return none }
    (:words(found), found.end)
  }

  Mention { place: Place { start, amount_at, end, rounding }, form }
}

const max_inner_qualifiers = 2

// Reads a qualifier, with any others that follow an "over". In "over about five", the "about" gives
// the margin, but it can't turn "over" around.
fn read_qualifiers(tokens: [Token], at: Size, sheet: StyleSheet) -> (Rounding, Size)? {
  claim if result is some((rounding, end)) {
    end > at and (rounding.direction is :over or not has_over(tokens, at, end))
  }

  (outer, outer_end) = try sheet.read_qualifier(tokens, at)
  if outer.direction is not :over { return (outer, outer_end) }
  var margin = outer.margin, end = outer_end
  for _ in 0..max_inner_qualifiers {
    (inner, inner_end) = sheet.read_qualifier(tokens, end) else break
    margin = if inner.direction is :nearly { :share(ratio.of(0)) } else { inner.margin }
    end = inner_end
  }

  (Rounding { direction: :over, margin }, end)
}

fn read_mention(
  tokens: [Token],
  nths: ordinals.Halves,
  at: Size,
  qualifier: (Rounding, Size)?,
) -> Mention? {
  proved require if qualifier is some((rounding, end)) {
    end > at and (rounding.direction is :over or not has_over(tokens, at, end))
  }

  claim if result is some(mention) { mention.is_true_to(tokens) }

  if qualifier is some((rounding, amount_at))
      and read_amount(tokens, nths, at, amount_at, rounding) is some(mention) {
    return mention
  }

  read_amount(tokens, nths, at, at, none)
}

// Says whether this is the fraction in "1/10 of one cent", where "one" stands for "a" and isn't a
// number.
pub fn Mention.is_part_of_one(self, tokens: [Token]) -> Bool {
  name_at = phrase_end(tokens, @place.end, "of one") else return false
  is_fraction = match @form {
    :words(found) => not found.amount.number.is_whole()
    :figures(found) => found.is_fraction()
  }

  is_fraction
    and @unit() is :plain
    and read_unit_after(tokens, name_at) is some((unit, _))
    and unit.is_money_or_coin()
}

pub fn find(tokens: [Token], sheet: StyleSheet) -> List<Mention> {
  claim every mention in result { mention.is_true_to(tokens) }

  leads = Leads(tokens)
  nths = ordinals.find_halves(tokens)
  var found = List<Mention>(), at = 0, denied_at: Size? = none
  while at < tokens.size {
    is_denied = denied_at == some(at)
    qualifier = if is_strikethrough(tokens, at) { none } else { read_qualifiers(tokens, at, sheet) }
    if qualifier is some((_, end)) and (is_denied or limits.is_denied(tokens, at, end, sheet)) {
      // A qualifier that's denied is no part of its amount, and nor is any that follows it.
      at = end
      denied_at = end
    } else if read_mention(tokens, nths, at, qualifier) is some(plain) {
      lead = leads.before(plain.place, is_denied)
      mention = Mention { ..plain, place: Place { ..plain.place, lead } }
      at = mention.place.end
      if mention.is_part_of_one(tokens) { at += 2 }
      found.push(mention)
    } else {
      at += 1
    }
  }

  found
}
