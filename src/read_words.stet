// Reads numbers that are written in words.
import ./ratio { Ratio }
import ./tokens { Token, has_gap, is_and, is_kind, key_at, longest_end, phrase_end, skip, skip_and }
import ./vocabulary { Scale, is_number_word, scale_of, value_of, value_of_ordinal }

// A number, and the position of the first token after it.
pub data Parsed { number: Ratio, end: Size }

// Reads "zero" to "ninety-nine".
fn read_small(tokens: [Token], at: Size) -> (Int, Size)? {
  value = try value_of(key_at(tokens, at))
  if value >= 20 and value_of(key_at(tokens, at + 1)) is some(ones) and 1 <= ones <= 9 {
    return (value + ones, at + 2)
  }

  (value, at + 1)
}

// A part of a whole number, such as the "two hundred thousand" of 200,005. `zeros` is that of its
// last scale, or 0 if it has none.
data Term { number: Ratio, zeros: Size, end: Size }

// Multiplies the smaller terms at the end by the scale. Returns false if the scale can't belong to
// this number, as in "one hundred and two hundred", and then drops the terms that belong to it.
fn apply_scale(edit terms: List<Term>, scale: Scale, end: Size) -> Bool {
  var count = ratio.of(0)

  // The largest scale may repeat, which gives every number a name.
  while terms.last() is some(last) and (last.zeros < scale.zeros or scale is :decillion) {
    count = count.plus(last.number)
    _ = terms.pop()
  }

  number = count.shifted_up(scale.zeros)
  if terms.last() is some(last) {
    if count.is_zero() or not number.is_below(ratio.power_of_ten(last.zeros)) { return false }
  }

  terms.push(Term { number, zeros: scale.zeros, end })
  true
}

// Returns where a number that has come as far as `end` may go on, which is past any comma that
// follows "hundred".
fn next_at(tokens: [Token], end: Size) -> Size {
  if key_at(tokens, end - 1) == "hundred" { skip(tokens, end, ",") } else { end }
}

// Reads the longest whole number that starts at `at`.
fn read_whole(tokens: [Token], at: Size) -> Parsed? {
  (first, first_end) = read_small(tokens, at) else try read_implied_one(tokens, at)
  var terms: List<Term> = [Term { number: ratio.of(first), zeros: 0, end: first_end }]
  var comma_at = at  // the last one that followed "hundred", if there was one
  while terms.last() is some(last) and not last.number.is_zero() {
    (zeros, end, next) = (last.zeros, last.end, next_at(tokens, last.end))
    if next > end { comma_at = end }
    if scale_of(key_at(tokens, next)) is some(scale) {
      if apply_scale(edit terms, scale, next + 1) { continue }

      // The first amount in "one thousand two hundred, three thousand" ends at its comma.
      if comma_at > terms[terms.size - 1].end { return read_whole(tokens[..comma_at], at) }
      break
    }

    after_comma = if zeros >= 3 { skip(tokens, end, ",") } else { next }
    (value, value_end) = read_small(tokens, skip_and(tokens, after_comma)) else break
    if zeros == 0 or value == 0 { break }

    // So does the first in "five hundred, one third".
    if next > end and value < 10 and read_denominator(tokens, value_end)?.is_plural == some(false) {
      break
    }

    terms.push(Term { number: ratio.of(value), zeros: 0, end: value_end })
  }

  var number = ratio.of(0)
  for term in terms { number = number.plus(term.number) }
  Parsed { number, end: terms[terms.size - 1].end }
}

// Reads the "a" of "a million", or nothing at all in "Rupees Hundred".
fn read_implied_one(tokens: [Token], at: Size) -> (Int, Size)? {
  scale_at = skip(tokens, at, "a")
  _ = try scale_of(key_at(tokens, scale_at))
  if scale_at == at and not can_start_bare(tokens, at) { return none }
  (1, scale_at)
}

// Says whether "hundred", "half" or "point" can start a number here. They can't in "a few hundred",
// "the first half" or "at that point five people left", but they can in "the half million".
fn can_start_bare(tokens: [Token], at: Size) -> Bool {
  before = key_at(tokens, at - 1)
  if has_gap(tokens, at, :hyphen) or vague_words.has(before) or scale_of(before) is not none {
    return false
  }

  if not determiners.has(before) { return true }
  match key_at(tokens, at) {
    "point" => false
    // "In the first half a million people came"
    "half" if before is not "first" | "second" => is_scale(tokens, skip(tokens, at + 1, "a"))
    "half" | "quarter" => is_part_of_scale(tokens, at)
    else => is_number_word(key_at(tokens, skip_and(tokens, next_at(tokens, at + 1))))
  }
}

const vague_words: Set<Text> = Set.of(["several", "few", "many", "couple", "per"])

const determiners: Set<Text> =
  Set.of(["first", "second", "other", "the", "this", "that", "which", "some", "any", "each"])

pub fn is_scale(tokens: [Token], at: Size) -> Bool { scale_of(key_at(tokens, at)) is not none }

// Says whether the word at `at` starts "quarter million" or "quarter of a million".
fn is_part_of_scale(tokens: [Token], at: Size) -> Bool {
  is_scale(tokens, phrase_end(tokens, at + 1, "of a") else (at + 1))
}

data Denominator { number: Ratio, is_plural: Bool, end: Size }

// Reads "hundredths" or "ten-thousandths".
fn read_scale_denominator(tokens: [Token], at: Size) -> Denominator? {
  (factor, scale_at) = match key_at(tokens, at) {
    "one" => (1, at + 1)
    "ten" => (10, at + 1)
    "hundred" => (100, at + 1)
    else => (1, at)
  }

  word = key_at(tokens, scale_at)
  scale = try scale_of(try word.trim_suffix("s").strip_suffix("th"))
  number = ratio.of(factor).shifted_up(scale.zeros)
  Denominator { number, is_plural: word.ends_with("s"), end: scale_at + 1 }
}

fn read_denominator(tokens: [Token], at: Size) -> Denominator? {
  if read_scale_denominator(tokens, at) is some(found) { return found }
  tens = value_of(key_at(tokens, at)) else 0
  last = if tens >= 20 { at + 1 } else { at }
  word = key_at(tokens, last)
  value = match word.trim_suffix("s") {
    "half" | "halve" if last == at => 2
    "quarter" if last == at => 4
    else => {
      nth = try value_of_ordinal(word.trim_suffix("s"))

      // "First" and "second" count only in "twenty-first" and the like.
      if last == at and nth >= 3 {
        nth
      } else if last > at and nth <= 9 {
        tens + nth
      } else {
        return none
      }
    }
  }

  Denominator { number: ratio.of(value), is_plural: word.ends_with("s"), end: last + 1 }
}

pub fn is_denominator(tokens: [Token], at: Size) -> Bool {
  read_denominator(tokens, at) is not none
}

fn read_numerator(tokens: [Token], at: Size) -> Parsed? {
  whole = read_whole(tokens, at) else {
    if key_at(tokens, at) is not "a" | "an" { return none }
    return Parsed { number: ratio.of(1), end: at + 1 }
  }

  // In "twenty one-hundredths", the hyphen gives "one" to the denominator.
  last = whole.end - 1
  is_tied_to_next = has_gap(tokens, whole.end, :hyphen) and has_gap(tokens, last, :space)
  if last > at and is_tied_to_next and read_scale_denominator(tokens, last) is not none {
    return read_whole(tokens[..last], at)
  }

  whole
}

// Reads "two thirds" or "a half".
fn read_fraction(tokens: [Token], at: Size) -> Parsed? {
  top = try read_numerator(tokens, at)
  bottom = try read_denominator(tokens, top.end)

  // "Two-third" is a fraction, but "twenty-third" isn't.
  is_small = top.number.is_below(ratio.of(10)) and top.number.is_below(bottom.number)
  if not bottom.is_plural and not is_small { return none }
  Parsed { number: try top.number.divided_by(bottom.number), end: bottom.end }
}

pub fn read_plain_digits(tokens: [Token], at: Size) -> Ratio? {
  key = key_at(tokens, at)
  if is_kind(tokens, at, :digits) and key.bytes.all(b => b.is_digit()) {
    ratio.from_digits(key)
  } else {
    none
  }
}

// Reads the "and a half" or "and 50/100" that may follow a whole number.
pub fn read_added_fraction(tokens: [Token], at: Size) -> Parsed? {
  if not is_and(key_at(tokens, at)) { return none }
  var part = read_fraction(tokens, at + 1)
  if key_at(tokens, at + 2) == "/" {
    is_nothing = key_at(tokens, at + 1) is "no" | "xx" | "zero"
    top = if is_nothing { ratio.of(0) } else { try read_plain_digits(tokens, at + 1) }
    number = try top.divided_by(try read_plain_digits(tokens, at + 3))
    end = if key_at(tokens, at + 4) is "th" | "ths" { at + 5 } else { at + 4 }
    part = Parsed { number, end }
  }

  if part is some(found) and found.number.is_below(ratio.of(1)) { part } else { none }
}

// Reads "point one four", or "point fourteen".
fn read_decimals(tokens: [Token], at: Size) -> Parsed? {
  if key_at(tokens, at) != "point" { return none }
  var digits = "", end = at + 1
  loop {
    (value, next) = if key_at(tokens, end) is "oh" | "o" {
      (0, end + 1)
    } else {
      read_small(tokens, end) else break
    }

    digits.add_int(value)
    end = next
  }

  if digits.is_empty() { none } else { Parsed { number: ratio.from_digits("", digits), end } }
}

fn Parsed.plus(self, part: Parsed) -> Parsed {
  Parsed { number: @number.plus(part.number), end: part.end }
}

// Returns the position of the last "and" from `start` up to `end`.
pub fn find_last_and(tokens: [Token], start: Size, end: Size) -> Size? {
  start + try tokens[start..end].find_last_where(token => is_and(token.key))
}

// After "a million and", these are parts of the million, and not of one.
const parts_of_scale: List<Text> = ["a half", "a quarter"]

// Reads a number, apart from a scale that follows its fraction or its decimals.
fn read_unscaled(tokens: [Token], at: Size) -> Parsed? {
  whole = read_whole(tokens, at) else {
    if key_at(tokens, at) == "a" and key_at(tokens, at + 1) == "dozen" {
      return Parsed { number: ratio.of(1), end: at + 1 }
    }

    if read_fraction(tokens, at) is some(fraction) { return fraction }
    if not can_start_bare(tokens, at) { return none }
    return match key_at(tokens, at) {
      "half" => Parsed { number: ratio.from_digits("", "5"), end: at + 1 }
      "quarter" if is_part_of_scale(tokens, at) => Parsed {
        number: ratio.from_digits("", "25"),
        end: at + 1,
      }
      else => read_decimals(tokens, at)
    }
  }

  // In "one hundred and three quarters", the whole number has taken the numerator too.
  if find_last_and(tokens, at, whole.end) is some(and_at)
      and read_added_fraction(tokens, and_at) is some(part) {
    return (try read_whole(tokens[..and_at], at)).plus(part)
  }

  if is_and(key_at(tokens, whole.end))
      and longest_end(tokens, whole.end + 1, parts_of_scale) is some(end)
      and read_fraction(tokens, whole.end + 1) is some(part)
      and scale_of(key_at(tokens, whole.end - 1)) is some(scale)
      and scale is not :hundred {
    return whole.plus(Parsed { number: part.number.shifted_up(scale.zeros), end })
  }

  next = next_at(tokens, whole.end)
  if phrase_end(tokens, next, "divided by") is some(end)
      and read_whole(tokens, end) is some(bottom)
      and whole.number.divided_by(bottom.number) is some(number) {
    return Parsed { number, end: bottom.end }
  }

  part = read_added_fraction(tokens, next) else read_decimals(tokens, next)
  if part is some(found) { whole.plus(found) } else { read_fraction(tokens, at) else whole }
}

// Applies a scale that follows a fraction to what comes after the last larger scale in `words`, as
// in "one crore two and a half lakh". Returns none if that's too much to come after it.
fn scale_tail(words: [Token], number: Ratio, scale: Scale) -> Ratio? {
  scales = words.filter_map(word => scale_of(word.key))
  zeros = (try scales.last_where(larger => larger.zeros > scale.zeros)).zeros
  (count, rest) = number.shifted_down(zeros).split()
  tail = rest.shifted_up(scale.zeros)
  if tail.is_below(ratio.of(1)) { count.plus(tail).shifted_up(zeros) } else { none }
}

// Reads the longest number that starts at `at`, in any form.
pub fn read_number(tokens: [Token], at: Size) -> Parsed? {
  var parsed = try read_unscaled(tokens, at)

  // "Half a million" and "three quarters of a million".
  article_at = skip(tokens, parsed.end, "of")
  has_article = parsed.number.is_below(ratio.of(1)) and key_at(tokens, article_at) == "a"
  var next = if has_article { article_at + 1 } else { parsed.end }
  if not parsed.number.is_whole()
      and scale_of(key_at(tokens, next)) is some(scale)
      and scale_tail(tokens[at..next], parsed.number, scale) is some(number) {
    next += 1
    parsed = Parsed { number, end: next }
  }

  while scale_of(key_at(tokens, next)) is some(scale)
      and parsed.number.is_below(ratio.power_of_ten(scale.zeros)) {
    next += 1
    parsed = Parsed { number: parsed.number.shifted_up(scale.zeros), end: next }
  }

  if key_at(tokens, next) != "dozen" { return parsed }
  Parsed { number: parsed.number.times(ratio.of(12)), end: next + 1 }
}
