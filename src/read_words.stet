// Reads numbers that are written in words.
import ./ratio { Ratio }
import ./tokens { Token, has_gap, key_at, skip }
import ./vocabulary { Scale, scale_of, value_of }

// A number, and the position of the first token after it.
pub data Parsed { number: Ratio, end: Size }

// Reads "zero" to "ninety-nine".
fn read_small(tokens: [Token], at: Size) -> (Int, Size)? {
  value = try value_of(key_at(tokens, at))
  if value >= 20 and value_of(key_at(tokens, at + 1)) is some(ones) and 1 <= ones <= 9 {
    return (value + ones, at + 2)
  }

  (value, at + 1)
}

// A part of a whole number, such as the "two hundred thousand" of 200,005. `zeros` is that of its
// last scale, or 0 if it has none.
data Term { number: Ratio, zeros: Size, end: Size }

// Multiplies the smaller terms at the end by the scale. Returns false if the scale can't belong to
// this number, as in "one hundred and two hundred", and then drops the terms that belong to it.
fn apply_scale(edit terms: List<Term>, scale: Scale, end: Size) -> Bool {
  var count = ratio.of(0)

  // The largest scale may repeat, which gives every number a name.
  while terms.last() is some(last) and (last.zeros < scale.zeros or scale is :decillion) {
    count = count.plus(last.number)
    _ = terms.pop()
  }

  number = count.shifted_up(scale.zeros)
  if terms.last() is some(last) {
    if count.is_zero() or not number.is_below(ratio.power_of_ten(last.zeros)) { return false }
  }

  terms.push(Term { number, zeros: scale.zeros, end })
  true
}

// Reads the longest whole number that starts at `at`.
pub fn read_whole(tokens: [Token], at: Size) -> Parsed? {
  (first, first_end) = read_small(tokens, at) else try read_implied_one(tokens, at)
  var terms: List<Term> = [Term { number: ratio.of(first), zeros: 0, end: first_end }]
  while terms.last() is some(last) and not last.number.is_zero() {
    (zeros, end) = (last.zeros, last.end)
    if scale_of(key_at(tokens, end)) is some(scale) {
      if not apply_scale(edit terms, scale, end + 1) { break }
    } else {
      after_comma = if zeros >= 3 { skip(tokens, end, ",") } else { end }
      (value, value_end) = read_small(tokens, skip(tokens, after_comma, "and")) else break
      if zeros == 0 or value == 0 { break }
      terms.push(Term { number: ratio.of(value), zeros: 0, end: value_end })
    }
  }

  var number = ratio.of(0)
  for term in terms { number = number.plus(term.number) }
  Parsed { number, end: terms[terms.size - 1].end }
}

// Reads the "a" of "a million", or nothing at all in "Rupees Hundred".
fn read_implied_one(tokens: [Token], at: Size) -> (Int, Size)? {
  scale_at = skip(tokens, at, "a")
  _ = try scale_of(key_at(tokens, scale_at))
  if scale_at == at and not can_start_bare(tokens, at) { return none }
  (1, scale_at)
}

// Says whether a word such as "hundred" can start a number here. It can't in "a few hundred".
fn can_start_bare(tokens: [Token], at: Size) -> Bool {
  key_at(tokens, at - 1) is not "several" | "few" | "many" | "couple" | "per"
    and not has_gap(tokens, at, :hyphen)
}
