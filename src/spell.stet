// Writes numbers in words, in lower case.
import ./ratio { Ratio }
import ./vocabulary { Scale, below_twenty, ordinal, ordinal_of, tens }

// The choices that leave a number's value alone.
pub data Manner {
  is_indian: Bool = false,          // lakh and crore, in place of million and billion
  has_and: Bool = false,            // "one hundred and five"
  prefers_fractions: Bool = false,  // "one and one half", and not "one point five"
}

fn spell_small(n: Int) -> Text {
  require 0 <= n < 100

  if n < 20 { return below_twenty[n] }
  if n % 10 == 0 { tens[n / 10 - 2] } else { "{tens[n / 10 - 2]}-{below_twenty[n % 10]}" }
}

// Adds the words for `digits`, which may be zero, to those of the larger part of the number.
fn push_words(edit words: List<Text>, digits: Str, manner: Manner) {
  var rest = digits.trim_start_chars("0")
  for scale in reverse Scale.all {
    is_in_use = scale.zeros <= 3 or scale.is_indian == manner.is_indian
    if not is_in_use or rest.size <= scale.zeros { continue }
    var count = List<Text>()
    push_words(edit count, rest[..rest.size - scale.zeros], manner)
    words.append(count)
    words.push(scale.name)
    rest = rest.last_bytes(scale.zeros).trim_start_chars("0")
  }

  if rest.is_empty() { return }
  if manner.has_and and not words.is_empty() { words.push("and") }
  words.push(spell_small(rest.to_int() else panic("one or two digits are left")))
}

fn spell_whole(digits: Str, manner: Manner) -> Text {
  // "Crore" can't repeat, so a crore of crores needs the other scales.
  is_indian = manner.is_indian and digits.size <= 2 * Scale.crore.zeros
  step = Scale.decillion.zeros
  var words = List<Text>(), start = 0, end = (digits.size - 1) % step + 1
  while end <= digits.size {
    if not words.is_empty() { words.push(Scale.decillion.name) }
    push_words(edit words, digits[start..end], Manner { ..manner, is_indian })
    start = end
    end += step
  }

  if words.is_empty() { "zero" } else { words.join(" ") }
}

fn spell_denominator(n: Int, is_plural: Bool) -> Text {
  require 2 <= n < 100

  if n == 2 { return "half" }
  name = if n == 4 {
    "quarter"
  } else if n < 20 or n % 10 == 0 {
    ordinal(n)
  } else {
    "{tens[n / 10 - 2]}-{ordinal(n % 10)}"
  }

  if is_plural { "{name}s" } else { name }
}

// Returns none for a denominator of three digits or more, where "one hundred twenty-fifths" could
// be read in two ways.
fn spell_fraction(number: Ratio, manner: Manner) -> Text? {
  (whole, part) = number.split()
  (top, bottom) = (try part.top.to_int(), try part.bottom.to_int())
  if top == 0 or bottom >= 100 { return none }
  fraction = "{spell_small(top)} {spell_denominator(bottom, top > 1)}"
  if whole.is_zero() { fraction } else { "{spell_whole("{whole.top}", manner)} and {fraction}" }
}

pub fn spell(number: Ratio, manner: Manner) -> Text {
  require not number.is_negative()

  decimal = number.digits()
  if (manner.prefers_fractions or decimal is none)
      and spell_fraction(number, manner) is some(text) {
    return text
  }

  digits = decimal
    else return "{spell_whole("{number.top}", manner)} divided by {spell_whole("{number.bottom}", manner)}"

  var text = spell_whole(digits.whole, manner)
  if not digits.decimals.is_empty() { text.add(" point") }
  for digit in digits.decimals.bytes { text.add(" {below_twenty[Int(digit - '0')]}") }
  text
}

pub fn spell_ordinal(number: Ratio, manner: Manner) -> Text {
  require number.is_whole() and not number.is_negative()

  text = spell(number, manner)
  last_at = (text.bytes.find_last_where(byte => byte is ' ' | '-') else -1) + 1
  text[..last_at] + ordinal_of(text[last_at..])
}
