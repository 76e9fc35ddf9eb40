// Writes numbers in words, in lower case.
import ./vocabulary { Scale, below_twenty, tens }

// The choices that leave a number's value alone.
pub data Manner {
  is_indian: Bool = false,  // lakh and crore, in place of million and billion
  has_and: Bool = false,    // "one hundred and five"
}

fn spell_small(n: Int) -> Text {
  require 0 <= n < 100

  if n < 20 { return below_twenty[n] }
  if n % 10 == 0 { tens[n / 10 - 2] } else { "{tens[n / 10 - 2]}-{below_twenty[n % 10]}" }
}

// Adds the words for `digits`, which may be zero, to those of the larger part of the number.
fn push_words(edit words: List<Text>, digits: Str, manner: Manner) {
  var rest = digits.trim_start_chars("0")
  for scale in reverse Scale.all {
    is_in_use = scale.zeros <= 3 or scale.is_indian == manner.is_indian
    if not is_in_use or rest.size <= scale.zeros { continue }
    var count = List<Text>()
    push_words(edit count, rest[..rest.size - scale.zeros], manner)
    words.append(count)
    words.push(scale.name)
    rest = rest.last_bytes(scale.zeros).trim_start_chars("0")
  }

  if rest.is_empty() { return }
  if manner.has_and and not words.is_empty() { words.push("and") }
  words.push(spell_small(rest.to_int() else panic("one or two digits are left")))
}

pub fn spell_whole(digits: Str, manner: Manner) -> Text {
  // "Crore" can't repeat, so a crore of crores needs the other scales.
  is_indian = manner.is_indian and digits.size <= 2 * Scale.crore.zeros
  step = Scale.decillion.zeros
  var words = List<Text>(), start = 0, end = (digits.size - 1) % step + 1
  while end <= digits.size {
    if not words.is_empty() { words.push(Scale.decillion.name) }
    push_words(edit words, digits[start..end], Manner { ..manner, is_indian })
    start = end
    end += step
  }

  if words.is_empty() { "zero" } else { words.join(" ") }
}
