import ./ratio
import ./read_words { Parsed, read_whole }
import ./tokens { tokenize }

expect spell_whole("0", Manner {}) == "zero"
expect spell_whole("1200045", Manner {}) == "one million two hundred thousand forty-five"
expect spell_whole("105001", Manner { has_and: true }) == "one hundred and five thousand and one"
expect spell_whole("12500000", Manner { is_indian: true }) == "one crore twenty-five lakh"
expect spell_whole("1000000000000", Manner { is_indian: true }) == "one lakh crore"
expect spell_whole("1" + "0".repeat(66), Manner {}) == "one decillion decillion"

fn reads_back(digits: Str, manner: Manner) -> Bool {
  tokens = tokenize(spell_whole(digits, manner))
  read_whole(tokens, 0) == some(Parsed { number: ratio.from_digits(digits), end: tokens.size })
}

test "every small number reads back" {
  manner = Manner { has_and: each(false, true) }
  for n in 0..=2100 { expect reads_back("{n}", manner) }
}

// Runs of zeros are what make a number's words hard to read back.
test "a long whole number reads back" (parts: List<(u8, u16)>, manner: Manner) {
  var digits = ""
  for (zeros, value) in parts { digits.add("{value}" + "0".repeat(zeros % 40)) }
  expect reads_back(digits + "0", manner) and reads_back(digits + "7", manner)
}
