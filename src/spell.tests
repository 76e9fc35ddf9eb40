import ./read_words { Parsed, read_number }
import ./tokens { tokenize }

expect spell_whole("0", Manner {}) == "zero"
expect spell_whole("1200045", Manner {}) == "one million two hundred thousand forty-five"
expect spell_whole("105001", Manner { has_and: true }) == "one hundred and five thousand and one"
expect spell_whole("12500000", Manner { is_indian: true }) == "one crore twenty-five lakh"
expect spell_whole("1000000000000", Manner { is_indian: true }) == "one lakh crore"
expect spell_whole("1" + "0".repeat(66), Manner {}) == "one decillion decillion"

fn fraction(top: Int, bottom: Int) -> Ratio {
  ratio.of(top).divided_by(ratio.of(bottom)) else panic("zero")
}

expect spell(fraction(1, 8), Manner {}) == "zero point one two five"
expect spell(fraction(11, 4), Manner { prefers_fractions: true }) == "two and three quarters"
expect spell(fraction(2, 21), Manner {}) == "two twenty-firsts"
expect spell(fraction(2, 101), Manner {}) == "two divided by one hundred one"

fn reads_back(number: Ratio, manner: Manner) -> Bool {
  tokens = tokenize(spell(number, manner))
  read_number(tokens, 0) == some(Parsed { number, end: tokens.size })
}

test "every small fraction reads back, by itself and after a whole number" {
  manner = Manner { has_and: true, prefers_fractions: true }
  whole = ratio.of(each(0, 20, 100, 1001))
  for bottom in 2..=102 {
    for top in 1..bottom { expect reads_back(whole.plus(fraction(top, bottom)), manner) }
  }
}

test "any fraction or decimal reads back" (top: u32, bottom: u16, places: u8, manner: Manner) {
  expect reads_back(fraction(top, Int(bottom) + 1), manner)
  expect reads_back(ratio.of(top).shifted_down(places), manner)
}

test "every small number reads back" {
  manner = Manner { has_and: each(false, true) }
  for n in 0..=2100 { expect reads_back(ratio.of(n), manner) }
}

// Runs of zeros are what make a number's words hard to read back.
test "a long whole number reads back" (parts: List<(u8, u16)>, manner: Manner) {
  var digits = ""
  for (zeros, value) in parts { digits.add("{value}" + "0".repeat(zeros % 40)) }
  expect reads_back(ratio.from_digits(digits + "0"), manner)
  expect reads_back(ratio.from_digits(digits + "7"), manner)
}
