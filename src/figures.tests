import ./tokens { tokenize }

// Says whether all of the text is this fraction of the unit.
fn is_amount(text: Str, top: Int, bottom: Int, unit: Unit) -> Bool {
  tokens = tokenize(text)
  expected = ratio.of(top).divided_by(ratio.of(bottom)) else panic("zero")
  read(tokens, 0) is some(figure)
    and figure.reading == :clear(expected)
    and figure.unit == unit
    and figure.end == tokens.size
}

test "currencies go before or after" {
  text = each("$1,250.50", "US$ 1250.5", "USD1,250.50", "1,250.50 dollars", "$1,250.50 USD")
  expect is_amount(text, 2501, 2, :money(:dollar))
}

test "scales" {
  expect is_amount(
    each("$2.5 million", "$2.5m", "2.5M USD", "$2,500k"),
    2_500_000,
    1,
    :money(:dollar),
  )
  expect is_amount(each("Rs.25,00,000", "₹25 lakh", "INR 0.25 cr"), 2_500_000, 1, :money(:rupee))
  expect is_amount("2 lakh crore", 2_000_000_000_000, 1, :plain)
  expect read(tokenize("5m"), 0)?.end == some(1)
  expect read(tokenize("5M"), 0)?.zeros == some(6)
}

test "fractions" {
  expect is_amount(each("33 1/3%", "33-1/3 per cent", "33⅓%"), 100, 3, :percent)
  expect is_amount("1/2 of 1%", 1, 2, :percent)
  expect is_amount(each("2/3", "2/3rds", "⅔"), 2, 3, :plain)
  expect read(tokenize(each("1/3/2027", "1/0")), 0)?.end == some(1)
}

test "signs and coins" {
  expect is_amount(each("-$5", "$-5", "−5 dollars"), -5, 1, :money(:dollar))
  expect is_amount("50p", 50, 1, :coins(:penny))
  expect read(tokenize("$5-$10"), 2) is none
  expect read(tokenize("- 5"), 0) is none
}

expect read(tokenize("A4"), 1) is none
expect read(tokenize("10:30"), 2) is none

expect read(tokenize("$1.500k"), 0)?.reading
  == some(:ambiguous([ratio.of(1_500_000), ratio.of(1500)]))

test "half a unit of the last digit counts each zero after the point, and any scale" {
  for (text, top, bottom) in [
    ("47%", 1, 2),
    ("50%", 1, 2),
    ("1,000 bps", 1, 2),
    ("47.0%", 1, 20),
    ("-.5%", 1, 20),
    ("0.5 of 1%", 1, 20),
    ("47·25%", 1, 200),
    ("5.1250%", 1, 20_000),
    ("1.2 thousand percent", 50, 1),
    ("2 million 5 thousand percent", 500, 1),
    ("2 million 5.25 thousand percent", 5, 1),
  ] {
    half_unit = read(tokenize(text), 0)?.last_digit.map(digit => digit.half_unit())
    expect half_unit == ratio.of(top).divided_by(ratio.of(bottom))
  }
}

test "a fraction, an ordinal and a sum that ends in coins have no last digit" {
  text = each("47 1/4%", "47¼%", "1/2 of 1%", "94/2%", "21st", "5 dollars and 50 cents")
  expect read(tokenize(text), 0) is some(figure) and figure.last_digit is none
}
