import ./helpers { Measure }

fn style_in(sample: Str) -> Style {
  tokens = tokenize(sample)
  figure = figures.read(tokens, 0) else panic("the sample isn't an amount")
  style_of(sample, tokens, figure, :western)
}

// Writes thousandths of the sample's unit, in the sample's style.
fn like(sample: Str, thousandths: Int) -> Text {
  style = style_in(sample)
  write(Amount { number: ratio.of(thousandths).shifted_down(3), unit: style.unit }, style)
}

test "a figure keeps its style" {
  expect like("$5", 1_234_500) == "$1,234.50"
  expect like("US$ 5.00", 1_234_000) == "US$ 1,234.00"
  expect like("5000 euros", -12_345_000) == "-12345 euros"
  expect like("Rs. 5,00,000", 12_345_678_000) == "Rs. 1,23,45,678"
  expect like("33⅓%", 12_500) == "12 1/2%"
}

test "a scale stays only while the figure is short" {
  expect like("$2.5m", 2_950_000_000) == "$2.95m"
  expect like("2.5 million", 2_950_001_000) == "2,950,001"
  expect like("2.5 million", 950_000_000) == "950,000"
}

test "a style that can't carry the amount gives way" {
  expect like("1/2 of 1%", 750) == "3/4 of 1%"
  expect like("1/2 of 1%", 2_000) == "2%"
}

test "what's written is never ambiguous" {
  expect like("5%", 5_125) == "5.1250%"
  expect like("5%", 125) == "0.125%"
  expect like("1.500", 1_500_000) == "1,500"
}

test "the check refuses other amounts, other units and ambiguous digits" {
  five = Amount { number: ratio.of(5), unit: :money(:dollar) }
  expect reads_as("$5.00", five)
  expect not reads_as(each("$6", "€5", "5", "$5.000", "$5 more", ""), five)
}

// This tries the draft, since `write` would hide a bad one by falling back on the plain style.
test "any amount reads back in any style" (top: Int, bottom: u8, places: u8, unit: Measure) {
  for sample in ["5", "$5.000000", "Rs.5,00,000", "£2.5m", "5000 cents", "1/2 %", "2 lakh crore"] {
    style = style_in(sample)
    for divisor in [ratio.of(1000), ratio.of(Int(bottom) + 1), ratio.power_of_ten(places)] {
      number = try ratio.of(top).divided_by(divisor)
      for amount in [Amount { number, unit }, Amount { number, unit: style.unit }] {
        expect reads_as(style.draft(amount), amount)
      }
    }
  }
}
