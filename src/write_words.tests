import ./helpers { Measure }

// Writes hundredths of the sample's unit, in the sample's style.
fn like(sample: Str, hundredths: Int) -> Text {
  tokens = tokenize(sample)
  found = words.read(tokens, 0) else panic("the sample isn't an amount")
  amount = Amount { number: ratio.of(hundredths).shifted_down(2), unit: found.amount.unit }
  write(amount, style_of(sample, tokens, 0, found))
}

test "the words keep their case" {
  expect like("two dollars", 21_01) == "twenty-one dollars and one cent"
  expect like("Two dollars", 21_02) == "Twenty-one dollars and two cents"
  expect like("Two Hundred Dollars", 21_02) == "Twenty-One Dollars and Two Cents"
  expect like("TWO POUNDS", -1_02) == "MINUS ONE POUND AND TWO PENCE"
}

test "the unit keeps its name and its place" {
  expect like("two U.S. Dollars", 1_00) == "one U.S. Dollar"
  expect like("one pound sterling", 2_00) == "two pounds sterling"
  expect like("two per cent", 2_50) == "two point five per cent"
  expect like("Rupees Five Lakh", 1_200_000_50) == "Rupees Twelve Lakh and Fifty Paise"
  expect like("two dollars", 60) == "sixty cents"
}

test "the number keeps its form" {
  expect like(each("one hundred and five", "one hundred & five"), 206_00) == "two hundred and six"
  expect like("one third", 75) == "three quarters"
  expect like("half a yen", 25) == "one quarter of a yen"
  expect like("Five Hundred and no/100 Dollars", 600_05) == "Six Hundred and 05/100 Dollars"
}

test "the check refuses other amounts, other units and extra words" {
  five = Amount { number: ratio.of(5), unit: :money(:dollar) }
  expect reads_as("five dollars", five)
  expect not reads_as(each("six dollars", "five euros", "five", "five dollars more", ""), five)
}

// This tries the draft, since `write` would hide a bad one by falling back on the plain style.
test "any amount reads back in any style" (
  top: Int,
  bottom: u8,
  places: u8,
  unit: Measure,
  manner: Manner,
  case: Case,
  is_check: Bool,
  is_first: Bool,
) {
  name = Name { unit, text: names_of(unit).1, is_first: is_first and unit is :money(_) }
  style = Style { manner, case, name, is_check }
  for divisor in [ratio.of(100), ratio.of(Int(bottom) + 1), ratio.power_of_ten(places)] {
    amount = Amount { number: try ratio.of(top).divided_by(divisor), unit }
    expect reads_as(style.draft(amount), amount)
    expect reads_as(Style {}.draft(amount), amount)
  }
}
