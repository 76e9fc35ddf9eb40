import ./tokens { tokenize }

// Says whether all of the text is this many hundredths of the unit.
fn is_amount(text: Str, hundredths: Int, unit: Unit) -> Bool {
  tokens = tokenize(text)
  expected = Amount { number: ratio.of(hundredths).shifted_down(2), unit }
  read(tokens, 0) is some(words) and words.amount == expected and words.end == tokens.size
}

test "dollars and cents" {
  text = each(
    "one hundred five dollars and fifty cents",
    "one hundred and five U.S. dollars, fifty cents",
    "one hundred five dollars and 50 cents",
    "One Hundred Five and 50/100 Dollars",
    "One Hundred Five Dollars and 50/100",
    "One Hundred Five Dollars and 50/100 Cents",
    "One Hundred Five Dollars and 50/100 Dollars",
    "one hundred five dollars and 50/100ths of a dollar",
    "USD one hundred five and a half",
  )
  expect is_amount(text, 105_50, :money(:dollar))
}

test "a fraction of a cent isn't one of a dollar" {
  text = each("five dollars and 1/2 cent", "five dollars and 50/100 of one cent")
  expect read(tokenize(text), 0)?.amount.number == some(ratio.from_digits("5", "005"))
}

test "rupees and paise" {
  text = each(
    "Rupees Five Lakh and Fifty Paise",
    "Rs. Five Lakhs and Paise Fifty",
    "five lakh rupees fifty paise",
  )
  expect is_amount(text, 500_000_50, :money(:rupee))
}

test "other units and signs" {
  expect is_amount("five dollars and no cents", 5_00, :money(:dollar))
  expect is_amount("minus five euros and ten cents", -5_10, :money(:euro))
  expect is_amount("half a dollar", 50, :money(:dollar))
  expect is_amount("one hundred and fifty cents", 150_00, :coins(:cent))
  expect is_amount("one-half of one per cent", 50, :percent)
}

test "cents with no name count only at a bracket with a sum of money" {
  expect read(tokenize("five pounds fifty (£5.50)"), 0)?.end == some(3)
  expect read(tokenize("five pounds fifty (-5)"), 0)?.end == some(2)
  expect read(tokenize("five pounds thirty (30) days later"), 0)?.end == some(2)
}
