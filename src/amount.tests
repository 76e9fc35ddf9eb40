import ./tokens { tokenize }

fn unit_after(text: Str) -> (Unit, Size)? { read_unit_after(tokenize(text), 0) }

expect unit_after("per cent of") == some((:percent, 2))
expect unit_after("U.S. Dollars") == some((:money(:dollar), 5))
expect unit_after("HK$") == some((:money(:dollar), 2))
expect unit_after("pounds sterling") == some((:money(:pound), 2))
expect unit_after("paise") == some((:coins(:paisa), 1))
expect unit_after("per annum") is none
expect unit_after("$100") is none
expect read_unit_before(tokenize("Rs. 100"), 0) == some((:rupee, 2))

test "fifty cents are half a dollar, but not half a pound" {
  cents = Amount { number: ratio.of(50), unit: :coins(:cent) }
  half = ratio.from_digits("0", "5")
  expect cents.is_same_as(Amount { number: half, unit: :money(:dollar) })
  expect not cents.is_same_as(Amount { number: half, unit: :money(:pound) })
  expect not cents.is_same_as(Amount { number: ratio.of(50), unit: :money(:dollar) })
}
