fn fraction(top: Int, bottom: Int) -> Ratio { of(top).divided_by(of(bottom)) else panic("zero") }

expect from_digits("0", "1").plus(from_digits("", "2")) == from_digits("0", "30")
expect fraction(2, -4) == fraction(-1, 2)
expect of(1).divided_by(of(0)) is none
expect fraction(7, 2).split() == (of(3), fraction(1, 2))
expect fraction(-1, 8).digits() == some(Digits { whole: "0", decimals: "125" })
expect of(1200).digits() == some(Digits { whole: "1200", decimals: "" })
expect fraction(1, 3).digits() is none

test "arithmetic matches that of small integers" (a: i8, b: u8, c: i8, d: u8) {
  (top, bottom, other_top, other_bottom) = (Int(a), Int(b) + 1, Int(c), Int(d) + 1)
  (x, y) = (fraction(top, bottom), fraction(other_top, other_bottom))
  expect x.plus(y) == fraction(top * other_bottom + other_top * bottom, bottom * other_bottom)
  expect x.times(y) == fraction(top * other_top, bottom * other_bottom)
  expect (x == y) == (top * other_bottom == other_top * bottom)
}

test "a decimal's digits read back" (whole: u64, decimals: u64, zeros: u8) {
  number = from_digits("{whole}", "0".repeat(zeros) + "{decimals}")
  digits = try number.digits()
  expect from_digits(digits.whole, digits.decimals) == number
}
