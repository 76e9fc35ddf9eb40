// Exact fractions of any size, so that no amount is ever rounded.
import big { Integer }
import system

// A fraction in its lowest terms, so `==` compares values.
pub type Ratio { pub readonly top: Integer, pub readonly bottom: Integer }
  where not bottom.negative and not bottom.is_zero()

Ratio is Equal

// Says whether this is the number top / bottom.
pub spec fn Ratio.equals(self, top: Int, bottom: Int) -> Bool {
  @top.value() * bottom == top * @bottom.value()
}

// The library's gcd isn't proved, so this checks it.
fn quotient(n: Integer, factor: Integer) -> Integer {
  claim result.value() * factor.value() == n.value() and factor.value() != 0

  division = n.div_rem_truncated(factor) else panic("a common factor isn't zero")
  if not division.remainder.is_zero() { panic("a common factor leaves no remainder") }
  division.quotient
}

// Returns none if `bottom` is zero.
fn reduced(top: Integer, bottom: Integer) -> Ratio? {
  claim (result is none) == (bottom.value() == 0)
  claim if result is some(number) { number.equals(top.value(), bottom.value()) }

  if bottom.is_zero() { return none }
  if bottom.to_int() == some(1) { return from_integer(top) }
  common = Integer.from_sign_and_magnitude(bottom.negative, top.magnitude.gcd(bottom.magnitude))
  Ratio { top: quotient(top, common), bottom: quotient(bottom, common) }
}

fn from_integer(take top: Integer) -> Ratio { Ratio { top, bottom: Integer.from_int(1) } }

pub fn of(n: Int) -> Ratio {
  claim result.top.value() == n and result.bottom.value() == 1

  from_integer(Integer.from_int(n))
}

pub fn power_of_ten(zeros: Size) -> Ratio {
  claim result.top.value() == big.power(10, zeros) and result.bottom.value() == 1

  from_integer(Integer.from_int(10).pow(zeros))
}

// Reads the digits on either side of a decimal point. One side may be empty.
pub fn from_digits(whole: Str, decimals: Str = "") -> Ratio {
  claim result.equals(
    value_of_digits(whole.bytes + decimals.bytes, 10),
    big.power(10, decimals.size),
  )

  digits = big.Nat.parse_decimal("{whole}{decimals}", system.no_limit)
    else panic("the caller passes only digits")
  from_integer(digits.to_integer()).shifted_down(decimals.size)
}

pub fn Ratio.plus(self, other: Ratio) -> Ratio {
  claim result.equals(
    @top.value() * other.bottom.value() + other.top.value() * @bottom.value(),
    @bottom.value() * other.bottom.value(),
  )

  top = @top.mul(other.bottom).add(other.top.mul(@bottom))
  reduced(top, @bottom.mul(other.bottom)) else panic("no denominator is zero")
}

pub fn Ratio.times(self, other: Ratio) -> Ratio {
  claim result.equals(@top.value() * other.top.value(), @bottom.value() * other.bottom.value())

  reduced(@top.mul(other.top), @bottom.mul(other.bottom)) else panic("no denominator is zero")
}

// Returns none if `other` is zero.
pub fn Ratio.divided_by(self, other: Ratio) -> Ratio? {
  claim (result is none) == (other.top.value() == 0)
  claim if result is some(number) {
    number.equals(@top.value() * other.bottom.value(), @bottom.value() * other.top.value())
  }

  reduced(@top.mul(other.bottom), @bottom.mul(other.top))
}

pub fn Ratio.shifted_up(self, places: Size) -> Ratio {
  claim result.equals(@top.value() * big.power(10, places), @bottom.value())

  @times(power_of_ten(places))
}

pub fn Ratio.shifted_down(self, places: Size) -> Ratio {
  claim result.equals(@top.value(), @bottom.value() * big.power(10, places))

  @divided_by(power_of_ten(places)) else panic("a power of ten isn't zero")
}

pub fn Ratio.negated(self) -> Ratio { Ratio { top: @top.neg(), bottom: copy @bottom } }

pub fn Ratio.abs(self) -> Ratio { Ratio { top: @top.abs(), bottom: @bottom } }

pub fn Ratio.is_negative(self) -> Bool { @top.negative }

pub fn Ratio.is_zero(self) -> Bool { @top.is_zero() }

pub fn Ratio.is_whole(self) -> Bool { @bottom.to_int() == some(1) }

pub fn Ratio.is_below(self, other: Ratio) -> Bool {
  claim result == (@top.value() * other.bottom.value() < other.top.value() * @bottom.value())

  @top.mul(other.bottom).compare(other.top.mul(@bottom)) < 0
}

// Unlike `==`, this can be proved not to rely on the lowest terms.
pub fn Ratio.is_equal_to(self, other: Ratio) -> Bool {
  claim result == @equals(other.top.value(), other.bottom.value())

  @top.mul(other.bottom).compare(other.top.mul(@bottom)) == 0
}

// Returns the whole part, rounded toward zero, and the fraction that's left.
pub fn Ratio.split(self) -> (Ratio, Ratio) {
  division = @top.div_rem_truncated(@bottom) else panic("no denominator is zero")
  whole = from_integer(division.quotient)
  (whole, @plus(whole.negated()))
}

// The digits on either side of a decimal point. `decimals` has no zero at its end.
pub data Digits { whole: Text, decimals: Text }

// Leaves out the sign. Returns none if the decimals never end, as for a third.
pub fn Ratio.digits(self) -> Digits? {
  // A denominator has fewer factors of two, or of five, than it has bits.
  places = @bottom.magnitude.bit_length()
  scaled = @abs().shifted_up(places)
  if not scaled.is_whole() { return none }

  text = scaled.top.decimal().pad_start(places + 1, '0')
  point = text.size - places
  Digits { whole: text[..point], decimals: text[point..].trim_end_chars("0") }
}
