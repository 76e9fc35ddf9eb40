// Amounts in digits, such as "$1,250.50", "2.5 million" and "33 1/3%".
import big
import ./amount { Unit, read_unit_after, read_unit_before }
import ./ratio { Ratio }
import ./read_words { Parsed, read_plain_digits }
import ./separators { Reading }
import ./tokens { Token, has_gap, is_kind, key_at, phrase_end, skip, skip_and }
import ./vocabulary { Scale, scale_of }

// Where a figure's last digit stands: so many places after the point, in a scale of so many zeros.
pub data LastDigit { decimals: Size, zeros: Size }

// Returns half of what one counts for in that place, which is 0.05 for 47.0.
pub fn LastDigit.half_unit(self) -> Ratio {
  claim result.equals(big.power(10, @zeros), 2 * big.power(10, @decimals))

  ratio.power_of_ten(@zeros).divided_by(ratio.of(2).shifted_up(@decimals))
    else panic("twice a power of ten isn't zero")
}

// The positions split the figure's tokens into its parts, any of which but the digits may be empty.
pub data Figure {
  reading: Reading,
  unit: Unit,
  prefix: (Size, Size),  // the currency, if it comes first
  digits_at: Size,
  scale_at: Size,
  scale_end: Size,         // lesser parts may follow, as in "1 crore 25 lakh"
  zeros: Size,             // what the scale stands for
  suffix: (Size, Size),    // the unit, if it comes last but for any coins
  last_digit: LastDigit?,  // none for a fraction, an ordinal or a sum that ends in coins
  end: Size,
}

spec fn decimals_in(key: [u8]) -> Int {
  if key.find('.') is some(point) { key.size - point - 1 } else { 0 }
}

// A figure is ambiguous just when the digits that it was read from are. A fraction has no last
// digit, and any other figure with no lesser parts has that of those digits.
pub spec fn Figure.is_true_to(self, tokens: [Token]) -> Bool {
  @digits_at < tokens.size
    and tokens[@digits_at].kind is :digits
    and (@reading is :clear(_)) == separators.is_english(tokens[@digits_at].key)
    and if @last_digit is some(digit) {
      @scale_at <= @digits_at + 1
        and if @suffix.0 == @scale_end {
          digit.zeros == @zeros and digit.decimals == decimals_in(tokens[@digits_at].key)
        }
    }
}

pub fn Figure.is_fraction(self) -> Bool { @scale_at > @digits_at + 1 }

// Reads "1/3", but not a part of the date 1/3/2027.
fn read_fraction(tokens: [Token], at: Size) -> (Ratio, Size)? {
  if key_at(tokens, at + 1) != "/" { return none }
  if key_at(tokens, at + 3) == "/" and is_kind(tokens, at + 4, :digits) { return none }
  :clear(bottom) = try read_digits(tokens, at + 2) else return none
  number = try (try read_plain_digits(tokens, at)).divided_by(bottom)
  has_ending = key_at(tokens, at + 3) is "rd" | "rds" | "th" | "ths"
  (number, if has_ending { at + 4 } else { at + 3 })
}

fn read_digits(tokens: [Token], at: Size) -> Reading? {
  if is_kind(tokens, at, :digits) { separators.read(tokens[at].key) } else { none }
}

fn read_number(tokens: [Token], at: Size) -> (Reading, Size)? {
  claim (result is not none) == is_kind(tokens, at, :digits)
  claim if result is some((reading, _)) {
    (reading is :clear(_)) == separators.is_english(tokens[at].key)
  }

  reading = try read_digits(tokens, at)
  if read_fraction(tokens, at) is some((number, end)) { return (:clear(number), end) }
  if reading is :clear(whole)
      and whole.is_whole()
      and read_fraction(tokens, at + 1) is some((part, end))
      and part.is_below(ratio.of(1)) {
    return (:clear(whole.plus(part)), end)
  }

  (reading, at + 1)
}

// A short form is doubtful if it may as well be meters or a clause's letter. One that takes a point
// may have it in the middle of a sentence.
pub table ShortScale | scale: Scale | is_doubtful: Bool | takes_point: Bool {
  k                  | :thousand    | false             | false
  m                  | :million     | true              | false
  mm                 | :million     | true              | false
  mil                | :million     | true              | true
  mio                | :million     | true              | true
  mn                 | :million     | false             | true
  mln                | :million     | false             | true
  cr                 | :crore       | false             | true
  crs                | :crore       | false             | true
  b                  | :billion     | true              | false
  bil                | :billion     | true              | true
  bn                 | :billion     | false             | true
  bln                | :billion     | false             | true
  tn                 | :trillion    | false             | false
}

pub fn doubtful_scale(word: Str) -> Scale? {
  short = try ShortScale.from_name(word)
  if short.is_doubtful { short.scale } else { none }
}

// Says whether the token at `at` is a capital that touches digits, as in "500M".
fn is_touching_capital(tokens: [Token], at: Size) -> Bool {
  token = tokens.get(at) else return false
  token.has_capital
    and token.key.size == 1
    and token.gap is :touching
    and is_kind(tokens, at - 1, :digits)
}

fn read_scale(tokens: [Token], at: Size, is_money: Bool, unit: Unit) -> Scale? {
  word = key_at(tokens, at)
  if word == "l" and unit is :money(:rupee) { return :lakh }
  short = ShortScale.from_name(word) else return scale_of(word)
  if not short.is_doubtful or is_money or is_touching_capital(tokens, at) {
    short.scale
  } else {
    none
  }
}

// Says whether a minus sign is at `at`, and not a dash or the middle of a range.
fn is_minus(tokens: [Token], at: Size) -> Bool {
  key_at(tokens, at) == "-"
    and has_gap(tokens, at + 1, :touching)
    and (has_gap(tokens, at, :space)
      or key_at(tokens, at - 1) is "(" | "[" | "\{" | "~" | "≈" | ":" | ";" | "=" | "|" | "—")
}

// Reads the "25 lakh" that may follow "1 crore", whose scale has `zeros`.
fn read_lesser_parts(tokens: [Token], at: Size, zeros: Size) -> List<Parsed> {
  claim every part in result { part.end > at }

  var parts = List<Parsed>(), limit = zeros
  while limit > 0 {
    start = skip_and(tokens, skip(tokens, parts.last()?.end else at, ","))
    scale = scale_of(key_at(tokens, start + 1)) else break
    some(:clear(count)) = read_digits(tokens, start) else break
    number = count.shifted_up(scale.zeros)
    if scale.zeros >= limit or not number.is_below(ratio.power_of_ten(limit)) { break }
    parts.push(Parsed { number, end: start + 2 })
    limit = scale.zeros
  }

  parts
}

// Reads the "and 50 cents" that may follow a sum in `unit`, and returns it in whole units.
fn read_coins(tokens: [Token], at: Size, unit: Unit) -> Parsed? {
  start = skip_and(tokens, at)
  if unit is not :money(_) or not is_kind(tokens, start, :digits) { return none }
  (coin, end) = try read_unit_after(tokens, start + 1)
  if not coin.is_coin() or not coin.is_like(unit) { return none }
  Parsed { number: (try read_plain_digits(tokens, start)).shifted_down(2), end }
}

// Says whether the digits at `at` are the end of something else, such as "A4" or "10:30".
fn is_tail(tokens: [Token], at: Size) -> Bool {
  has_gap(tokens, at, :touching)
    and (is_kind(tokens, at - 1, :word)
      or (key_at(tokens, at - 1) is ":" | "/" and is_kind(tokens, at - 2, :digits)))
}

fn total(count: Ratio, zeros: Size, parts: [Parsed], is_negative: Bool) -> Ratio {
  var number = if zeros == 0 { copy count } else { count.shifted_up(zeros) }
  for part in parts { number = number.plus(part.number) }
  if is_negative { number.negated() } else { number }
}

// Finds the last of the digits at `at`, whose scale has `zeros`.
fn last_digit_of(tokens: [Token], at: Size, zeros: Size) -> LastDigit {
  claim result.zeros == zeros and result.decimals == decimals_in(key_at(tokens, at))

  LastDigit { decimals: key_at(tokens, at).cut('.').1?.size else 0, zeros }
}

// Returns the "st" of 21st, or the "th" of 111th.
pub fn ordinal_ending(digits: Str) -> Str {
  match digits.bytes {
    [.., '1', '1'..='3'] => "th"
    [.., '1'] => "st"
    [.., '2'] => "nd"
    [.., '3'] => "rd"
    else => "th"
  }
}

// Reads "21st". A wrong ending counts too, but only if it touches its digits.
pub fn read_ordinal(tokens: [Token], at: Size) -> Figure? {
  claim if result is some(figure) { figure.is_true_to(tokens) }

  ending = key_at(tokens, at + 1)
  if ending is not "st" | "nd" | "rd" | "th" or is_tail(tokens, at) { return none }
  if not has_gap(tokens, at + 1, :touching) and ending != ordinal_ending(key_at(tokens, at)) {
    return none
  }

  var reading = try read_digits(tokens, at)
  if not reading.likeliest().is_whole() { return none }
  if edit reading is :ambiguous(numbers) { numbers.retain(number => number.is_whole()) }
  Figure {
    reading,
    unit: :ordinal,
    prefix: (at, at),
    digits_at: at,
    scale_at: at + 1,
    scale_end: at + 1,
    zeros: 0,
    suffix: (at + 1, at + 2),
    last_digit: none,
    end: at + 2,
  }
}

// Reads the longest amount in digits that starts at `at`.
pub fn read(tokens: [Token], at: Size) -> Figure? {
  claim if result is some(figure) { figure.is_true_to(tokens) }

  if read_ordinal(tokens, at) is some(ordinal) { return ordinal }
  var is_negative = is_minus(tokens, at), unit = Unit.plain
  start = if is_negative { at + 1 } else { at }
  var prefix_end = start, digits_at = start
  if read_unit_before(tokens, start) is some((currency, end)) {
    has_sign =
      not is_negative and key_at(tokens, end) == "-" and has_gap(tokens, end + 1, :touching)
    if has_sign { is_negative = true }
    unit = :money(currency)
    prefix_end = end
    digits_at = if has_sign { end + 1 } else { end }
  } else if is_tail(tokens, start) {
    return none
  }

  (unscaled, scale_at) = try read_number(tokens, digits_at)
  is_money = unit is :money(_) or read_unit_after(tokens, scale_at + 1) is some((:money(_), _))
  var scale_end = scale_at, zeros = 0
  while read_scale(tokens, scale_end, is_money, unit) is some(scale) and scale.zeros > zeros {
    zeros += scale.zeros
    scale_end += 1
  }

  var parts = read_lesser_parts(tokens, scale_end, zeros)
  suffix_at = parts.last()?.end else scale_end
  var end = suffix_at
  var last_digit: LastDigit? = if scale_at > digits_at + 1 {
    none
  } else if parts.is_empty() {
    last_digit_of(tokens, digits_at, zeros)
  } else {
    scale = scale_of(key_at(tokens, suffix_at - 1)) else panic("a lesser part ends in its scale")
    last_digit_of(tokens, suffix_at - 2, scale.zeros)
  }

  // "1/2 of 1%"
  is_part = unscaled is :clear(number) and number.is_below(ratio.of(1))
  name_at = if is_part
      and phrase_end(tokens, end, "of 1") is some(after)
      and read_unit_after(tokens, after) is some((:percent | :basis_points, _)) {
    after
  } else {
    end
  }

  if read_unit_after(tokens, name_at) is some((named, name_end))
      and (unit is :plain or unit == named) {
    unit = named
    end = name_end
  }

  suffix = (suffix_at, end)
  if read_coins(tokens, end, unit) is some(coins) {
    end = coins.end
    parts.push(coins)
    last_digit = none
  }

  reading: Reading = match unscaled {
    :clear(number) => :clear(total(number, zeros, parts, is_negative))
    :ambiguous(numbers) =>
      :ambiguous(numbers.map(number => total(number, zeros, parts, is_negative)))
  }

  Figure {
    reading,
    unit,
    prefix: (start, prefix_end),
    digits_at,
    scale_at,
    scale_end,
    zeros,
    suffix,
    last_digit,
    end,
  }
}
