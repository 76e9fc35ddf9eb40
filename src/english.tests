// A strict second reader of amounts, for tests. It imports nothing from the program, and has its
// own words and arithmetic, so it sees a slip that the program's reader and writer share.
import big { Integer }
import system

// Not in its lowest terms.
pub data Fraction { top: Integer, bottom: Integer }

pub fn fraction(top: Int, bottom: Int = 1) -> Fraction {
  Fraction { top: Integer.from_int(top), bottom: Integer.from_int(bottom) }
}

fn plus(a: Fraction, b: Fraction) -> Fraction {
  Fraction { top: a.top.mul(b.bottom).add(b.top.mul(a.bottom)), bottom: a.bottom.mul(b.bottom) }
}

fn times(a: Fraction, b: Fraction) -> Fraction {
  Fraction { top: a.top.mul(b.top), bottom: a.bottom.mul(b.bottom) }
}

fn over(a: Fraction, b: Fraction) -> Fraction {
  times(a, Fraction { top: b.bottom, bottom: b.top })
}

pub fn compare(a: Fraction, b: Fraction) -> Int { a.top.mul(b.bottom).compare(b.top.mul(a.bottom)) }

fn of_digits(digits: Str) -> Fraction? {
  top = try big.Nat.parse_decimal(digits, system.no_limit)
  Fraction { top: top.to_integer(), bottom: Integer.from_int(1) }
}

fn one_and_zeros(zeros: Size) -> Fraction {
  of_digits("1" + "0".repeat(zeros)) else panic("these are digits")
}

fn position(list: Str, word: Str) -> Int? { list.words().list().find_where(known => known == word) }

const ones = "zero one two three four five six seven eight nine ten eleven twelve thirteen"
  + " fourteen fifteen sixteen seventeen eighteen nineteen"

const tens = "twenty thirty forty fifty sixty seventy eighty ninety"

const nths = "first second third fourth fifth sixth seventh eighth ninth tenth eleventh twelfth"
  + " thirteenth fourteenth fifteenth sixteenth seventeenth eighteenth nineteenth"

const tenths = "twentieth thirtieth fortieth fiftieth sixtieth seventieth eightieth ninetieth"

const thousands = "thousand million billion trillion quadrillion quintillion sextillion septillion"
  + " octillion nonillion decillion"

fn below_hundred(word: Str) -> Int? {
  (first, some(second)) =
    word.cut('-') else return position(ones, word) else (20 + 10 * try position(tens, word))
  last = try position(ones, second)
  if 1 <= last <= 9 { 20 + 10 * (try position(tens, first)) + last } else { none }
}

fn denominator(word: Str) -> Int? {
  if word == "half" { return 2 }
  if word == "quarter" { return 4 }
  if position(tenths, word) is some(at) { return 20 + 10 * at }
  (first, second) = word.cut('-')
  nth = 1 + try position(nths, second else first)
  if second is none {
    return if nth >= 3 { nth } else { none }
  }

  if nth <= 9 { 20 + 10 * (try position(tens, first)) + nth } else { none }
}

fn zeros_of(word: Str) -> Size {
  match word {
    "hundred" => 2
    "lakh" => 5
    "crore" => 7
    else => 3 * (1 + (position(thousands, word) else -1))
  }
}

// A whole number is so many of its largest scale, and then less than one of that scale.
fn whole(words: [Str]) -> Fraction? {
  if words is [word] { return fraction(try below_hundred(word)) }
  zeros = try words.map(zeros_of).max()
  if zeros == 0 { return none }
  at = try words.find_last_where(word => zeros_of(word) == zeros)
  high = times(try whole(words[..at]), one_and_zeros(zeros))
  if at + 1 == words.size { return high }
  low = try whole(words[if words[at + 1] == "and" { at + 2 } else { at + 1 }..])
  if compare(low, one_and_zeros(zeros)) < 0 { plus(high, low) } else { none }
}

fn whole_in(text: Str) -> Fraction? { whole(text.split(' ').list()) }

fn number(text: Str) -> Fraction? {
  if text.split_text(" divided by ") is [top, bottom] {
    return over(try whole_in(top), try whole_in(bottom))
  }

  if text.split_text(" point ") is [before, after] {
    var sum = try whole_in(before)
    for place, word in after.split(' ').list() {
      digit = try position(ones, word)
      if digit > 9 { return none }
      sum = plus(sum, over(fraction(digit), one_and_zeros(place + 1)))
    }

    return sum
  }

  words = text.split(' ').list()
  if words is [.., "and", last] and last.strip_suffix("/100") is some(cents) {
    return plus(try whole(words[..words.size - 2]), over(try of_digits(cents), fraction(100)))
  }

  [.., count, name] = words else return whole(words)
  bottom = denominator(if count == "one" { name } else { name.strip_suffix("s") else "" })
    else return whole(words)
  part = fraction(try below_hundred(count), bottom)
  if words.size == 2 { return part }
  if words[words.size - 3] == "and" { plus(try whole(words[..words.size - 3]), part) } else { none }
}

// An amount in whole units. `unit` is "", "percent" or a currency, or a coin that stands by itself.
pub data Meaning { value: Fraction, unit: Text }

table Money | many: Str | sign: Str | coin: Str | coins: Str {
  dollar    | "dollars" | "$"       | "cent"    | "cents"
  euro      | "euros"   | "€"       | "cent"    | "cents"
  pound     | "pounds"  | "£"       | "penny"   | "pence"
  rupee     | "rupees"  | "₹"       | "paisa"   | "paise"
  taka      | "taka"    | "৳"       | "paisa"   | "paise"
  yen       | "yen"     | "¥"       | "-"       | "-"
  yuan      | "yuan"    | "cny "    | "-"       | "-"
  franc     | "francs"  | "chf "    | "-"       | "-"
}

// Reads "one dollar", "half of a dollar" or "two dollars".
fn count_of(text: Str, one: Str, many: Str) -> Fraction? {
  if text == "one {one}" { return fraction(1) }
  number(text.strip_suffix(" of a {one}") else try text.strip_suffix(" {many}"))
}

fn hundredths(count: Fraction, unit: Str) -> Meaning {
  Meaning { value: over(count, fraction(100)), unit }
}

fn basis_points(count: Fraction) -> Meaning { hundredths(over(count, fraction(100)), "percent") }

fn sum_of(text: Str, money: Money) -> Fraction? {
  count_of(text, money.name, money.many) else number(try text.strip_prefix("{money.many} "))
}

fn unsigned_words(text: Str) -> Meaning? {
  if text.strip_suffix(" percent") is some(count) {
    return hundredths(try number(count), "percent")
  }

  if count_of(text, "basis point", "basis points") is some(count) { return basis_points(count) }
  parts = text.split_text(" and ")
  for money in Money.all {
    if sum_of(text, money) is some(value) { return Meaning { value, unit: money.name } }
    if sum_of(parts[..parts.size - 1].join(" and "), money) is some(sum)
        and count_of(parts[parts.size - 1], money.coin, money.coins) is some(count) {
      return Meaning { value: plus(sum, over(count, fraction(100))), unit: money.name }
    }

    if count_of(text, money.coin, money.coins) is some(count) {
      return hundredths(count, money.coin)
    }
  }

  Meaning { value: try number(text), unit: "" }
}

// Refuses 1.500, which has two meanings, and any grouping but 1,234,567 and 12,34,567.
fn decimal(text: Str) -> Fraction? {
  (before, after) = text.cut('.')
  sizes = before.split(',').map(group => group.size)
  if sizes is [first, .., last] {
    middle = if sizes[1] == 2 { 2 } else { 3 }
    is_regular = sizes[1..sizes.size - 1].all(size => size == middle)
    if not (1 <= first <= middle and is_regular and last == 3) { return none }
  }

  decimals = after else ""
  if before.size <= 3 and before != "0" and decimals.size == 3 { return none }
  over(try of_digits(before.replace(",", "") + decimals), one_and_zeros(decimals.size))
}

fn digits(text: Str) -> Fraction? {
  (before, last) = text.cut_last(' ')
  if last is some(word) and zeros_of(word) > 0 {
    return times(try digits(before), one_and_zeros(zeros_of(word)))
  }

  if last is some(part) {
    return if part.has('/') { plus(try decimal(before), try digits(part)) } else { none }
  }

  (top, some(bottom)) = text.cut('/') else return decimal(text)
  over(try of_digits(top), try of_digits(bottom))
}

fn unsigned_figures(text: Str) -> Meaning? {
  if text.strip_suffix("%") is some(count) { return hundredths(try digits(count), "percent") }
  if text.strip_suffix(" bps") is some(count) { return basis_points(try digits(count)) }
  for money in Money.all {
    if text.strip_prefix(money.sign) is some(sum) {
      return Meaning { value: try digits(sum), unit: money.name }
    }

    if text == "1 {money.coin}" { return hundredths(fraction(1), money.coin) }
    if text.strip_suffix(" {money.coins}") is some(count) and count != "1" {
      return hundredths(try digits(count), money.coin)
    }
  }

  Meaning { value: try digits(text), unit: "" }
}

fn negated(meaning: Meaning) -> Meaning {
  Meaning { ..meaning, value: times(meaning.value, fraction(-1)) }
}

// Returns none unless all of the text is one amount in good English.
pub fn read_words(text: Str) -> Meaning? {
  lower = text.lower_ascii()
  if lower.strip_prefix("minus ") is some(rest) {
    negated(try unsigned_words(rest))
  } else {
    unsigned_words(lower)
  }
}

pub fn read_figures(text: Str) -> Meaning? {
  lower = text.lower_ascii()
  if lower.strip_prefix("-") is some(rest) {
    negated(try unsigned_figures(rest))
  } else {
    unsigned_figures(lower)
  }
}

fn ordinal_in_words(text: Str) -> Fraction? {
  last = try text.split_in(ascii_set(" -")).last()
  cardinal = if position(nths, last) is some(at) {
    try ones.words().get(at + 1)
  } else if position(tenths, last) is some(at) {
    try tens.words().get(at)
  } else {
    stem = try last.strip_suffix("th")
    if stem != "zero" and zeros_of(stem) == 0 { return none }
    stem
  }

  whole_in(text.trim_suffix(last) + cardinal)
}

fn ordinal_in_digits(text: Str) -> Fraction? {
  count = text[..text.size - 2]
  last_two = try count.last_bytes(2).to_int()
  ending = if last_two / 10 == 1 {
    "th"
  } else {
    "th st nd rd".words().get(last_two % 10) else "th"
  }

  if text.ends_with(ending) { decimal(count) } else { none }
}

pub fn read_ordinal(text: Str) -> Meaning? {
  lower = text.lower_ascii()
  Meaning { value: ordinal_in_words(lower) else try ordinal_in_digits(lower), unit: "ordinal" }
}

// Says whether the two are one amount, as fifty cents and half a dollar are.
pub fn are_same(a: Meaning, b: Meaning) -> Bool {
  is_coin =
    Money.all.any(money => [money.name, money.coin].all(name => name == a.unit or name == b.unit))
  compare(a.value, b.value) == 0 and (a.unit == b.unit or is_coin)
}

fn means(found: Meaning?, top: Int, bottom: Int, unit: Str) -> Bool {
  found is some(meaning) and are_same(meaning, Meaning { value: fraction(top, bottom), unit })
}

test "the second reader knows what amounts mean" {
  expect means(read_words("Rupees One Crore Two Lakh and Five Paise"), 1_02_00_000_05, 100, "rupee")
  expect means(
    read_words("minus two billion and one and two twenty-firsts"),
    -42_000_000_023,
    21,
    "",
  )
  expect means(read_words("fifty cents"), 1, 2, "euro")
  expect means(read_figures("-$2.95 million"), -2_950_000, 1, "dollar")
  expect means(read_figures("33 1/3%"), 1, 3, "percent")
}

test "the second reader refuses bad English" {
  expect read_words(each("fourty", "one hundred twenty ten", "two third", "two dollars cents"))
    is none
  expect read_figures(each("1.500", "12,5", "1,23,456,789", "5 6")) is none
}
