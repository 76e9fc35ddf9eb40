// Decides what the commas, points and spaces in a run of digits mean.
import big
import ./ratio { Ratio }

const separators = ascii_set(",.' ")

// An ambiguous run of digits comes with each number that its writer may have meant.
pub type Reading = clear(Ratio) | ambiguous(List<Ratio>)

// Returns the number, or the first guess at it.
pub fn Reading.likeliest(self) -> Ratio {
  match self {
    :clear(number) => number
    :ambiguous(numbers) => numbers[0]
  }
}

spec fn is_digit(byte: u8) -> Bool { '0' <= byte <= '9' }

// Counted from the right, there are three digits and then runs of `middle`, with no zero in front.
spec fn is_grouped(digits: [u8], middle: Int) -> Bool {
  middle >= 0 and digits.size >= 5 and '1' <= digits[0] <= '9' and every at in 0..digits.size {
    is_digit(digits[at]) == (digits.size - at < 4 or (digits.size - at - 4) % (middle + 1) != 0)
  }
}

spec fn is_marked_by(digits: [u8], mark: u8) -> Bool {
  every byte in digits { is_digit(byte) or byte == mark }
}

// The digits that are clear: any decimals follow a point, and the whole part is ungrouped, in
// threes or in the Indian way. The exception is a point that could itself group thousands.
pub spec fn is_english(key: [u8]) -> Bool {
  point = key.find('.') else key.size
  whole = key[..point]
  could_be_thousands = 1 <= point <= 3 and key[0] != '0' and key.size == point + 4
  (every at in point + 1..key.size { is_digit(key[at]) })
    and if every byte in whole { is_digit(byte) } {
      not could_be_thousands
    } else {
      (is_grouped(whole, 3)
          and (is_marked_by(whole, ',') or is_marked_by(whole, ' ') or is_marked_by(whole, '\'')))
        or (is_grouped(whole, 2) and is_marked_by(whole, ','))
    }
}

// Three or more runs of digits, which are a list of small numbers or aren't grouped as an amount
// is.
pub spec fn looks_like_reference(key: [u8]) -> Bool {
  runs = key.split_where(byte => not is_digit(byte))
  runs.size >= 3
    and not key.has('\'')
    and if key.has(',') {
      not key.has('.') and every run in runs { run.size <= 1 or (run.size == 2 and run[0] != '0') }
    } else {
      not is_grouped(key, 3) and not is_grouped(key, 2) and runs[1].size != 3
    }
}

// What a reader in another country would take for another number is never clear.
pub proof fn foreign_digits_are_ambiguous(key: [u8], at: Size, later: Size) {
  require is_english(key) and at < key.size and not is_digit(key[at])

  // 1.234,56 and 1.234.567, and any other mix of separators but one kind and then a point
  claim if at < later < key.size and not is_digit(key[later]) {
    key[at] != '.' and (key[later] == key[at] or key[later] == '.')
  }

  // 12,5 and 1,2345 and 0,125, where the last comma could be a decimal one
  claim if key[at] == ',' and every after in at + 1..key.size { is_digit(key[after]) } {
    key.size == at + 4 and key[0] != '0'
  }

  // 1.500
  claim if key[at] == '.' and 1 <= at <= 3 and key.size == at + 4 { key[0] == '0' }
}

fn is_digits(text: Str) -> Bool { text.bytes.all(b => b.is_digit()) }

// Says whether the digits are in the groups of a large number, with any separators between them.
// `middle` is 3 in 1,234,567 and 2 in 12,34,567.
fn are_groups(digits: Str, middle: Size) -> Bool {
  claim result == is_grouped(digits, middle)

  if digits.size < 5 or digits[0] is not '1'..='9' { return false }
  for at, byte in digits.bytes {
    left = digits.size - at
    ends_group = left >= 4 and (left - 4) % (middle + 1) == 0
    if byte.is_digit() == ends_group { return false }
  }

  true
}

fn has_only_mark(digits: Str, mark: u8) -> Bool { digits.bytes.all(b => b.is_digit() or b == mark) }

// Says whether the digits follow English usage, and can't be taken for anything else.
fn is_clear(key: Str) -> Bool {
  claim result == is_english(key)

  (whole, after) = key.cut('.')
  decimals = after else ""
  if not is_digits(decimals) { return false }

  // Much of the world reads 1.500 as fifteen hundred.
  if is_digits(whole) {
    return decimals.size != 3 or whole.size > 3 or whole.get(0) is none | some('0')
  }

  if are_groups(whole, 3) {
    mark = whole[whole.size - 4]
    if mark is ',' | ' ' | '\'' and has_only_mark(whole, mark) { return true }
  }

  are_groups(whole, 2) and has_only_mark(whole, ',')
}

// The last separator either groups digits, as the others do, or is a decimal mark.
fn guesses(key: Str) -> List<Ratio> {
  groups = key.split_in(separators)
  last = groups[groups.size - 1]
  mark = key[key.size - last.size - 1]
  is_only_mark = has_only_mark(key, mark)
  is_regular = is_only_mark and groups.size > 2 and (are_groups(key, 3) or are_groups(key, 2))

  var found = List<Ratio>()
  if mark is ' ' | '\'' or (is_only_mark and groups[0] is not "" | "0") {
    found.push(ratio.from_digits(groups.join("")))
  }

  if mark is ',' | '.' and not is_regular {
    found.push_unique(ratio.from_digits(groups[..groups.size - 1].join(""), last))
  }

  found
}

fn digits_in(text: Str) -> Text {
  claim result.bytes == text.bytes.filter(is_digit)

  var digits = ""
  for byte in text.bytes {
    if byte is '0'..='9' { digits.push(byte) }
  }

  digits
}

// `key` is that of a token of digits.
pub fn read(key: Str) -> Reading {
  claim (result is :clear(_)) == is_english(key)

  // Clear digits are worth what they spell without their separators, with the point in its place.
  claim if result is :clear(number) {
    places = if key.bytes.find('.') is some(point) { key.size - point - 1 } else { 0 }
    number.equals(value_of_digits(key.bytes.filter(is_digit), 10), big.power(10, places))
  }

  if not is_clear(key) { return :ambiguous(guesses(key)) }
  (whole, decimals) = key.cut('.')
  prove if decimals is some(after) {
    key.bytes == whole.bytes + ['.'] + after.bytes
      and after.bytes.filter(is_digit) == after.bytes
      and key.bytes.filter(is_digit) == whole.bytes.filter(is_digit) + after.bytes
  }

  :clear(ratio.from_digits(digits_in(whole), decimals else ""))
}

// Says whether the digits look like a clause, a date or a list, as 4.2.1 and 1,2,3 do.
pub fn is_reference(key: Str) -> Bool {
  claim result == looks_like_reference(key)

  groups = key.bytes.split_where(b => not b.is_digit())
  if groups.size < 3 or key.has('\'') { return false }
  if key.has(',') {
    return not key.has('.')
      and groups.all(group => group.size <= 1 or (group.size == 2 and group[0] != '0'))
  }

  not are_groups(key, 3) and not are_groups(key, 2) and groups[1].size != 3
}
