// Decides what the commas, points and spaces in a run of digits mean.
import ./ratio { Ratio }

const separators = ascii_set(",.' ")

// An ambiguous run of digits comes with each number that its writer may have meant.
pub type Reading = clear(Ratio) | ambiguous(List<Ratio>)

// Returns the number, or the first guess at it.
pub fn Reading.likeliest(self) -> Ratio {
  match self {
    :clear(number) => number
    :ambiguous(numbers) => numbers[0]
  }
}

fn is_digits(text: Str) -> Bool { text.bytes.all(b => b.is_digit()) }

// Says whether these are the groups of a large number. `middle` is 3 in 1,234,567 and 2 in
// 12,34,567.
fn are_groups(groups: [Str], middle: Size) -> Bool {
  [first, .., last] = groups else return false
  1 <= first.size <= middle
    and not first.starts_with("0")
    and last.size == 3
    and groups[1..groups.size - 1].all(group => group.size == middle)
    and groups.all(is_digits)
}

// Says whether the digits follow English usage, and can't be taken for anything else.
fn is_clear(key: Str) -> Bool {
  // Much of the world reads 1.500 as fifteen hundred.
  if are_groups(key.split('.').list(), 3) { return false }
  (whole, decimals) = key.cut('.')
  is_digits(decimals else "")
    and (is_digits(whole)
      or [",", " ", "'"].any(separator => are_groups(whole.split_text(separator), 3))
      or are_groups(whole.split(',').list(), 2))
}

// The last separator either groups digits, as the others do, or is a decimal mark.
fn guesses(key: Str) -> List<Ratio> {
  groups = key.split_in(separators)
  last = groups[groups.size - 1]
  mark = key[key.size - last.size - 1]
  is_only_mark = key.bytes.all(b => b.is_digit() or b == mark)
  is_regular = is_only_mark and groups.size > 2 and (are_groups(groups, 3) or are_groups(groups, 2))

  var found = List<Ratio>()
  if mark is ' ' | '\'' or (is_only_mark and groups[0] is not "" | "0") {
    found.push(ratio.from_digits(groups.join("")))
  }

  if mark is ',' | '.' and not is_regular {
    found.push_unique(ratio.from_digits(groups[..groups.size - 1].join(""), last))
  }

  found
}

// `key` is that of a token of digits.
pub fn read(key: Str) -> Reading {
  if not is_clear(key) { return :ambiguous(guesses(key)) }
  (whole, decimals) = key.cut('.')
  :clear(ratio.from_digits(whole.split_in(separators).join(""), decimals else ""))
}

// Says whether the digits look like a clause, a date or a list, as 4.2.1 and 1,2,3 do.
pub fn is_reference(key: Str) -> Bool {
  groups = key.split_in(separators)
  if groups.size < 3 { return false }
  if key.has(',') {
    return not key.has('.') and groups.all(group => group.size <= 2)
  }

  not are_groups(groups, 3) and not are_groups(groups, 2) and groups[1].size != 3
}
