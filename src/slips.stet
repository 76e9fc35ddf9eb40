// Typing slips in number words: which words are slips, and what was meant. One in a small word, as
// in "one hundred fiften", is marked on its token. One in a scale, as in "one milion two hundred",
// is read past. Either makes its amount unreadable.
import ./amount { Amount, Unit, read_unit, read_unit_after }
import ./figures
import ./ratio
import ./read_words { is_denominator, read_added_fraction, read_number }
import ./tokens { Token, key_at, longest_end, skip, skip_and }
import ./vocabulary {
  Scale, cardinal_of, is_everyday_word, is_number_word, is_slip_in_scale, misspelt_scale,
  misspelt_small_words, scale_of, value_of,
}
import ./words { Words }

fn is_before_scale_or_unit(tokens: [Token], at: Size) -> Bool {
  next = key_at(tokens, at + 1)
  if scale_of(cardinal_of(next) else next) is not none or is_slip_in_scale(next) { return true }

  // The currency belongs to the digits in "Wen USD 500", but not in "fvie dollars 50 cents".
  if figures.read(tokens, at + 1) is some(figure) {
    return figure.unit is :money(_)
      and read_unit(tokens, figure.end) is some((unit, _))
      and unit.is_coin()
  }

  read_unit_after(tokens, at + 1) is not none
}

// "One" to "ten" are so short that a word near one of them is a slip only where a number has to be.
pub fn is_slip(tokens: [Token], at: Size) -> Bool {
  tokens[at].kind is :word
    and misspelt_small_words(tokens[at].key)
      .any(word => value_of(word) is not some(1..=10) or is_before_scale_or_unit(tokens, at))
}

pub fn has_slip(tokens: [Token], start: Size, end: Size) -> Bool {
  for at in start..end {
    if is_slip(tokens, at) { return true }
  }

  false
}

// Returns the tokens with each word that's near a small number word replaced by it.
pub fn as_meant(take tokens: List<Token>) -> List<Token> {
  for at in 0..tokens.size {
    words = misspelt_small_words(tokens[at].key)

    // "Sixy" is "six" in "twenty sixy" and "sixy hundred", and "sixty" in "sixy five".
    is_last_digit =
      value_of(key_at(tokens, at - 1)) is some(20..=90) or is_before_scale_or_unit(tokens, at)
    meant = (if is_last_digit { words.first() } else { words.last() }) else continue
    tokens[at] = Token { ..tokens[at], key: meant, is_misspelt: true }
  }

  tokens
}

pub fn meant_scale(tokens: [Token], at: Size) -> Scale? {
  scale_of(key_at(tokens, at)) else misspelt_scale(key_at(tokens, at))
}

// Returns where the number goes on to, after the scales that start with the slip at `slip_at` and
// end at `at`. `unit` is the one that came before the number.
fn rest_end(tokens: [Token], slip_at: Size, at: Size, unit: Unit) -> Size? {
  zeros = (try meant_scale(tokens, at - 1)).zeros
  after_comma = skip(tokens, at, ",")
  start = skip_and(tokens, after_comma)
  rest = read_number(tokens, start) else try read_added_fraction(tokens, after_comma)
  scales = List
    .filled_by(rest.end + 1 - start, i => meant_scale(tokens, start + i))
    .filter_map(scale => scale)

  // "Between one milion and two million" has two amounts.
  if start > at and scales.first_where(scale => scale.zeros >= zeros)?.zeros == some(zeros) {
    return none
  }

  if at > slip_at + 1 or not is_everyday_word(key_at(tokens, slip_at)) { return rest.end }

  // So has "four cores and eight threads", but not "one core twenty lakh".
  own_unit = read_unit_after(tokens, rest.end)?.0 else unit
  is_one_amount = is_rupees(own_unit) or scales.any(scale => scale.is_indian or start == at)
  if is_one_amount { rest.end } else { none }
}

fn is_rupees(unit: Unit) -> Bool { unit.is_like(:coins(:paisa)) }

const articles: List<Text> = ["a", "of a"]

// Returns all of the words that start with `first`, if it stops at a slip that has more of the
// amount after it.
fn read_on(tokens: [Token], first: Words) -> Words? {
  // "Half a milion"
  var end = longest_end(tokens, first.end, articles) else first.end
  if end > first.end and not first.amount.number.abs().is_below(ratio.of(1)) { return none }
  scale = try misspelt_scale(key_at(tokens, end))
  last = key_at(tokens, end - 1)
  if last != "a" and not is_number_word(last) and not is_denominator(tokens, end - 1) {
    return none
  }

  // After another slip, even a last scale is taken in, so that no correction leaves it behind.
  var unit = first.amount.unit
  var goes_on = first.is_unreadable and is_slip_in_scale(key_at(tokens, end))
  while misspelt_scale(key_at(tokens, end)) is not none {
    slip_at = end
    while meant_scale(tokens, end) is not none {
      if is_number_word(key_at(tokens, end)) { goes_on = true }
      end += 1
    }

    end = rest_end(tokens, slip_at, end, unit) else {
      // The last word of "two hundered ten labs" is a noun, and that of "one crroe ten lacks"
      // isn't.
      is_indian = scale.is_indian or is_rupees(read_unit_after(tokens, end)?.0 else unit)
      if is_everyday_word(key_at(tokens, end - 1)) and not is_indian { end -= 1 }
      break
    }

    goes_on = true
  }

  if read_unit_after(tokens, end) is some((named, name_end)) {
    if unit is :plain { unit = named }
    end = name_end
  }

  amount = Amount { number: ratio.power_of_ten(scale.zeros), unit }
  all = words.with_coins(tokens, Words { amount, name: none, end, is_unreadable: true })
  if goes_on or all.end > end { all } else { none }
}

// Reads the longest amount in words that starts at `at`. It goes on past a misspelt scale, so that
// the words after one aren't taken for an amount of their own.
pub fn read_past_slips(tokens: [Token], at: Size) -> Words? {
  if words.read(tokens, at) is some(plain) {
    is_marked = tokens[at..plain.end].any(token => token.is_misspelt)
    found = Words { ..plain, is_unreadable: plain.is_unreadable or is_marked }
    return read_on(tokens, found) else found
  }

  // "A hundered and fifty"
  if key_at(tokens, at) != "a" { return none }
  if not is_slip_in_scale(key_at(tokens, at + 1)) { return none }
  one = Amount { number: ratio.of(1), unit: :plain }
  read_on(tokens, Words { amount: one, name: none, end: at + 1 })
}
