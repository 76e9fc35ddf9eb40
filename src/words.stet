// Amounts in words: a number with its sign, its unit and its cents.
import ./amount { Amount, Currency, Unit, read_code, read_unit, read_unit_after, read_unit_before }
import ./asides { skip_aside }
import ./further_words
import ./nouns { is_function_word }
import ./ratio
import ./read_words {
  Parsed, find_last_and, is_scale, read_added_fraction, read_number, read_plain_digits,
}
import ./slips { read_past_slips }
import ./tokens {
  Token, is_and, is_inside_word, is_kind, key_at, longest_end, phrase_end, skip, skip_and,
}
import ./vocabulary { is_number_word }

// `name` is the range of tokens that names the unit.
//
// Words are unreadable if they have a slip, hold two numbers as "twofifty" does, or end in another
// currency's coins. They have no value, so their number is only a stand-in, which lets them pair as
// they would if they were right.
pub data Words {
  amount: Amount,
  name: (Size, Size)?,
  end: Size,
  has_code: Bool = false,  // the last token names the currency again, as in "five dollars USD"
  lacks_currency: Bool = false,  // it has whole units, but only its coins are named
  is_unreadable: Bool = false,
}

const articles: List<Text> = ["a", "of a", "of one"]

// Enough for "(not more than -5 1/3 pounds)".
const max_tokens_to_currency = 10

fn read_coin(tokens: [Token], at: Size) -> (Unit, Size)? {
  (unit, end) = try read_unit(tokens, at)
  if unit.is_coin() { (unit, end) } else { none }
}

// The name of a nation that isn't known, such as "South African", shows by its capitals.
fn read_coin_after_nation(tokens: [Token], at: Size) -> (Unit, Size)? {
  for name_at in at..=at + 2 {
    if read_unit(tokens, name_at) is not none { return read_coin(tokens, name_at) }
    word = try tokens.get(name_at)
    if not word.has_capital or is_function_word(word.key) or is_number_word(word.key) { break }
  }

  none
}

// Reads the "and 50/100" that may follow a sum of money, with the unit that may come again after
// it.
fn read_part(tokens: [Token], at: Size, currency: Currency) -> Parsed? {
  part = try read_added_fraction(tokens, at)
  name_at = longest_end(tokens, part.end, articles) else part.end
  (unit, end) = read_unit_after(tokens, name_at) else return part

  // A code such as "USD" says which dollars they are, so it's read apart from the number.
  is_code = unit is :money(_) and not key_at(tokens, end - 1).starts_with(currency.name)
  if is_code or not unit.is_like(:money(currency)) { return part }

  // On a check, "and 50/100 cents" is fifty cents. But "and 1/2 cent" is half of one.
  is_on_check = key_at(tokens, at + 3) == "100" and name_at == part.end
  number = if is_on_check { part.number } else { Amount { number: part.number, unit }.value() }
  Parsed { number, end }
}

// Says whether a bracket opens at `at` and has a sum of money in it, as "(about £5.50)" has.
fn opens_sum(tokens: [Token], at: Size) -> Bool {
  if key_at(tokens, at) is not "(" | "[" { return false }
  if read_unit(tokens, at + 1) is not none { return true }
  for inner_at in at + 2..at + max_tokens_to_currency {
    if key_at(tokens, inner_at - 1) is ")" | "]" { break }
    if read_unit(tokens, inner_at) is some((unit, _)) and unit.is_money_or_coin() { return true }
  }

  false
}

const pauses: List<Text> = [".", ",", ";", "—", "=", "in words", "in figures", "in numbers"]

// Says whether a number that ends at `at` has nothing after it that it could count.
fn is_pause(tokens: [Token], at: Size) -> Bool {
  at == tokens.size or longest_end(tokens, at, pauses) is not none
}

// Reads the "fifty", "50" or "no" that says how many coins there are.
fn read_count(tokens: [Token], at: Size) -> Parsed? {
  if key_at(tokens, at) == "no" { return Parsed { number: ratio.of(0), end: at + 1 } }
  number = read_plain_digits(tokens, at) else return read_number(tokens, at)
  Parsed { number, end: at + 1 }
}

fn is_part(count: Parsed) -> Bool {
  not count.number.is_whole() and count.number.is_below(ratio.of(1))
}

// Reads "fifty cents" or "paise fifty", and returns the count with its coin.
fn read_named_coins(tokens: [Token], at: Size) -> (Parsed, Unit)? {
  if read_coin(tokens, at) is some((coin, count_at)) {
    return (try read_number(tokens, count_at), coin)
  }

  count = try read_count(tokens, at)
  name_at = if is_part(count) {
    longest_end(tokens, count.end, articles) else count.end
  } else {
    count.end
  }

  (coin, end) = try read_coin_after_nation(tokens, name_at)
  (Parsed { number: count.number, end }, coin)
}

// Reads the "and fifty cents" that may follow a sum of money, and returns it in whole units.
fn read_coins(tokens: [Token], at: Size, currency: Currency) -> Parsed? {
  if key_at(tokens, at + 2) == "/" and is_kind(tokens, at + 3, :digits) {
    return read_part(tokens, at, currency)
  }

  start = skip_and(tokens, skip(tokens, at, ","))
  if read_named_coins(tokens, start) is some((named, coin)) and coin.is_like(:money(currency)) {
    return Parsed { number: named.number.shifted_down(2), end: named.end }
  }

  if currency.coin is none { return none }
  count = try read_count(tokens, start)

  // "Five pounds fifty (£5.50)" has cents, but "five pounds thirty (30) days later" doesn't.
  next_at = skip(tokens, count.end, "only")
  is_at_end = key_at(tokens, next_at) is ")" | "]"
    or further_words.find_close(tokens, next_at) is not none
    or opens_sum(tokens, next_at)
    or opens_sum(tokens, skip_aside(tokens, next_at))
    or (is_kind(tokens, start, :word) and is_pause(tokens, next_at))
  if not is_at_end { return none }

  // "Five dollars and a half"
  if is_part(count) and is_and(key_at(tokens, at)) { return count }
  if start > at or not count.number.is_below(ratio.of(100)) { return none }
  Parsed { number: count.number.shifted_down(2), end: count.end }
}

// Reads on in "one hundred twenty and fifty cents". A smaller number there may start a range, as in
// "between ten and fifty cents".
fn with_coins_alone(tokens: [Token], take words: Words) -> Words {
  (and_at, hundred) = (skip(tokens, words.end, ","), ratio.of(100))
  if not is_and(key_at(tokens, and_at)) or words.amount.number.is_below(hundred) { return words }
  (count, coin) = read_named_coins(tokens, and_at + 1) else return words
  if not count.number.is_below(hundred) { return words }
  amount = Amount { number: words.amount.number.shifted_up(2).plus(count.number), unit: coin }
  Words { ..words, amount, end: count.end, lacks_currency: true }
}

// Takes in the end of "ten dollars and fifty euro cents", which then can't be read.
fn with_foreign_coins(tokens: [Token], take words: Words) -> Words {
  if not is_and(key_at(tokens, words.end)) { return words }
  some((count, :coins_of(_))) = read_named_coins(tokens, words.end + 1) else return words
  Words { ..words, end: count.end, is_unreadable: true }
}

// Turns words that lack their currency into a sum of money. That's in the `likely` unit's currency,
// if it has their coin.
pub fn Words.take_currency(edit self, likely: Unit) {
  claim (@amount.unit is :ordinal) == (old @amount.unit is :ordinal)

  if not @lacks_currency or not @amount.unit.is_coin() { return }
  choices =
    Currency.all.map(currency => Unit.money(currency)).filter(money => money.is_like(@amount.unit))
  money = choices.first_where(money => money.is_like(likely)) else choices[0]
  @amount = Amount { number: @amount.value(), unit: money }
}

pub fn with_coins(tokens: [Token], take words: Words) -> Words {
  if words.amount.unit is :plain { return with_coins_alone(tokens, words) }
  :money(currency) = words.amount.unit else return words
  coins = read_coins(tokens, words.end, currency) else return with_foreign_coins(tokens, words)
  number = words.amount.number.plus(coins.number)
  Words { ..words, amount: Amount { number, unit: :money(currency) }, end: coins.end }
}

// Says whether a currency at `at` belongs to a number after it, as in "Five Dollars USD 5".
pub fn starts_sum(tokens: [Token], at: Size) -> Bool {
  (_, end) = read_unit_before(tokens, at) else return false
  is_kind(tokens, end, :digits) or read_number(tokens, end) is not none
}

fn with_code(tokens: [Token], take words: Words) -> Words {
  money = Unit.money(read_code(tokens, words.end) else return words)
  if starts_sum(tokens, words.end) or not words.amount.unit.is_like(money) { return words }

  // "Fifty cents USD" are half a dollar, and can't be half a euro.
  name: (Size, Size)? = if words.amount.unit == money { words.name } else { none }
  amount = Amount.of_value(words.amount.value(), money)
  Words { amount, name, end: words.end + 1, has_code: true, is_unreadable: words.is_unreadable }
}

// Returns where the whole units end, in a number from `start` to `end` that has run on into coins.
// Those are its last number below a hundred, or failing that, whatever follows its last "and".
fn find_whole_end(tokens: [Token], start: Size, end: Size) -> Size? {
  if is_scale(tokens, end - 1) { return find_last_and(tokens, start, end) }
  for at in reverse start..end {
    if is_and(tokens[at].key) { return at }
    if is_scale(tokens, at) { return at + 1 }
  }

  none
}

// Reads "Rupees Five Lakh", with the currency first.
fn read_after_currency(tokens: [Token], at: Size) -> Words? {
  (currency, start) = try read_unit_before(tokens, at)
  var parsed = try read_number(tokens, start)
  if read_unit_after(tokens, parsed.end) is some((unit, end)) {
    if unit == :money(currency) {
      parsed.end = end
    } else if not unit.is_like(:money(currency)) {
      return none
    } else if read_number(tokens, end) is none {
      // In "Rupees Five Lakh Fifty Paise", the number has taken the paise too. It hasn't in
      // "Rupees Five Lakh and Fifty Paise Ten".
      whole_end = find_whole_end(tokens, start, parsed.end) else {
        coins = Amount { number: parsed.number, unit: :coins_of(currency) }
        return Words { amount: coins, name: (parsed.end, end), end }
      }

      parsed = try read_number(tokens[..whole_end], start)
    }
  }

  amount = Amount { number: parsed.number, unit: :money(currency) }
  Words { amount, name: (at, start), end: parsed.end }
}

fn read_before_unit(tokens: [Token], at: Size) -> Words? {
  Parsed { number, end } = try read_number(tokens, at)
  var name_at = end

  // "Half a dollar", "one half of one percent" and "one tenth of one cent".
  if number.is_below(ratio.of(1)) { name_at = longest_end(tokens, end, articles) else end }

  // "One and one half of one percent"
  if not number.is_whole()
      and phrase_end(tokens, end, "of one") is some(after)
      and read_unit(tokens, after) is some((:percent | :basis_points, _)) {
    name_at = after
  }

  (unit, name_end) = read_unit_after(tokens, name_at)
    else return Words { amount: Amount { number, unit: :plain }, name: none, end }

  Words { amount: Amount { number, unit }, name: (name_at, name_end), end: name_end }
}

// Reads the "a dollar" of "a dollar and fifty cents" or "a dollar fifty". By itself it's a rate as
// often as a sum, and in "a Rupee Five coin" the currency comes first.
fn read_a_dollar(tokens: [Token], at: Size) -> Words? {
  if key_at(tokens, at) != "a" { return none }
  currency = try Currency.from_name(key_at(tokens, at + 1))
  if currency is not :dollar | :pound and not is_and(key_at(tokens, at + 2)) { return none }
  _ = try read_coins(tokens, at + 2, currency)
  amount = Amount { number: ratio.of(1), unit: :money(currency) }
  Words { amount, name: (at + 1, at + 2), end: at + 2 }
}

// Reads the longest amount in words that starts at `at`.
pub fn read(tokens: [Token], at: Size) -> Words? {
  is_negative = key_at(tokens, at) is "minus" | "negative"
  start = if is_negative { at + 1 } else { at }
  unsigned = read_after_currency(tokens, start)
    else read_before_unit(tokens, start)
    else try read_a_dollar(tokens, start)
  var words = with_code(tokens, with_coins(tokens, unsigned))
  if is_negative { words.amount.number = words.amount.number.negated() }
  words
}

// Reads all the words of the amount that starts at `at`, even if they're unreadable.
pub fn read_to_end(tokens: [Token], at: Size) -> Words? {
  var found = try read_past_slips(tokens, at)

  // An amount can't be read if it's only a part of a word, as either number in "twofifty" is.
  if is_inside_word(tokens, at) { found.is_unreadable = true }
  while is_inside_word(tokens, found.end) {
    rest = read_past_slips(tokens, found.end)
    if rest is some(more) and more.amount.unit is not :plain {
      found.amount.unit = more.amount.unit
    }

    found = Words {
      amount: found.amount,
      name: none,
      end: rest?.end else (found.end + 1),
      is_unreadable: true,
    }
  }

  found
}
