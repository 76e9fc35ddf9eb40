// Amounts, their units, and the names that units go by.
import ./ratio { Ratio }
import ./tokens { Token, has_gap, key_at, phrase_end }
import ./vocabulary { value_of }

// A hundredth of a currency.
pub table Coin | many: Str | other_names: Str {
  cent         | "cents"   | "¢"
  penny        | "pence"   | "pennies|p"
  paisa        | "paise"   | "paisas"
}

// Currencies with the same name count as one, so US and Canadian dollars aren't told apart.
pub table Currency | many: Str | symbol: Str | coin: Coin?  | other_names: Str {
  dollar           | "dollars" | "$"         | some(:cent)  | "$|usd|cad|aud|nzd|sgd|hkd"
  euro             | "euros"   | "€"         | some(:cent)  | "€|eur"
  pound            | "pounds"  | "£"         | some(:penny) | "£|gbp|pound sterling|pounds sterling"
  rupee            | "rupees"  | "₹"         | some(:paisa) | "₹|₨|rs|rs .|inr|pkr|npr|lkr"
  taka             | "taka"    | "৳"         | some(:paisa) | "৳|tk|tk .|bdt"
  yen              | "yen"     | "¥"         | none         | "¥|jpy"
  yuan             | "yuan"    | "CNY "      | none         | "cny|rmb"
  franc            | "francs"  | "CHF "      | none         | "chf"
}

pub type Unit =
  | plain
  | ordinal  // its number is whole, and isn't negative
  | percent
  | basis_points
  | money(Currency)
  | coins(Coin)         // of any currency that has that coin
  | coins_of(Currency)  // its hundredths, as "euro cents" are

pub fn Unit.is_coin(self) -> Bool { self is :coins(_) | :coins_of(_) }

pub fn Unit.is_money_or_coin(self) -> Bool { self is :money(_) or @is_coin() }

pub fn Unit.is_percentage(self) -> Bool { self is :percent | :basis_points }

// Says whether it makes its number a sum of money or a percentage.
pub fn Unit.is_named(self) -> Bool { self is not :plain | :ordinal }

// How many decimal places one of the unit lies below a whole one.
pub fn Unit.places(self) -> Size {
  match self {
    :plain | :ordinal | :money(_) => 0
    :percent | :coins(_) | :coins_of(_) => 2
    :basis_points => 4
  }
}

// Says whether amounts in the two units can be equal, as dollars and cents can.
pub fn Unit.is_like(self, other: Unit) -> Bool {
  match (self, other) {
    (:money(currency), :coins(coin)) | (:coins(coin), :money(currency)) =>
      currency.coin == some(coin)
    (:money(currency), :coins_of(owner)) | (:coins_of(owner), :money(currency)) => currency == owner
    (:coins(coin), :coins_of(owner)) | (:coins_of(owner), :coins(coin)) =>
      coin == (owner.coin else :cent)
    (:percent, :basis_points) | (:basis_points, :percent) => true
    else => self == other
  }
}

// How many of a unit make a whole one.
pub spec fn parts_in(unit: Unit) -> Int {
  if unit is :basis_points {
    10_000
  } else if unit is :percent | :coins(_) | :coins_of(_) {
    100
  } else {
    1
  }
}

// `number` is as it's written, so it's 50 for fifty cents.
pub data Amount { number: Ratio, unit: Unit }

// Returns the amount in whole units, which is a half for fifty cents or for 50%.
pub fn Amount.value(self) -> Ratio {
  claim result.equals(@number.top.value(), @number.bottom.value() * parts_in(@unit))

  if @unit.places() > 0 { @number.shifted_down(@unit.places()) } else { @number }
}

pub fn Amount.of_value(take value: Ratio, unit: Unit) -> Amount {
  claim result.unit == unit
  claim result.number.equals((old value).top.value() * parts_in(unit), (old value).bottom.value())

  Amount { number: if unit.places() > 0 { value.shifted_up(unit.places()) } else { value }, unit }
}

// Gives coins that have an owner as a sum in that currency.
pub fn Amount.in_owner(self) -> Amount {
  if @unit is :coins_of(owner) { Amount { number: @value(), unit: :money(owner) } } else { self }
}

pub fn Amount.is_same_as(self, other: Amount) -> Bool {
  @unit.is_like(other.unit) and @value() == other.value()
}

// Each name is one token, or two with a space between them.
const units: Map<Text, Unit> = build_units()

fn build_units() -> Map<Text, Unit> {
  var found = Map<Text, Unit>()
  for name in ["%", "percent", "per cent", "per centum", "pct"] { found[name] = :percent }
  for name in ["percentage point", "percentage points"] { found[name] = :percent }
  for name in ["basis point", "basis points", "bp", "bps"] { found[name] = :basis_points }
  for coin in Coin.all {
    for name in "{coin.name}|{coin.many}|{coin.other_names}".split('|') {
      found[name] = :coins(coin)
    }
  }

  for currency in Currency.all {
    for name in "{currency.name}|{currency.many}|{currency.other_names}".split('|') {
      found[name] = :money(currency)
    }
  }

  found
}

const nations: List<(Text, Currency)> = [
  ("us", :dollar),
  ("u . s", :dollar),
  ("u . s .", :dollar),
  ("united states", :dollar),
  ("american", :dollar),
  ("canadian", :dollar),
  ("australian", :dollar),
  ("new zealand", :dollar),
  ("hong kong", :dollar),
  ("singapore", :dollar),
  ("british", :pound),
  ("indian", :rupee),
  ("pakistani", :rupee),
  ("japanese", :yen),
  ("chinese", :yuan),
  ("swiss", :franc),
]

// A unit is looked for at every word, so this rules out nearly all of them at once.
const nation_starts: Set<Text> = Set.of(nations.map(((name, _)) => copy name.cut(' ').0))

// Reads a nation's name, and returns its currency and where it ends.
fn read_nation(tokens: [Token], at: Size) -> (Currency, Size)? {
  if not nation_starts.has(key_at(tokens, at)) { return none }
  nations
    .filter_map(((name, currency)) => (currency, try phrase_end(tokens, at, name)))
    .max_by(((_, end)) => end)
}

fn read_name(tokens: [Token], at: Size) -> (Unit, Size)? {
  key = key_at(tokens, at)
  if key is "per" | "pound" | "pounds" | "rs" | "tk" | "basis" | "percentage"
      and units.get("{key} {key_at(tokens, at + 1)}") is some(unit) {
    return (unit, at + 2)
  }

  // A "p" means pence only in "50p".
  if key == "p" and not has_gap(tokens, at, :touching) { return none }
  (try units.get(key), at + 1)
}

// Reads one name of a unit, with any nation before it.
fn read_national_name(tokens: [Token], at: Size) -> (Unit, Size)? {
  is_dollar_code = key_at(tokens, at) is "a" | "au" | "c" | "ca" | "can" | "cdn" | "hk" | "nz" | "s"
    and key_at(tokens, at + 1) == "$"
    and has_gap(tokens, at + 1, :touching)
  if is_dollar_code { return read_name(tokens, at + 1) }
  (owner, name_at) = read_nation(tokens, at) else return read_name(tokens, at)
  (unit, end) = try read_name(tokens, name_at)
  match unit {
    :money(_) => (unit, end)
    :coins(_) => (:coins_of(owner), end)
    else => none
  }
}

// Reads a unit such as "per cent", "HK$" or "euro cents", and returns where it ends.
pub fn read_unit(tokens: [Token], at: Size) -> (Unit, Size)? {
  (unit, end) = try read_national_name(tokens, at)
  if unit is :money(owner) and read_name(tokens, end) is some((:coins(_), coin_end)) {
    return (:coins_of(owner), coin_end)
  }

  (unit, end)
}

// Says whether a word is the last of "basis points" or "percentage point".
pub fn is_point(word: Str) -> Bool { word is "point" | "points" }

// Returns the singular or the plural of a word that names a currency, a coin or a point.
pub fn inflected(word: Str, is_one: Bool) -> Text? {
  (one, many): (Text, Text) = match units.get(word) {
    some(:money(currency)) if word == currency.name or word == currency.many =>
      (currency.name, currency.many)
    some(:coins(coin)) if word is not "p" | "¢" => (coin.name, coin.many)
    _ if is_point(word) => ("point", "points")
    else => return none
  }

  // "Pennies" is a plural already.
  if is_one { one } else if word == one { many } else { word }
}

// Returns the unit whose name has the word at `at` as its first or its second.
pub fn unit_named_by(tokens: [Token], at: Size) -> Unit? {
  if at > 0 and read_unit(tokens, at - 1) is some((unit, end)) and end > at { return unit }
  read_unit(tokens, at)?.0
}

// Reads a code such as "USD", which may stand beside the currency's name or its sign.
pub fn read_code(tokens: [Token], at: Size) -> Currency? {
  key = key_at(tokens, at)
  :money(currency) = try units.get(key) else return none
  if key.size == 3 and key.is_ascii() and key != currency.name { currency } else { none }
}

// Reads a currency that stands before its number, as in "$5", "USD $5" or "Rupees Five".
pub fn read_unit_before(tokens: [Token], at: Size) -> (Currency, Size)? {
  (:money(currency), end) = try read_unit(tokens, at) else return none
  has_sign = key_at(tokens, end) == currency.symbol and read_code(tokens, at) is not none
  (currency, if has_sign { end + 1 } else { end })
}

// Reads a unit that follows its number. The "$" of "clause 5 $100" belongs to the next number.
pub fn read_unit_after(tokens: [Token], at: Size) -> (Unit, Size)? {
  var (unit, end) = try read_unit(tokens, at)

  // So does the coin of "five rupees paise ten".
  if unit is :coins_of(_) and value_of(key_at(tokens, end)) is not none {
    (unit, end) = try read_national_name(tokens, at)
  }

  is_tied_to_next = has_gap(tokens, end, :touching) and tokens[end].kind is :digits
  if tokens[at].starts_sum or (is_tied_to_next and unit is :money(_)) { none } else { (unit, end) }
}
