// Writes an amount in words, in the style of the words that it replaces.
import ./amount { Amount, Unit, inflected, is_point, read_unit }
import ./ordinals
import ./ratio { Ratio }
import ./read_words
import ./spell { Manner }
import ./tokens { Token, is_and, is_inside_word, key_at, tokenize }
import ./vocabulary { cardinal_of, looks_like_number, misspelt_scale, scale_of, value_of }
import ./words { Words }

pub type Case = lower | sentence | title | upper

// A unit's name as the document has it, such as "U.S. Dollars".
pub data Name { unit: Unit, text: Text, is_first: Bool }

pub data Style {
  manner: Manner = Manner {},
  case: Case = :lower,
  name: Name? = none,
  name_case: Case? = none,  // for a unit that has no `name`, if it isn't that of the other words
  code: Name? = none,       // the "USD" of "five dollars USD"
  is_check: Bool = false,   // "five and 50/100 dollars"
}

fn case_of(number_words: [Str]) -> Case {
  is_capital = number_words.map(word => word[0] is 'A'..='Z')
  if is_capital.first() != some(true) { return :lower }
  if number_words.all(word => word == word.upper_ascii()) { return :upper }
  if is_capital.size > 1 and not is_capital.has(false) { :title } else { :sentence }
}

// The "five" of "Twentyfive" is small in any style.
fn shows_case(tokens: [Token], at: Size) -> Bool {
  tokens[at].has_capital or not is_inside_word(tokens, at)
}

// Returns the key of the token at `at`, with "five" for the "fifth" of an ordinal.
fn number_key(tokens: [Token], at: Size, unit: Unit) -> Str {
  key = key_at(tokens, at)
  if unit is :ordinal { cardinal_of(key) else key } else { key }
}

// Finds the style of the words that were read from token `start` of `text`.
pub fn style_of(text: Str, tokens: [Token], start: Size, found: Words) -> Style {
  var style = Style {}, number_words = List<Str>()
  for at in start..found.end {
    (token, next) = (tokens[at], key_at(tokens[..found.end], at + 1))
    key = number_key(tokens, at, found.amount.unit)
    scale = scale_of(key)
    if (scale is not none or value_of(key) is not none) and shows_case(tokens, at) {
      number_words.push(text[token.start..token.end])
    }

    if scale?.is_indian == some(true) { style.manner.is_indian = true }
    if scale is not none
        and is_and(next)
        and value_of(number_key(tokens, at + 2, found.amount.unit)) is not none {
      style.manner.has_and = true
    }

    is_fraction = read_words.is_denominator(tokens, at) or token.key is "in" | "out"
    if is_fraction { style.manner.prefers_fractions = true }
    if token.key == "/" and next == "100" { style.is_check = true }
  }

  style.case = case_of(number_words)
  if found.name is some((from, to)) {
    name = text[tokens[from].start..tokens[to - 1].end]
    style.name = Name { unit: found.amount.unit, text: name, is_first: from == start }
  }

  if found.has_code {
    last = tokens[found.end - 1]
    style.code = Name { unit: found.amount.unit, text: text[last.start..last.end], is_first: false }
  }

  style
}

// Finds the style of words that can't be read, which is plain but for its capitals and a name
// such as "bps" or "percentage points".
pub fn capitals_of(text: Str, tokens: [Token], is_ordinal: Bool = false) -> Style {
  var number_words = List<Str>(), name_case: Case? = none, name: Name? = none
  for at, token in tokens {
    word = text[token.start..token.end]
    if read_unit(tokens, at) is some((unit, end)) {
      are_points = is_point(tokens[end - 1].key)
      if are_points or unit is :basis_points {
        name = Name { unit, text: text[token.start..tokens[end - 1].end], is_first: false }
      }

      // A code such as "USD" has capitals in any style.
      (one, many) = names_of(unit)
      if token.key != one and token.key != many and not are_points { continue }
      name_case = name_case else case_of([word])
      if at == 0 and word != token.key { number_words.push(word) }
    } else if at == 0
        or (is_ordinal and at == tokens.size - 1)
        or looks_like_number(token.key)
        or misspelt_scale(token.key) is not none {
      if shows_case(tokens, at) { number_words.push(word) }
    }
  }

  case = case_of(number_words)

  // One word can't show whether those after it would have capitals, but its unit can.
  is_title = case is :sentence and number_words.size == 1 and name_case == some(:sentence)
  Style { case: if is_title { :title } else { case }, name, name_case }
}

fn in_case(text: Str, case: Case) -> Text {
  var result = ""
  for at, token in tokenize(text) {
    word = text[token.start..token.end]
    is_capital = match case {
      :lower => false
      :sentence => at == 0
      :title => word is not "and" | "of" | "a" | "by"
      :upper => return text.upper_ascii()
    }

    result.add(text[result.size..token.start])
    result.add(if is_capital { word[..1].upper_ascii() + word[1..] } else { word })
  }

  result
}

fn names_of(unit: Unit) -> (Text, Text) {
  match unit {
    :plain | :ordinal => ("", "")
    :percent => ("percent", "percent")
    :basis_points => ("basis point", "basis points")
    :money(currency) => (currency.name, currency.many)
    :coins(coin) => (coin.name, coin.many)
    :coins_of(owner) => names_of(:coins(owner.coin else :cent))
  }
}

// Case for the words after the first.
fn Style.inner_case(self) -> Case {
  if @case is :sentence { :lower } else { @case }
}

// Returns a unit's name, such as "Euro Cents" or "pounds sterling", in the singular or the plural.
pub fn fit_name(name: Str, is_one: Bool) -> Text {
  tokens = tokenize(name)
  for at, word in reverse tokens {
    if key_at(tokens, at - 1) == "per" { break }
    wanted = inflected(word.key, is_one) else continue
    if wanted == word.key { break }
    case = case_of([name[word.start..word.end]])
    return "{name[..word.start]}{in_case(wanted, case)}{name[word.end..]}"
  }

  name
}

// Returns the unit's name, as the document has it if it can, in the singular or the plural.
fn Style.name_for(self, unit: Unit, is_one: Bool) -> Text {
  (one, many) = names_of(unit)
  wanted = if is_one { one } else { many }
  some(name) = @name else return in_case(wanted, @name_case else @inner_case())
  if name.unit == unit { fit_name(name.text, is_one) } else { in_case(wanted, @inner_case()) }
}

// Writes the words for a number beside its unit.
fn Style.with_name(self, number_text: Str, number: Ratio, unit: Unit, case: Case) -> Text {
  if unit is :plain { return in_case(number_text, case) }
  if @name is some(name) and name.unit == unit and name.is_first {
    return "{name.text} {in_case(number_text, case)}"
  }

  is_part = number.is_below(ratio.of(1)) and not number_text.starts_with("zero")
  name = @name_for(unit, is_part or number_text == "one")

  // "One half of a basis point", but "one half percent".
  takes_article = not unit.is_percentage() or name.lower_ascii().ends_with("point")
  text = if is_part and takes_article { "{number_text} of a" } else { number_text }
  "{in_case(text, case)} {name}"
}

fn Style.write_plainly(self, number: Ratio, unit: Unit, case: Case) -> Text {
  @with_name(spell.spell(number, @manner), number, unit, case)
}

fn Style.write_unsigned(self, number: Ratio, unit: Unit, case: Case) -> Text {
  (whole, part) = number.split()
  cents = part.shifted_up(2)
  if @is_check and cents.is_whole() {
    text = "{spell.spell(whole, @manner)} and {"{cents.top}".pad_start(2, '0')}/100"
    return @with_name(text, number, unit, case)
  }

  if unit is :money(currency)
      and currency.coin is some(coin)
      and cents.is_whole()
      and not cents.is_zero() {
    if whole.is_zero() { return @write_plainly(cents, :coins(coin), case) }
    coins = @write_plainly(cents, :coins(coin), @inner_case())
    return "{@write_plainly(whole, unit, case)} {if case is :upper { "AND" } else { "and" }} {coins}"
  }

  @write_plainly(number, unit, case)
}

fn Style.draft(self, given: Amount) -> Text {
  // Coins have an owner only by the document's own name for them.
  amount = if @name?.unit == some(given.unit) { copy given } else { given.in_owner() }
  if amount.unit is :ordinal {
    return in_case(spell.spell_ordinal(amount.number, @manner), @case)
  }

  text = if amount.number.is_negative() {
    "{in_case("minus", @case)} {@write_unsigned(amount.number.abs(), amount.unit, @inner_case())}"
  } else {
    @write_unsigned(amount.number, amount.unit, @case)
  }

  if @code is some(code) and code.unit.is_like(amount.unit) { "{text} {code.text}" } else { text }
}

// Says whether the whole of `text` reads as exactly this amount.
pub fn reads_as(text: Str, amount: Amount) -> Bool {
  tokens = tokenize(text)
  read = if amount.unit is :ordinal { ordinals.read_all(tokens) } else { words.read(tokens, 0) }
  read is some(found) and found.end == tokens.size and found.amount.is_same_as(amount)
}

pub fn write(amount: Amount, style: Style) -> Text {
  claim reads_as(result, amount)

  // A style comes from the document, which could be anything, so it gives way to the value.
  styled = style.draft(amount)
  if reads_as(styled, amount) { return styled }
  plain = Style {}.draft(amount)
  if not reads_as(plain, amount) { panic("the words for an amount didn't read back") }
  plain
}
