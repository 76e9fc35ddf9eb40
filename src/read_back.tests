// What the program writes has to mean the same to a reader that shares nothing with it.
import ./amount { Amount, Unit }
import ./english { Fraction, Meaning }
import ./helpers { Measure }
import ./ratio { Ratio }
import ./spell { Manner }
import ./write_figures { Grouping }
import ./write_words { Case, Name }

fn meaning_of(amount: Amount) -> Meaning {
  (unit, parts): (Text, Int) = match amount.unit {
    :plain => ("", 1)
    :ordinal => ("ordinal", 1)
    :percent => ("percent", 100)
    :basis_points => ("percent", 10_000)
    :money(currency) => (currency.name, 1)
    :coins(coin) => (coin.name, 100)
    :coins_of(owner) => (owner.name, 100)
  }

  value = Fraction { top: amount.number.top, bottom: amount.number.bottom.mul_int(parts) }
  Meaning { value, unit }
}

fn expect_words(amount: Amount, style: write_words.Style) {
  text = write_words.write(amount, style)
  found = english.read_words(text) else panic("this isn't an amount: {text}")
  expect english.are_same(found, meaning_of(amount))
}

fn expect_figures(amount: Amount, style: write_figures.Style) {
  text = write_figures.write(amount, style)
  found = english.read_figures(text) else panic("this isn't an amount: {text}")
  expect english.are_same(found, meaning_of(amount))
}

fn expect_number(number: Ratio, manner: Manner) {
  amount = Amount { number, unit: :plain }
  expect_words(amount, write_words.Style { manner })
  grouping: Grouping = if manner.is_indian { :indian } else { :western }
  prefers_fractions = manner.prefers_fractions
  expect_figures(amount, write_figures.Style { unit: :plain, grouping, prefers_fractions })
}

fn fraction(top: Int, bottom: Int) -> Ratio {
  ratio.of(top).divided_by(ratio.of(bottom)) else panic("the bottom is zero")
}

test "every word for a number, a scale or a fraction means what it does in English" {
  is_indian = each(false, true)
  manner = Manner { is_indian, has_and: is_indian, prefers_fractions: true }
  for n in 0..=120 { expect_number(ratio.of(n), manner) }
  for zeros in 0..=70 {
    expect_number(ratio.power_of_ten(zeros), manner)
    expect_number(ratio.from_digits("9".repeat(zeros + 1)), manner)
  }

  for bottom in 2..=102 {
    for top in [1, bottom - 1, 101 * bottom - 1] { expect_number(fraction(top, bottom), manner) }
  }
}

test "every unit and its hundredth go by their English names" {
  var units: List<Unit> = [:percent, :basis_points]
  units.extend(amount.Currency.all.map(currency => Unit.money(currency)))
  units.extend(amount.Coin.all.map(coin => Unit.coins(coin)))
  for unit in units {
    for thousandths in [0, 1, 10, 20, 1000, 1010, 1125, 2500, -2500] {
      sum = Amount { number: fraction(thousandths, 1000), unit }
      expect_words(sum, write_words.Style {})
      expect_figures(sum, write_figures.plain_style())
    }
  }
}

test "a long number with runs of zeros means the same" (parts: List<(u8, u16)>, manner: Manner) {
  var digits = "0"
  for (zeros, value) in parts { digits.add("{value}" + "0".repeat(zeros % 40)) }
  expect_number(ratio.from_digits(digits), manner)
}

fn numbers_from(top: Int, bottom: u8, places: u8) -> List<Ratio> {
  [fraction(top, 100), fraction(top, Int(bottom) + 1), ratio.of(top).shifted_down(places % 30)]
}

test "any amount means the same in any style of words" (
  top: Int,
  bottom: u8,
  places: u8,
  unit: Measure,
  manner: Manner,
  case: Case,
  is_check: Bool,
  is_first: Bool,
) {
  name: Name? = if unit is :money(currency) {
    Name { unit, text: currency.many, is_first }
  } else {
    none
  }

  for number in numbers_from(top, bottom, places) {
    expect_words(Amount { number, unit }, write_words.Style { manner, case, name, is_check })
  }
}

test "any amount means the same in any style of figures" (
  top: Int,
  bottom: u8,
  places: u8,
  unit: Measure,
  grouping: Grouping,
  prefers_fractions: Bool,
) {
  dollars = write_figures.Style { unit: :money(:dollar), prefix: "$", grouping, prefers_fractions }
  styles = [
    dollars,
    write_figures.Style { ..dollars, min_places: 3 },
    write_figures.Style { ..dollars, scale: " million", zeros: 6 },
    write_figures.Style { ..dollars, scale: " lakh crore", zeros: 12 },
  ]

  for number in numbers_from(top, bottom, places) + [ratio.of(top).shifted_up(places % 12)] {
    for style in styles {
      expect_figures(Amount { number, unit }, style)
      expect_figures(Amount { number, unit: style.unit }, style)
    }
  }
}

test "a number may be longer than the 5,000 digits that the library reads by default" {
  expect_number(ratio.from_digits("7" + "0".repeat(5000) + "21"), Manner {})
}

fn expect_ordinal(number: Ratio, manner: Manner, case: Case, grouping: Grouping) {
  nth = Amount { number, unit: :ordinal }
  for text in [
    write_words.write(nth, write_words.Style { manner, case }),
    write_figures.write(nth, write_figures.plain_style(grouping)),
  ] {
    found = english.read_ordinal(text) else panic("this isn't an ordinal: {text}")
    expect english.are_same(found, meaning_of(nth))
  }
}

test "every small or round ordinal has its English word and ending" {
  for n in 0..=1130 { expect_ordinal(ratio.of(n), Manner {}, :lower, :western) }
  for zeros in 0..=70 {
    expect_ordinal(ratio.power_of_ten(zeros), Manner {}, :lower, :western)
  }
}

test "any ordinal means the same in any style" (
  n: u32,
  zeros: u8,
  manner: Manner,
  case: Case,
  grouping: Grouping,
) {
  round = ratio.of(n).shifted_up(zeros % 70)
  for number in [ratio.of(n), round, round.plus(ratio.of(zeros))] {
    expect_ordinal(number, manner, case, grouping)
  }
}
