// Writes an amount in digits, in the style of the figure that it replaces.
import ./amount { Amount, Unit }
import ./figures { Figure, ordinal_ending }
import ./ratio { Digits, Ratio }
import ./tokens { Token, key_at, tokenize }
import ./write_words { fit_name }

pub type Grouping = ungrouped | western | indian

// `prefix`, `scale` and `suffix` are as the document has them, with their spaces.
pub data Style {
  unit: Unit,
  prefix: Text = "",
  scale: Text = "",
  zeros: Size = 0,  // what the scale stands for
  suffix: Text = "",
  grouping: Grouping = :western,
  min_places: Size = 0,
  prefers_fractions: Bool = false,
}

// Returns the style with the unit's usual sign in place of the document's.
fn Style.with_usual_sign(self, unit: Unit) -> Style {
  (prefix, suffix): (Text, Text) = match unit {
    :plain | :ordinal => ("", "")
    :percent => ("", "%")
    :basis_points => ("", " bps")
    :money(currency) => (currency.symbol, "")
    :coins_of(_) => panic("coins that have an owner are written in its currency")
    :coins(coin) => ("", " {coin.many}")
  }

  Style { unit, prefix, suffix, grouping: @grouping }
}

pub fn plain_style(grouping: Grouping = :western) -> Style { Style { unit: :plain, grouping } }

// Finds the style of a figure in `text`. `usual` is the grouping to use if it doesn't show one.
pub fn style_of(text: Str, tokens: [Token], figure: Figure, usual: Grouping) -> Style {
  (whole, decimals) = key_at(tokens, figure.digits_at).cut('.')
  groups = whole.split(',').list()
  is_clear = figure.reading is :clear(_)
  grouping: Grouping = match groups {
    [_] if whole.size > 3 and whole.bytes.all(b => b.is_digit()) => :ungrouped
    [_, second, _, ..] if is_clear => if second.size == 2 { :indian } else { :western }
    else => usual
  }

  (prefix_start, prefix_end) = figure.prefix
  (number_end, scale_end) = (tokens[figure.scale_at - 1].end, tokens[figure.scale_end - 1].end)
  (suffix_start, suffix_end) = figure.suffix
  Style {
    unit: figure.unit,
    prefix: text[tokens[prefix_start].start..tokens[prefix_end].start],
    scale: text[number_end..scale_end],
    zeros: figure.zeros,
    suffix: text[tokens[suffix_start - 1].end..tokens[suffix_end - 1].end],
    grouping,
    min_places: if is_clear and figure.zeros == 0 { decimals?.size else 0 } else { 0 },
    prefers_fractions: figure.is_fraction(),
  }
}

fn grouped(digits: Str, grouping: Grouping) -> Text {
  var text = ""
  for at, digit in digits.bytes {
    left = digits.size - at
    starts_group = match grouping {
      :ungrouped => false
      :western => left % 3 == 0
      :indian => left >= 3 and left % 2 == 1
    }

    if at > 0 and starts_group { text.push(',') }
    text.push_char(Char(digit))
  }

  text
}

fn Style.write_decimal(self, digits: Digits, min_places: Size) -> Text {
  var decimals = digits.decimals.pad_end(min_places, '0')

  // 1.125 could be taken for 1,125, and 1.1250 can't.
  if decimals.size == 3 and digits.whole.size <= 3 and digits.whole != "0" { decimals.push('0') }
  whole = grouped(digits.whole, @grouping)
  if decimals.is_empty() { whole } else { "{whole}.{decimals}" }
}

fn Style.write_unsigned(self, number: Ratio) -> Text {
  scaled = number.shifted_down(@zeros)
  if @zeros > 0
      and scaled.digits() is some(digits)
      and digits.whole != "0"
      and digits.decimals.size <= 2 {
    return @write_decimal(digits, 0) + @scale
  }

  (whole, part) = number.split()
  if number.digits() is some(digits) and (part.is_zero() or not @prefers_fractions) {
    has_cents = @unit is :money(_) and not part.is_zero()
    return @write_decimal(digits, if has_cents { max(@min_places, 2) } else { @min_places })
  }

  fraction = "{part.top}/{part.bottom}"
  if whole.is_zero() { fraction } else { "{grouped("{whole.top}", @grouping)} {fraction}" }
}

fn Style.write_ordinal(self, number: Ratio) -> Text {
  digits = "{number.top}"
  ending = ordinal_ending(digits)
  is_upper = @suffix != @suffix.lower_ascii()
  grouped(digits, @grouping) + if is_upper { ending.upper_ascii() } else { copy ending }
}

fn Style.draft(self, given: Amount) -> Text {
  amount = if given.unit == @unit { copy given } else { given.in_owner() }
  style = if amount.unit == @unit { self } else { @with_usual_sign(amount.unit) }
  if amount.unit is :ordinal { return style.write_ordinal(amount.number) }
  sign = if amount.number.is_negative() { "-" } else { "" }
  number = amount.number.abs()

  // The name stays singular in "1/2 of 1 basis point" and "a 25-basis-point rise".
  is_one = number == ratio.of(1) or style.suffix.has('1') or style.suffix.starts_with("-")
  digits = style.write_unsigned(number)

  // Either form may follow a part of one, as in "1/2 cent".
  is_part = amount.unit.is_money_or_coin() and digits.has('/') and number.is_below(ratio.of(1))
  suffix = if is_part { copy style.suffix } else { fit_name(style.suffix, is_one) }
  "{sign}{style.prefix}{digits}{suffix}"
}

// Says whether the whole of `text` reads as exactly this amount, with no ambiguity.
pub fn reads_as(text: Str, amount: Amount) -> Bool {
  tokens = tokenize(text)
  figures.read(tokens, 0) is some(figure)
    and figure.end == tokens.size
    and figure.reading is :clear(number)
    and Amount { number, unit: figure.unit }.is_same_as(amount)
}

pub fn write(amount: Amount, style: Style) -> Text {
  claim reads_as(result, amount)

  // A style comes from the document, which could be anything, so it gives way to the value.
  styled = style.draft(amount)
  if reads_as(styled, amount) { return styled }
  plain = plain_style().draft(amount)
  if not reads_as(plain, amount) { panic("the figures for an amount didn't read back") }
  plain
}
