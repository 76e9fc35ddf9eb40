import ./helpers { Small, in_sentence, outline, spelt }

fn number(text: Str) -> Ratio {
  (whole, decimals) = text.cut('.')
  ratio.from_digits(whole, decimals else "")
}

test "English and Indian usage is clear" {
  expect read(each("1,234,567.5", "12,34,567.50", "1 234 567.5", "1'234'567.5", "1234567.500"))
    == :clear(number("1234567.5"))
  expect read("1,500") == :clear(number("1500"))
  expect read(each("0.125", ".125")) == :clear(number("0.125"))
}

test "anything else is ambiguous" {
  expect read("1.500") == :ambiguous([number("1500"), number("1.5")])
  expect read("12,5") == :ambiguous([number("125"), number("12.5")])
  expect read("0,125") == :ambiguous([number("0.125")])
  expect read(each("1.234,56", "1 234,56")) == :ambiguous([number("1234.56")])
  expect read("1.234.567") == :ambiguous([number("1234567")])
  expect read("10,000,00") == :ambiguous([number("1000000"), number("10000")])
}

expect ["4.2.1", "7.1.2027", "1,2,3"].all(is_reference)
expect not ["1.500", "1.234.567", "1.000.00", "10,000,00", "1,2.3"].any(is_reference)

// Every clear figure of up to nine characters, with "d" for a digit.
fn clear_shapes() -> Set<Text> {
  var wholes: List<Text> = ["", "d,dd,ddd", "dd,dd,ddd"], shapes = Set<Text>()
  for size in 1..=9 { wholes.push("d".repeat(size)) }
  for mark in [",", " "] {
    wholes.extend(["d{mark}ddd", "dd{mark}ddd", "ddd{mark}ddd", "d{mark}ddd{mark}ddd"])
  }

  for whole in wholes {
    shapes.add(whole)
    for places in 1..=8 { shapes.add(whole + "." + "d".repeat(places)) }
  }

  shapes.retain(shape => shape is not "d.ddd" | "dd.ddd" | "ddd.ddd")
  shapes
}

test "every figure of up to nine characters is clear only if it has a known shape" {
  clear = clear_shapes()
  var shapes: List<Text> = ["d", ".d"]
  while shapes.pop() is some(shape) {
    match read(shape.replace("d", "7")) {
      :clear(_) => expect clear.has(shape)
      :ambiguous(numbers) => expect not clear.has(shape) and not numbers.is_empty()
    }

    for more in ["d", ",d", ".d", " d"] {
      if shape.size + more.size <= 9 { shapes.push(shape + more) }
    }
  }
}

type Group = Int where 100 <= it <= 999

test "whatever separates a figure's groups, its end is never judged alone" (
  first: Small,
  middle: Group,
  last: Group,
) {
  commas: List<Text> = [",", "，", "٬", "\u{200b},", ",\u{2060}"]
  marks: List<Text> = commas + [".", "'", "·", "．", "٫"]
  spaces: List<Text> = [" ", "\u{a0}", "\u{202f}", "_"]
  for left in marks + spaces {
    // In "1,500 250", the space is between two numbers.
    for right in if spaces.has(left) { marks + spaces } else { marks } {
      figure = "{first}{left}{middle}{right}{last}"
      for end in [last, middle * 1000 + last] {
        pair = "{figure} ({spelt(end)})"
        expect outline(in_sentence(pair)).map(((kind, quote)) => (kind is :agreement, copy quote))
          == [(false, copy pair)]
      }
    }

    // A last comma may be a decimal one, unless the other groups have commas too.
    lone = "{first}{left}{middle},{last}"
    expect outline(in_sentence(lone))
      == if commas.has(left) { [] } else { [(:ambiguity, copy lone)] }
  }
}

test "irregular groups are flagged, unless they could be a clause, a date or a list" (
  thousands: Small,
  lakhs: Small,
) {
  for typed in ["{lakhs},{thousands.zero_pad(2)},00", "{lakhs},00,{thousands}"] {
    expect outline(in_sentence(typed)) == [(:ambiguity, copy typed)]
  }

  // Nothing that has a scale or an apostrophe is a clause, a date or a list.
  for mark in [",", ".", "'"] {
    digits = "{lakhs}{mark}{thousands}{mark}{lakhs}"
    expect outline(in_sentence("{digits} million")) == [(:ambiguity, "{digits} million")]
    expect outline(in_sentence(digits)).is_empty() == (mark != "'")
  }
}
