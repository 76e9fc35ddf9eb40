import server/scenarios
import ./command { report_on, with_tool }
import ./corrections { Correction }
import ./helpers { Small, findings_in, in_sentence, kinds, messages, outline, put_together, spelt }

fn number(text: Str) -> Ratio {
  (whole, decimals) = text.cut('.')
  ratio.from_digits(whole, decimals else "")
}

test "English and Indian usage is clear" {
  expect read(each("1,234,567.5", "12,34,567.50", "1 234 567.5", "1'234'567.5", "1234567.500"))
    == :clear(number("1234567.5"))
  expect read("1,500") == :clear(number("1500"))
  expect read(each("0.125", ".125")) == :clear(number("0.125"))
}

test "anything else is ambiguous" {
  expect read("1.500") == :ambiguous([number("1500"), number("1.5")])
  expect read("12,5") == :ambiguous([number("125"), number("12.5")])
  expect read("0,125") == :ambiguous([number("0.125")])
  expect read(each("1.234,56", "1 234,56")) == :ambiguous([number("1234.56")])
  expect read("1.234.567") == :ambiguous([number("1234567")])
  expect read("10,000,00") == :ambiguous([number("1000000"), number("10000")])
}

expect ["4.2.1", "7.1.2027", "1,2,3"].all(is_reference)
expect not ["1.500", "1.234.567", "1.000.00", "10,000,00", "1,2.3"].any(is_reference)

// Every clear figure of up to nine characters, with "d" for a digit.
fn clear_shapes() -> Set<Text> {
  var wholes: List<Text> = ["", "d,dd,ddd", "dd,dd,ddd"], shapes = Set<Text>()
  for size in 1..=9 { wholes.push("d".repeat(size)) }
  for mark in [",", " "] {
    wholes.extend(["d{mark}ddd", "dd{mark}ddd", "ddd{mark}ddd", "d{mark}ddd{mark}ddd"])
  }

  for whole in wholes {
    shapes.add(whole)
    for places in 1..=8 { shapes.add(whole + "." + "d".repeat(places)) }
  }

  shapes.retain(shape => shape is not "d.ddd" | "dd.ddd" | "ddd.ddd")
  shapes
}

test "every figure of up to nine characters is clear only if it has a known shape" {
  clear = clear_shapes()
  var shapes: List<Text> = ["d", ".d"]
  while shapes.pop() is some(shape) {
    match read(shape.replace("d", "7")) {
      :clear(_) => expect clear.has(shape)
      :ambiguous(numbers) => expect not clear.has(shape) and not numbers.is_empty()
    }

    for more in ["d", ",d", ".d", " d"] {
      if shape.size + more.size <= 9 { shapes.push(shape + more) }
    }
  }
}

type Group = Int where 100 <= it <= 999

test "whatever separates a figure's groups, its end is never judged alone" (
  first: Small,
  middle: Group,
  last: Group,
) {
  commas: List<Text> = [",", "，", "٬", "\u{200b},", ",\u{2060}"]
  marks: List<Text> = commas + [".", "'", "·", "．", "٫"]
  spaces: List<Text> = [" ", "\u{a0}", "\u{202f}", "_"]
  for left in marks + spaces {
    // In "1,500 250", the space is between two numbers.
    for right in if spaces.has(left) { marks + spaces } else { marks } {
      figure = "{first}{left}{middle}{right}{last}"
      for end in [last, middle * 1000 + last] {
        pair = "{figure} ({spelt(end)})"
        expect outline(in_sentence(pair)).map(((kind, quote)) => (kind is :agreement, copy quote))
          == [(false, copy pair)]
      }
    }

    // A last comma may be a decimal one, unless the other groups have commas too.
    lone = "{first}{left}{middle},{last}"
    expect outline(in_sentence(lone))
      == if commas.has(left) { [] } else { [(:ambiguity, copy lone)] }
  }
}

test "irregular groups are flagged, unless they could be a clause, a date or a list" (
  thousands: Small,
  lakhs: Small,
) {
  for typed in ["{lakhs},{thousands.zero_pad(2)},00", "{lakhs},00,{thousands}"] {
    expect outline(in_sentence(typed)) == [(:ambiguity, copy typed)]
  }

  // Nothing that has a scale or an apostrophe is a clause, a date or a list.
  for mark in [",", ".", "'"] {
    digits = "{lakhs}{mark}{thousands}{mark}{lakhs}"
    expect outline(in_sentence("{digits} million")) == [(:ambiguity, "{digits} million")]
    expect outline(in_sentence(digits)).is_empty() == (mark != "'")
  }
}

test "ambiguous digits are flagged once, in a pair or not" {
  text =
    each("one point five (1.500)", "1.500", "$1.500", "1.500kg", "1-1.500", "x1.500", "1/1.500")
  expect messages(text) == ["ambiguous digit separators in 1.500"]
}

test "a lone figure gets a wording for each meaning" {
  expect findings_in("It cost €12,5.")[0].corrections == [
    Correction { condition: "it means one hundred twenty-five euros", wording: "€125" },
    Correction { condition: "it means twelve euros and fifty cents", wording: "€12.50" },
  ]
}

test "a clause's number isn't an amount, unless it has a unit or words" {
  expect messages("See 4.2.1 and items 1,2,3.") == []
  expect messages(each("$4.2.1", "four (4.2.1)")) == ["ambiguous digit separators in 4.2.1"]
}

// The proofs start from tokens, so this covers finding the digits, and quoting them.
test "ambiguous digits are flagged where they stand, in any jumble" (
  before: List<(u8, Bool)>,
  after: List<(u8, Bool)>,
) {
  (start, end) = ("x\n\n{put_together(before)} x ", "x {put_together(after)}\n\nx")
  for digits in ["7.250", "72,5", "0,725", "7.234,56", "7.234.567", "7\u{a0}234,56", "70,000,00"] {
    for (left, right) in [
      ("", " "),
      ("(", ")"),
      ("A", ""),
      ("1/", "-"),
      ("five ($", ") "),
      ("*", "*"),
    ] {
      at = start.size + left.size
      expect findings_in("{start}{left}{digits}{right}{end}").count(finding => {
        finding.kind is :ambiguity
          and finding.offset <= at
          and at + digits.size <= finding.offset + finding.quote.size
      }) == 1
    }
  }
}

test "digits aren't split at a separator that English doesn't use" {
  expect messages("It is 1 234,567.") == ["ambiguous digit separators in 1 234,567"]
  expect messages("1·500 (five hundred)") == ["ambiguous digit separators in 1·500"]
  expect messages("1·5 (one point five)") == ["the words and the figures agree"]
}

test "a sum that has lost a digit isn't taken for a list or a clause" {
  expect messages("1,50,00 shares") == ["ambiguous digit separators in 1,50,00"]
  expect messages("1,23,45 crore") == ["ambiguous digit separators in 1,23,45"]
}

test "ambiguous digits are flagged even if the words fit them" {
  expect kinds(
    each("fifteen hundred (1.500)", "about one point five (1.500)", "1,5 (one and a half)")
  ) == [:ambiguity]
}

test "ambiguous digits are reported with each of their meanings" with scenarios {
  with_tool(() => {
    input = """
      Pay two dollars ($1.500).

      It cost €12,5 under clause 4.2.1.

      """
    expected = """
      <stdin>:1:5: ambiguous digit separators in 1.500
        found:                      two dollars ($1.500)
        if the words are right:     two dollars ($2)
        if the figures mean $1,500: one thousand five hundred dollars ($1,500)
        if the figures mean $1.50:  one dollar and fifty cents ($1.50)
      <stdin>:3:9: ambiguous digit separators in 12,5
        found:                                     €12,5
        if it means one hundred twenty-five euros: €125
        if it means twelve euros and fifty cents:  €12.50

      """
    expect report_on("", input) == (1, expected)
  })
}
