import ./helpers { Measure, findings_in, messages, only_finding, wordings }
import ./ratio

test "a disagreement says what each half means" {
  expect messages("five lakh (Rs 550000.50), Nearly three million (3.1 million), 7 (seven)") == [
    "the words say ₹500000, but the figures say ₹550000.50",
    "the words say nearly 3,000,000 (up to 5% less), but the figures say 3,100,000",
    "the words and the figures agree",
  ]
}

test "ambiguous digits are flagged once, in a pair or not" {
  text =
    each("one point five (1.500)", "1.500", "$1.500", "1.500kg", "1-1.500", "x1.500", "1/1.500")
  expect messages(text) == ["ambiguous digit separators in 1.500"]
}

test "a lone figure gets a wording for each meaning" {
  expect findings_in("It cost €12,5.")[0].corrections == [
    Correction { condition: "it means one hundred twenty-five euros", wording: "€125" },
    Correction { condition: "it means twelve euros and fifty cents", wording: "€12.50" },
  ]
}

test "a clause's number isn't an amount, unless it has a unit or words" {
  expect messages("See 4.2.1 and items 1,2,3.") == []
  expect messages(each("$4.2.1", "four (4.2.1)")) == ["ambiguous digit separators in 4.2.1"]
}

test "a half that can't be read is reported" {
  words = only_finding("$1,500 (one thousand fve hundred dollars)")
  expect words.message == "the words can't be read as one amount"
  expect words.corrections[0].wording == "$1,500 (one thousand five hundred dollars)"

  digits = only_finding("one thousand (1, 000)")
  expect digits.message == "the figures can't be read as one amount"
  expect digits.corrections[0].wording == "one thousand (1,000)"
}

test "a stray piece of a number isn't taken for a noun" {
  text = each(
    "five thousnad (5)",
    "one million thousand (1,000,000)",
    "100 (one hundred million million)",
  )
  expect messages(text) == ["the words can't be read as one amount"]
  expect findings_in("five thousnad (5,000)")[0].corrections[0].wording == "five thousand (5,000)"
}

test "a misspelt scale is replaced with the rest of its amount, and nothing else" {
  expect wordings("two hundered fifty shares (250)") == ["two hundred fifty shares (250)"]
  expect wordings("two hundered fifty dollars (250)") == ["two hundred fifty dollars (250)"]
  expect wordings("two hundered ten Jamaican dollars ($10)") == ["ten Jamaican dollars ($10)"]
  expect wordings("one in two hundered fifty (50%)") == ["fifty percent (50%)"]
  expect wordings("one milion five hundred million thousand (5)") == ["five (5)"]
}

test "a misspelt scale doesn't hide digits that are ambiguous or broken" {
  expect messages("one thousnad two hundred (1.200)")
    == ["ambiguous digit separators in 1.200, and the words can't be read as one amount"]
  expect messages("1.200 (one thousnad two hundred)")
    == ["ambiguous digit separators in 1.200", "the words and the figures weren't compared"]
  expect messages("one thousnad two hundred (1, 200)") == ["the words can't be read as one amount"]
  expect wordings("one thousnad two hundred (1, 200)") == []
}

expect messages("Article Five\n\n(1) The tenant pays.") == []

// Pieces of amounts, to be put together in any order.
const pieces: List<Text> = [
  "one", "Five", "twenty", "twenty-one", "hundred", "thousand", "million", "lakh", "crore", "zero",
  "and", "a", "of", "point", "half", "thirds", "hundredths", "dozen", "minus", "divided by", "no",
  "dollars", "Rupees", "Rs.", "US$", "€", "cents", "paise", "percent", "%", "p", "m", "yen", "only",
  "over", "About", "nearly", "~", "not", "days", ", or", "in words", "(", ")", "[", "]", "-", "/",
  ",", ".", "0", "5", "50", "100", "0.05", "1,500", "1.500", "12,5", "5,00,000", "½", "1/3", "\n",
  "the", "a dollar", "quarter", "USD", "per cent.", "cr", "lkah", "234,567", "·", "~~", "**",
  "&amp;",
]

fn put_together(picks: [(u8, Bool)]) -> Text {
  picks
    .map(((pick, has_space)) => pieces[Int(pick) % pieces.size] + if has_space { " " } else { "" })
    .join("")
}

// Says whether unreadable words have a figure in pieces after them, so that neither gives a
// wording.
fn has_no_readable_half(finding: Finding) -> Bool {
  inner = tokens.tokenize(finding.quote.cut_last('(').1 else "")
  finding.message == unreadable_words
    and figures.read(inner, 0) is some(figure)
    and inner[figure.end..].any(token => token.kind is :digits)
}

test "words that run together give no wording for a figure in pieces" {
  finding = only_finding("hundredhundred (0 0)")
  expect finding.kind is :unreadable and finding.corrections.is_empty()
  expect has_no_readable_half(finding)
}

test "any jumble of pieces is quoted from where it is, and can be corrected" (
  outer: List<(u8, Bool)>,
  inner: List<(u8, Bool)>,
) {
  for text in [
    "{put_together(outer)} ({put_together(inner)})",
    "{put_together(outer)} five ({put_together(inner.first_items(1))}6{put_together(inner.last_items(1))})",
    "{put_together(outer)}6 ({put_together(inner.first_items(1))} five {put_together(inner.last_items(1))})",
  ] {
    for finding in findings_in(text) {
      expect text[finding.offset..].starts_with(finding.quote)
      expect finding.corrections.is_empty()
        == (finding.kind is :agreement | :near_pair or has_no_readable_half(finding))
    }
  }
}

// The proofs start from tokens, so this covers finding the digits, and quoting them.
test "ambiguous digits are flagged where they stand, in any jumble" (
  before: List<(u8, Bool)>,
  after: List<(u8, Bool)>,
) {
  (start, end) = ("x\n\n{put_together(before)} x ", "x {put_together(after)}\n\nx")
  for digits in ["7.250", "72,5", "0,725", "7.234,56", "7.234.567", "7\u{a0}234,56", "70,000,00"] {
    for (left, right) in [
      ("", " "),
      ("(", ")"),
      ("A", ""),
      ("1/", "-"),
      ("five ($", ") "),
      ("*", "*"),
    ] {
      at = start.size + left.size
      expect findings_in("{start}{left}{digits}{right}{end}").count(finding => {
        finding.kind is :ambiguity
          and finding.offset <= at
          and at + digits.size <= finding.offset + finding.quote.size
      }) == 1
    }
  }
}

fn escaped(text: Str) -> Text { text.replace("$", `\$`) }

fn unescaped(text: Str) -> Text { text.replace(`\$`, "$") }

// Returns the document with each of the finding's corrections pasted over its quote.
fn pasted(text: Str, finding: Finding) -> List<Text> {
  is_at_offset = text[finding.offset..].starts_with(finding.quote)
  start = if is_at_offset { finding.offset } else { finding.offset - 1 }
  (before, after) = (text[..start], text[start + finding.quote.size..])
  expect "{before}{finding.quote}{after}" == text
  finding.corrections.map(correction => "{before}{correction.wording}{after}")
}

test "no correction of any jumble is flagged again once it's pasted" (
  outer: List<(u8, Bool)>,
  inner: List<(u8, Bool)>,
) {
  (before, after) = (put_together(outer.first_items(4)), put_together(outer.last_items(2)))
  (left, right) = (put_together(inner.first_items(1)), put_together(inner.last_items(1)))
  for pair in [
    " ({put_together(inner)})",
    " five ({left}6{right})",
    "6 ({left} five {right})",
    "about five {left} (60{right})",
    "~600 ({left} five hundred)",
    "60 in words: over five {right}",
  ] {
    text = "{before}{pair}{after}"
    for finding in findings_in(text) {
      // Digits that stand alone have no pair to settle.
      if finding.corrections.any(found => found.condition.starts_with("it means")) { continue }
      for at, corrected in pasted(text, finding) {
        end = finding.offset + finding.corrections[at].wording.size
        for again in findings_in(corrected) {
          is_elsewhere = again.offset + again.quote.size <= finding.offset or end <= again.offset
          expect is_elsewhere or again.kind is :agreement | :near_pair
        }
      }
    }
  }
}

test "a pair that starts with an escaped dollar sign is reported at the sign" {
  found = only_finding(`\$6 (five dollars)`)
  expect (found.offset, found.quote) == (1, "$6 (five dollars)")
  expect wordings(`\$6 (five dollars)`) == ["$5 (five dollars)", "$6 (six dollars)"]

  moved = only_finding(`\$6 (over ten)`)
  expect (moved.offset, moved.quote) == (1, `\$6 (over ten)`)
  expect wordings(`\$6 (over ten)`) == [`over \$10 (over ten)`, `\$6 (six)`]
}

test "escaping every dollar sign changes nothing but the backslashes" (
  before: List<(u8, Bool)>,
  after: List<(u8, Bool)>,
) {
  for figure in ["$5", "$6", "US$6", "-$6", "6$", "$.50", "$1.500", "$1, 000", "about $6", "€6"] {
    for words in [
      "five dollars", "over five", "five euros", "minus five", "US$ Five", "a hundered five",
    ] {
      for pair in ["{words} ({figure})", "{figure} ({words})", "{figure}, or {words}"] {
        text = "{put_together(before.first_items(3))}{pair}{put_together(after.first_items(3))}"
        markdown = escaped(text)
        (expected, found) = (findings_in(text), findings_in(markdown))
        expect found.map(finding => copy finding.message) == messages(text)
        for at, finding in found {
          plain = expected[at]
          expect markdown[finding.offset..].trim_prefix("$")
            == escaped(text[plain.offset..].trim_prefix("$"))
          expect pasted(markdown, finding).map(unescaped) == pasted(text, plain)
          if plain.quote.has('$') {
            expect pasted(markdown, finding) == pasted(text, plain).map(escaped)
          }
        }
      }
    }
  }
}

table Qualifier | text: Str {
  exact         | ""
  about         | "about "
  nearly        | "nearly "
  over          | "over "
}

test "a correction settles its pair" (
  said: i16,
  shown: u32,
  bottom: u8,
  is_words_first: Bool,
  qualifiers: (Qualifier, Qualifier),
  units: (Measure, Measure),
) {
  for divisor in [1, 100, Int(bottom) + 1] {
    in_words = Amount { number: try ratio.of(said).divided_by(ratio.of(divisor)), unit: units.0 }
    number = try ratio.of(shown).divided_by(ratio.of(divisor))
    for unit in [units.0, units.1] {
      words = qualifiers.0.text + write_words.write(in_words, write_words.Style {})
      digits = qualifiers.1.text
        + write_figures.write(Amount { number, unit }, write_figures.plain_style())
      text = if is_words_first { "{words} ({digits})" } else { "{digits} ({words})" }
      for finding in findings_in(text) {
        expect finding.corrections.size
          >= if finding.kind is :agreement | :near_pair { 0 } else { 2 }
        for correction in finding.corrections {
          corrected = text.replace(finding.quote, correction.wording)
          expect findings_in(corrected).map(again => again.kind) == [:agreement]
        }
      }
    }
  }
}

test "digits aren't split at a separator that English doesn't use" {
  expect messages("It is 1 234,567.") == ["ambiguous digit separators in 1 234,567"]
  expect messages("1·500 (five hundred)") == ["ambiguous digit separators in 1·500"]
  expect messages("1·5 (one point five)") == ["the words and the figures agree"]
}

test "a sum that has lost a digit isn't taken for a list or a clause" {
  expect messages("1,50,00 shares") == ["ambiguous digit separators in 1,50,00"]
  expect messages("1,23,45 crore") == ["ambiguous digit separators in 1,23,45"]
}

test "a currency that's named twice doesn't hide its pair" {
  expect messages("$5 (five dollars USD)") == ["the words and the figures agree"]
  expect messages("five dollars USD (€6)") == ["the words say $5, but the figures say €6"]
  expect messages("Five Dollars (USD $6)") == ["the words say $5, but the figures say $6"]
}

test "a slip in a last lakh or crore isn't taken for a noun" {
  text = each("two lkah rupees (Rs. 2)", "Rupees Two Crroe (Rs. 2)", "twenty lkah (20)")
  expect messages(text) == ["the words can't be read as one amount"]
}

test "the wording for unreadable words keeps their capitals" {
  expect wordings("Five Thousnad Dollars ($5,000)") == ["Five Thousand Dollars ($5,000)"]
  expect wordings("ONE MILION TWO HUNDRED (200)") == ["TWO HUNDRED (200)"]
}

expect wordings("the 1.000th time") == ["1,000", "1"]
