// A correction that's pasted over the text that was found has to settle its pair.
import server/scenarios
import ./amount { Amount }
import ./command { report_on, with_tool }
import ./english
import ./helpers { Measure, findings_in, only_finding, outline, pasted, put_together, wordings }
import ./ratio
import ./write_figures
import ./write_words

// Ways that people write a sum, which the program doesn't write itself, with the currency's sign.
const sums: List<(Text, Text)> = [
  ("Five Thousand Dollars and 00/100 Cents", "$"),
  ("Five Thousand Dollars and 50/100 Dollars", "$"),
  ("five thousand dollars & xx/100", "$"),
  ("five thousand dollars and 5/100ths of a dollar", "$"),
  ("FIVE THOUSAND AND NO/100 DOLLARS", "$"),
  ("five thousand dollars and no cents", "$"),
  ("five thousand dollars, 50 cents", "$"),
  ("five dollars and 1/2 cent", "$"),
  ("fifty hundred dollars", "$"),
  ("half a million dollars", "$"),
  ("a million and a half dollars", "$"),
  ("a dozen dollars", "$"),
  ("one-tenth of one cent", "$"),
  ("point five of a dollar", "$"),
  ("one milion two hundred dollars and 00/100 cents", "$"),
  ("five thousand, two hundred euros", "€"),
  ("five pounds fifty", "£"),
  ("minus five pounds fifty", "£"),
  ("fourty pence", "£"),
  ("Rupees Five Lakhs and Paise Ten", "₹"),
  ("two lacs rupees fifty paise", "₹"),
]

// None of these agrees with any of the sums.
fn figures_in(sign: Str) -> List<Text> {
  numbers = ["7,100.00", "1", "0.07", "12,34,567", "33 1/3", "2.5 million", "1.700", "13,5"]
  numbers.map(number => "{sign}{number}") + ["-{sign}1,000,001.01"]
}

// Expects that the two halves are one amount, to a reader that shares nothing with the program and
// refuses any word that's left over.
fn expect_one_amount(words: Str, figure: Str) {
  said = english.read_words(words) else panic("these words aren't one amount: {words}")
  shown = english.read_figures(figure) else panic("these figures aren't one amount: {figure}")
  expect english.are_same(said, shown)
}

test "new words replace all of the old ones, and say what the figures do" {
  (words, sign) = sums[each(0..sums.size)]
  for figure in figures_in(sign) + ["৳6", "¥600", "51 cents"] {
    finding = only_finding("It is {words} ({figure}).")
    expect finding.quote == "{words} ({figure})"
    rewritten = finding.corrections.filter(found => found.condition != "the words are right")
    expect not rewritten.is_empty()
    for correction in rewritten {
      (said, some(shown)) = correction.wording.cut_text(" (") else panic("the bracket is gone")
      expect_one_amount(said, shown.trim_suffix(")"))
    }
  }
}

// W stands for the words, and F for the figure.
const layouts: List<Text> = [
  "W (F)",
  "F (W only)",
  "W [F]",
  "F [W]",
  "about W (F)",
  "W (over F)",
  "F (nearly W)",
  "W (i.e. F)",
  "W (not more than F)",
]

test "each correction of a sum that's phrased by hand is one pair that agrees" {
  (words, sign) = sums[each(0..sums.size)]
  for layout in layouts {
    for figure in figures_in(sign) {
      pair = layout.replace("F", figure).replace("W", words)
      finding = only_finding("It is {pair}.")
      expect finding.quote == pair and finding.kind is not :agreement
      for correction in finding.corrections {
        expect outline("It is {correction.wording}.") == [(:agreement, correction.wording)]
      }
    }
  }
}

test "a wording is set apart from a neighbor that it would join" {
  expect wordings("On May 5 about 600 (five hundred)")[0] == "exactly 500 (five hundred)"
  expect wordings("in row twenty about five (6)")[1] == "exactly six (6)"
  expect wordings("6 in words: half and 50/100")[1] == "6 in words: six exactly"
  expect wordings("cost~5 (six)")[0] == ": 6 (six)"
  expect wordings("On May 5 12,5") == ["exactly 125", "12.5"]
  expect wordings("$1,7 701 times") == ["$17 exactly", "$1.70"]
}

test "a pair is written afresh if its own words can't settle it" {
  expect wordings("one lakh half (5)")[1] == "five (5)"
}

test "a wording isn't changed just because it's no longer taken for a pair" {
  expect wordings("twenty shares (5)") == ["twenty shares (20)", "five shares (5)"]
}

test "a qualifier is copied whole, however it's joined to its amount" {
  qualifier =
    each("over", "nearly", "about", "just over") + each(" ", "-", "\u{2011}", "-\n", "\u{a0}")
  for figure in ["$400", "-$400", "400", "1.700"] {
    for pair in [
      "{qualifier}five hundred dollars ({figure})",
      "{qualifier}400 (minus five dollars)",
    ] {
      finding = only_finding(pair)
      for correction in finding.corrections {
        expect outline(correction.wording) == [(:agreement, correction.wording)]
      }
    }
  }
}

test "no correction of any jumble is flagged again once it's pasted" (
  outer: List<(u8, Bool)>,
  inner: List<(u8, Bool)>,
) {
  (before, after) = (put_together(outer.first_items(4)), put_together(outer.last_items(2)))
  (left, right) = (put_together(inner.first_items(1)), put_together(inner.last_items(1)))
  for pair in [
    " ({put_together(inner)})",
    " five ({left}6{right})",
    "6 ({left} five {right})",
    "about five {left} (60{right})",
    "~600 ({left} five hundred)",
    "60 in words: over five {right}",
  ] {
    text = "{before}{pair}{after}"
    for finding in findings_in(text) {
      // Digits that stand alone have no pair to settle.
      if finding.corrections.any(found => found.condition.starts_with("it means")) { continue }
      for at, corrected in pasted(text, finding) {
        end = finding.offset + finding.corrections[at].wording.size
        for again in findings_in(corrected) {
          is_elsewhere = again.offset + again.quote.size <= finding.offset or end <= again.offset
          expect is_elsewhere or again.kind is :agreement | :near_pair
        }
      }
    }
  }
}

table Qualifier | text: Str {
  exact         | ""
  about         | "about "
  nearly        | "nearly "
  over          | "over "
}

test "a correction settles its pair" (
  said: i16,
  shown: u32,
  bottom: u8,
  is_words_first: Bool,
  qualifiers: (Qualifier, Qualifier),
  units: (Measure, Measure),
) {
  for divisor in [1, 100, Int(bottom) + 1] {
    in_words = Amount { number: try ratio.of(said).divided_by(ratio.of(divisor)), unit: units.0 }
    number = try ratio.of(shown).divided_by(ratio.of(divisor))
    for unit in [units.0, units.1] {
      words = qualifiers.0.text + write_words.write(in_words, write_words.Style {})
      digits = qualifiers.1.text
        + write_figures.write(Amount { number, unit }, write_figures.plain_style())
      text = if is_words_first { "{words} ({digits})" } else { "{digits} ({words})" }
      for finding in findings_in(text) {
        expect finding.corrections.size
          >= if finding.kind is :agreement | :near_pair { 0 } else { 2 }
        for correction in finding.corrections {
          corrected = text.replace(finding.quote, correction.wording)
          expect findings_in(corrected).map(again => again.kind) == [:agreement]
        }
      }
    }
  }
}

test "a wording fits its other half, its emphasis and its neighbors" with scenarios {
  with_tool(() => {
    input = """
      We sold half a million shares (0.4m).

      Pay **five thousand** dollars ($6,000).

      On May 5 about 600 (five hundred) came.

      """
    expected = """
      <stdin>:1:9: the words say 500,000, but the figures say 400,000
        found:                    half a million shares (0.4m)
        if the words are right:   half a million shares (500,000)
        if the figures are right: four hundred thousand shares (400,000)
      <stdin>:3:7: the words say $5,000, but the figures say $6,000
        found:                    five thousand** dollars ($6,000)
        if the words are right:   five thousand** dollars ($5,000)
        if the figures are right: six thousand dollars** ($6,000)
      <stdin>:5:10: the words say 500, but the figures say about 600 (up to 5% either way)
        found:                                    about 600 (five hundred)
        if the words are right:                   exactly 500 (five hundred)
        if the words are right and "about" stays: about 500 (five hundred)
        if the figures are right:                 about 600 (about six hundred)

      """
    expect report_on("", input) == (1, expected)
  })
}
