// A correction that's pasted over the text that was found has to settle its pair.
import ./english
import ./helpers { kinds, only_finding, outline, spelt, wordings }

// Ways that people write a sum, which the program doesn't write itself, with the currency's sign.
const sums: List<(Text, Text)> = [
  ("Five Thousand Dollars and 00/100 Cents", "$"),
  ("Five Thousand Dollars and 50/100 Dollars", "$"),
  ("five thousand dollars & xx/100", "$"),
  ("five thousand dollars and 5/100ths of a dollar", "$"),
  ("FIVE THOUSAND AND NO/100 DOLLARS", "$"),
  ("five thousand dollars and no cents", "$"),
  ("five thousand dollars, 50 cents", "$"),
  ("five dollars and 1/2 cent", "$"),
  ("fifty hundred dollars", "$"),
  ("half a million dollars", "$"),
  ("a million and a half dollars", "$"),
  ("a dozen dollars", "$"),
  ("one-tenth of one cent", "$"),
  ("point five of a dollar", "$"),
  ("one milion two hundred dollars and 00/100 cents", "$"),
  ("five thousand, two hundred euros", "€"),
  ("five pounds fifty", "£"),
  ("minus five pounds fifty", "£"),
  ("fourty pence", "£"),
  ("Rupees Five Lakhs and Paise Ten", "₹"),
  ("two lacs rupees fifty paise", "₹"),
]

// None of these agrees with any of the sums.
fn figures_in(sign: Str) -> List<Text> {
  numbers = ["7,100.00", "1", "0.07", "12,34,567", "33 1/3", "2.5 million", "1.700", "13,5"]
  numbers.map(number => "{sign}{number}") + ["-{sign}1,000,001.01"]
}

// Expects that the two halves are one amount, to a reader that shares nothing with the program and
// refuses any word that's left over.
fn expect_one_amount(words: Str, figure: Str) {
  said = english.read_words(words) else panic("these words aren't one amount: {words}")
  shown = english.read_figures(figure) else panic("these figures aren't one amount: {figure}")
  expect english.are_same(said, shown)
}

test "new words replace all of the old ones, and say what the figures do" {
  (words, sign) = sums[each(0..sums.size)]
  for figure in figures_in(sign) + ["৳6", "¥600", "51 cents"] {
    finding = only_finding("It is {words} ({figure}).")
    expect finding.quote == "{words} ({figure})"
    rewritten = finding.corrections.filter(found => found.condition != "the words are right")
    expect not rewritten.is_empty()
    for correction in rewritten {
      (said, some(shown)) = correction.wording.cut_text(" (") else panic("the bracket is gone")
      expect_one_amount(said, shown.trim_suffix(")"))
    }
  }
}

// W stands for the words, and F for the figure.
const layouts: List<Text> = [
  "W (F)",
  "F (W only)",
  "W [F]",
  "F [W]",
  "about W (F)",
  "W (over F)",
  "F (nearly W)",
  "W (i.e. F)",
  "W (not more than F)",
]

test "each correction of a sum that's phrased by hand is one pair that agrees" {
  (words, sign) = sums[each(0..sums.size)]
  for layout in layouts {
    for figure in figures_in(sign) {
      pair = layout.replace("F", figure).replace("W", words)
      finding = only_finding("It is {pair}.")
      expect finding.quote == pair and finding.kind is not :agreement
      for correction in finding.corrections {
        expect outline("It is {correction.wording}.") == [(:agreement, correction.wording)]
      }
    }
  }
}

test "pence with no name are judged with their pounds, whatever starts the bracket" {
  figure = each("(about £5.50)", "[£5.50]", "(550p)", "(5.50 pounds)")
  expect kinds("five pounds fifty {figure}") == [:agreement]
  expect kinds("five pounds fifty {figure.replace("5.", "").replace("55", "5")}") == [:disagreement]
}

test "minus is a sign if the figure has one, whatever comes before that" {
  pair = "minus five dollars " + each("(-$5)", "(i.e. -$5)", "(not more than -$5)")
  expect kinds("a balance reading {pair}") == [:agreement]
}

test "a wording is set apart from a neighbor that it would join" {
  expect wordings("On May 5 about 600 (five hundred)")[0] == "exactly 500 (five hundred)"
  expect wordings("in row twenty about five (6)")[1] == "exactly six (6)"
  expect wordings("6 in words: half and 50/100")[1] == "6 in words: six exactly"
  expect wordings("cost~5 (six)")[0] == ": 6 (six)"
  expect wordings("On May 5 12,5") == ["exactly 125", "12.5"]
  expect wordings("$1,7 701 times") == ["$17 exactly", "$1.70"]
}

test "a pair is written afresh if its own words can't settle it" {
  expect wordings("one lakh half (5)")[1] == "five (5)"
}

test "a wording isn't changed just because it's no longer taken for a pair" {
  expect wordings("twenty shares (5)") == ["twenty shares (20)", "five shares (5)"]
}

test "a qualifier is copied whole, however it's joined to its amount" {
  qualifier =
    each("over", "nearly", "about", "just over") + each(" ", "-", "\u{2011}", "-\n", "\u{a0}")
  for figure in ["$400", "-$400", "400", "1.700"] {
    for pair in [
      "{qualifier}five hundred dollars ({figure})",
      "{qualifier}400 (minus five dollars)",
    ] {
      finding = only_finding(pair)
      for correction in finding.corrections {
        expect outline(correction.wording) == [(:agreement, correction.wording)]
      }
    }
  }
}

fn in_title_case(text: Str) -> Text {
  var cased = ""
  for at, letter in text.bytes {
    is_first = at == 0 or text[at - 1] is ' ' | '-'
    cased.push(if is_first { letter.upper_ascii() } else { letter })
  }

  cased.replace(" And ", " and ")
}

type Capitals = lower | sentence | title | upper | only_name | all_but_name

fn with_capitals(text: Str, capitals: Capitals) -> Text {
  match capitals {
    :lower => text
    :sentence => text[..1].upper_ascii() + text[1..]
    :title => in_title_case(text)
    :upper => text.upper_ascii()
    :only_name => text.replace("dollar", "Dollar")
    :all_but_name => in_title_case(text).replace("Dollar", "dollar")
  }
}

test "new words have the capitals of the unreadable ones that they replace" (
  n: u32,
  capitals: Capitals,
) {
  right = with_capitals("{spelt(Int(n) + 2)} dollars", capitals)
  figure = "${(Int(n) + 2).with_commas()}"
  for unreadable in [
    "five thousnad dollars",
    "one milion two hundred dollars",
    "a hundered and fifty dollars",
    "half a milion five hundred dollars",
    "one million thousand dollars",
  ] {
    typed = with_capitals(unreadable, capitals)
    for layout in ["{typed} ({figure})", "about {typed} ({figure} each)"] {
      expect wordings(layout) == [layout.replace(typed, right)]
    }
  }

  for unreadable in ["five thousnad dollars", "five five hundred dollars"] {
    expect wordings("{figure} ({with_capitals(unreadable, capitals)})") == ["{figure} ({right})"]
  }

  expect wordings("{with_capitals("one milion two dollars", capitals)} ($1.500)")[0]
    == "{with_capitals("one thousand five hundred dollars", capitals)} ($1,500)"
}
