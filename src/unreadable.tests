// A pair with a half that can't be read is reported, and corrected from its other half.
import server/scenarios
import ./command { report_on, with_tool }
import ./helpers { findings_in, messages, only_finding, spelt, wordings }
import ./mentions
import ./style_sheet
import ./tokens { tokenize }

fn is_garbled(text: Str) -> Bool {
  tokens = tokenize(text)
  find(tokens, mentions.find(tokens, style_sheet.parse(""))) is not none
}

test "a half that's one slip from an amount is garbled" {
  text = each(
    "$500 (five five hundred dollars)",
    "1,000 (one thousnad)",
    "Rs. 500/- (Rupees Five Hundered Only)",
    "five hundred dollars ($500. 50)",
    "$150 (one hundred & fity dollars)",
    "five thousnad (5,000)",
    "five thousnad & fity (5,050)",
    "one thousand five hundered dollars ($1,500)",
    "ten thousand (10 00)",
  )

  expect is_garbled(text)
}

test "a bracket that says something else isn't garbled" {
  text = each(
    "$500 (ten percent)",
    "$500 (two years only)",
    "500 (one or two)",
    "three (12, 15, 19)",
    "five hundred (2019-2020)",
    "$500 ()",
  )

  expect not is_garbled(text)
}

expect not is_garbled(
  each("twenty cores (20)", "two labs (Rs. 50,000)", "five rupees lab fee (Rs. 5)")
)

test "a half that can't be read is reported" {
  words = only_finding("$1,500 (one thousand fve hundred dollars)")
  expect words.message == "the words can't be read as one amount"
  expect words.corrections[0].wording == "$1,500 (one thousand five hundred dollars)"

  digits = only_finding("one thousand (1, 000)")
  expect digits.message == "the figures can't be read as one amount"
  expect digits.corrections[0].wording == "one thousand (1,000)"
}

test "a stray piece of a number isn't taken for a noun" {
  text = each(
    "five thousnad (5)",
    "one million thousand (1,000,000)",
    "100 (one hundred million million)",
  )
  expect messages(text) == ["the words can't be read as one amount"]
  expect findings_in("five thousnad (5,000)")[0].corrections[0].wording == "five thousand (5,000)"
}

test "the wording for unreadable words keeps their capitals" {
  expect wordings("Five Thousnad Dollars ($5,000)") == ["Five Thousand Dollars ($5,000)"]
  expect wordings("ONE MILION TWO HUNDRED (200)") == ["TWO HUNDRED (200)"]
}

fn in_title_case(text: Str) -> Text {
  var cased = ""
  for at, letter in text.bytes {
    is_first = at == 0 or text[at - 1] is ' ' | '-'
    cased.push(if is_first { letter.upper_ascii() } else { letter })
  }

  cased.replace(" And ", " and ")
}

type Capitals = lower | sentence | title | upper | only_name | all_but_name

fn with_capitals(text: Str, capitals: Capitals) -> Text {
  match capitals {
    :lower => text
    :sentence => text[..1].upper_ascii() + text[1..]
    :title => in_title_case(text)
    :upper => text.upper_ascii()
    :only_name => text.replace("dollar", "Dollar")
    :all_but_name => in_title_case(text).replace("Dollar", "dollar")
  }
}

test "new words have the capitals of the unreadable ones that they replace" (
  n: u32,
  capitals: Capitals,
) {
  right = with_capitals("{spelt(Int(n) + 2)} dollars", capitals)
  figure = "${(Int(n) + 2).with_commas()}"
  for unreadable in [
    "five thousnad dollars",
    "one milion two hundred dollars",
    "a hundered and fifty dollars",
    "half a milion five hundred dollars",
    "one million thousand dollars",
  ] {
    typed = with_capitals(unreadable, capitals)
    for layout in ["{typed} ({figure})", "about {typed} ({figure} each)"] {
      expect wordings(layout) == [layout.replace(typed, right)]
    }
  }

  for unreadable in ["five thousnad dollars", "five five hundred dollars"] {
    expect wordings("{figure} ({with_capitals(unreadable, capitals)})") == ["{figure} ({right})"]
  }

  expect wordings("{with_capitals("one milion two dollars", capitals)} ($1.500)")[0]
    == "{with_capitals("one thousand five hundred dollars", capitals)} ($1,500)"
}

test "each kind of unreadable half is reported, with the other half's wording" with scenarios {
  with_tool(() => {
    input = """
      Pay one thousand (1, 000).

      Pay one thousnad two hundred (1, 200).

      Pay $1,500 (one thousand fve hundred dollars).

      Pay twofifty (250).

      Pay ten dollars and fifty euro cents (€0.50).

      """
    expected = """
      <stdin>:1:5: the figures can't be read as one amount
        found:                  one thousand (1, 000)
        if the words are right: one thousand (1,000)
      <stdin>:3:5: the words can't be read as one amount
        found: one thousnad two hundred (1, 200)
      <stdin>:5:5: the words can't be read as one amount
        found:                    $1,500 (one thousand fve hundred dollars)
        if the figures are right: $1,500 (one thousand five hundred dollars)
      <stdin>:7:5: the words can't be read as one amount
        found:                    twofifty (250)
        if the figures are right: two hundred fifty (250)
      <stdin>:9:5: the words can't be read as one amount
        found:                    ten dollars and fifty euro cents (€0.50)
        if the figures are right: fifty cents (€0.50)

      """
    expect report_on("", input) == (1, expected)
  })
}
