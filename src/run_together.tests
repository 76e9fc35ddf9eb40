// Number words with no space between them are read as if they had one.
import server/scenarios
import ./command { report_on, with_tool }
import ./helpers { Small, expect_either_order, expect_whole, in_sentence, outline, spelt, wordings }
import ./spell { Manner }

// Leaves out the spaces that the bits of `closed` pick.
fn run_together(words: Str, closed: u32) -> Text {
  var text = ""
  for at, word in words.replace("-", " ").words().list() {
    if at > 0 and (closed >> (at % 32)) & 1 == 0 { text.push(' ') }
    text.add(word)
  }

  text
}

test "an amount is judged whole, whichever of its spaces are missing" (
  n: u32,
  zeros: u8,
  is_indian: Bool,
  closed: u32,
) {
  number = Int(n) * 10.pow(zeros % 8) + 21
  for gaps in [closed, u32.max_value()] {
    words = run_together(spelt(number, Manner { is_indian }), gaps)
    for typed in ["{words} dollars", "{words.upper_ascii()} DOLLARS"] {
      expect_either_order(typed, "${number}", :agreement)
      for part in [number - number % 10, number - number % 100, number % 100, number + 1] {
        if part != number { expect_either_order(typed, "${part}", :disagreement) }
      }
    }
  }
}

test "a word that holds two numbers never passes for one of them" (first: Small, second: Small) {
  words = run_together("{spelt(first)} {spelt(second)}", u32.max_value())
  if first >= 20 and first % 10 == 0 and second < 10 { return }
  for shown in [first, second] {
    expect_either_order("{words} dollars", "${shown}", :unreadable)
    expect wordings(in_sentence("{words} ({shown}) days")) == ["{spelt(shown)} ({shown})"]
  }
}

test "a word is split wherever its letters lie" {
  for (words, figure) in [
    ("two lakhsix", "2,00,006"),
    ("two lakhssix", "2,00,006"),
    ("ﬁftyﬁve", "55"),
    ("twen\u{ad}ty\u{ad}five", "25"),
    ("fourtyone", "41"),
  ] {
    expect_either_order(words, figure, :agreement)
    expect_either_order(words, "7", :disagreement)
  }
}

test "a word with anything else in it isn't split, and a slip stays one" {
  expect outline(in_sentence(each("tenant", "someone", "sixtyish", "oneself", "tenfold") + " (5)"))
    == []
  expect_whole("zero point sixten (0.61)", :unreadable)
}

test "a missing space doesn't change the capitals of a correction" {
  expect wordings(in_sentence(each("One Hundred Twentyfive", "OneHundred") + " Dollars ($136)"))[1]
    == "One Hundred Thirty-Six Dollars ($136)"
  expect wordings(in_sentence("Twentyfive dollars ($36)"))[1] == "Thirty-six dollars ($36)"
}

test "a pair that starts inside a word doesn't pass" {
  before = each("five million", "5", "a few")
  expect outline(in_sentence("{before} hundredfifty (50)")) == [(:unreadable, "fifty (50)")]
}

test "number words that run together are read as if they were spaced" with scenarios {
  with_tool(() => {
    input = """
      Pay One Hundred Twentyfive Dollars ($100).

      Pay Two Hundred FiftyThousand Dollars ($250,000).

      Reply within twentyfive (30) days.

      """
    expected = """
      <stdin>:1:5: the words say $125, but the figures say $100
        found:                    One Hundred Twentyfive Dollars ($100)
        if the words are right:   One Hundred Twentyfive Dollars ($125)
        if the figures are right: One Hundred Dollars ($100)
      <stdin>:3:5: the words and the figures agree
        found: Two Hundred FiftyThousand Dollars ($250,000)
      <stdin>:5:14: the words say 25, but the figures say 30
        found:                    twentyfive (30)
        if the words are right:   twentyfive (25)
        if the figures are right: thirty (30)

      """
    expect report_on("--all", input) == (1, expected)
  })
}
