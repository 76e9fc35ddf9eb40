// A pair with a slip in a number word is unreadable, and its correction leaves no slip behind.
import server/scenarios
import ./command { report_on, with_tool }
import ./helpers {
  Slip, Small, expect_either_order, expect_whole, in_digits, in_sentence, judged, kinds, messages,
  only_finding, outline, spelt, with_slip, wordings,
}
import ./spell { Manner }
import ./tokens { tokenize }
import ./vocabulary { value_of }

// These are the slips of `with_slip` that are words themselves, or may well be meant as they stand.
const words_of_their_own: List<Text> = [
  "on", "to", "tow", "tree", "there", "our", "for", "fur", "even", "seen", "tn",
  "fort", "eight", "ninty",
]

// Returns the word with a slip in it, if it's a small number word and the slip makes no other word.
fn mistyped(word: Str, slip: Slip, position: u8) -> Text? {
  typed = with_slip(word, slip, position)
  if value_of(word) is none or typed == word or words_of_their_own.has(typed) { return none }
  if value_of(typed) is none { typed } else { none }
}

fn labeled_wordings(text: Str) -> List<Text> {
  only_finding(text).corrections.map(found => "{found.condition}: {found.wording}")
}

test "a slip in any small word of a sum makes all of the words unreadable" (
  number: u32,
  manner: Manner,
  slip: Slip,
  position: u8,
) {
  correct = spelt(number, manner).replace("-", " ").words().map(word => copy word)
  for at, word in correct {
    typed = mistyped(word, slip, position) else continue
    words = (copy correct[..at] + [typed] + copy correct[at + 1..]).join(" ")

    // The whole number, and what's before and after the slip.
    for shown in [Int(number), Int(number) - Int(number) % 100, Int(number) % 10] {
      for (name, figure) in [("dollars", "${shown}"), ("percent", "{shown}%")] {
        expect_either_order("{words} {name}", figure, :unreadable)
        expect labeled_wordings("{words} {name} ({figure})").size == 1
        expect_whole("about {words.replace(" ", "-")} {name} ({figure} per month)", :unreadable)
        expect_whole("{figure} in words: {words} {name}", :unreadable)
      }
    }
  }
}

test "with no scale or unit after it, a slip counts unless it's in one to ten" {
  (index, slip, position) = (each(0..28), each(Slip.all), u8(each(0..9)))
  value = if index < 20 { index } else { (index - 18) * 10 }
  typed = mistyped(spelt(value), slip, position) else return

  // "Eightx" is a slip in "eighty" too.
  if 1 <= value <= 10 and typed != "eightx" {
    expect outline(in_sentence("{typed} (60) days")) == []
    expect outline(in_sentence("twenty {typed} (20)")) == [(:agreement, "twenty {typed} (20)")]
    return
  }

  expect_either_order(typed, "60", :unreadable)
  expect labeled_wordings("{typed} (60) days") == ["the figures are right: sixty (60)"]
  expect labeled_wordings("sixty point {typed} days (60)")
    == ["the figures are right: sixty days (60)"]
}

test "a correction leaves no slip behind, however many there are" (
  high: Small,
  low: Small,
  slip: Slip,
  position: u8,
) {
  // It has "twenty" at least, which counts wherever it stands.
  words = "{spelt(high)} thousand twenty point {spelt(low)}".replace("-", " ")
    .words()
    .map(word => mistyped(word, slip, position) else word)
    .join(" ")
  for typed in [words, words.replace("thousand", "thousnad")] {
    expect labeled_wordings("{typed} (7)") == ["the figures are right: seven (7)"]
    expect labeled_wordings("$7 ({typed} dollars)") == ["the figures are right: $7 (seven dollars)"]
  }

  expect labeled_wordings("$7 in words: twnety thousnad dollars")
    == ["the figures are right: $7 in words: seven dollars"]
}

const everyday: List<Text> = [
  "forth", "fifth", "for", "fine", "sixth", "seventh", "eighth", "fort", "thirsty", "nifty",
  "weighty", "mighty", "hero", "to", "on", "of", "then", "even", "owe", "give", "your", "there",
  "none", "once", "men", "right", "line",
]

test "an everyday word isn't a slip, wherever it stands" {
  word = everyday[each(0..everyday.size)]
  for pair in ["five (5)", "Rupees Fifty (Rs. 50)", "$5 (five dollars)", "hundred and five (105)"] {
    expect outline(in_sentence("{word} {pair}")) == [(:agreement, copy pair)]
  }

  expect judged(in_sentence("{word} (60)")) == []
    and judged(in_sentence("{word} dollars ($60)")) == []
}

test "a slip that isn't in a pair's words changes nothing" {
  expect outline(in_sentence("twnety or so")) == []
  expect kinds(in_sentence("five dollars per twnety days ($6)")) == [:disagreement]
  expect outline(in_sentence("Pay Wen Rupees Five Hundred (Rs. 500)"))
    == [(:agreement, "Rupees Five Hundred (Rs. 500)")]
  expect outline(in_sentence("Pay Wen USD 500 (five hundred)"))
    == [(:agreement, "USD 500 (five hundred)")]
}

// Returns the words at the start of the text, if they have a misspelt scale in the middle.
fn misspelt_in(text: Str) -> Text {
  tokens = tokenize(text)
  found = words.read_to_end(tokens, 0) else return ""
  if found.is_unreadable { text[..tokens[found.end - 1].end] } else { "" }
}

test "the words run to the end of the amount" {
  text = each(
    "one milion, two hundred thousand dollars",
    "a hundered & fifty pounds",
    "half a milion five hundred",
    "two and a half milion five hundred",
    "minus two hundered thousand",
    "one hundered point five percent",
    "one milion two thousnad dollars",
    "Five Thousnad Dollars and Fifty Cents",
    "Five Thousnad and 50/100 Dollars",
    "Rupees Two Lkahs Fifty Thousand and Paise Ten",
    "Two Lacks Fifty Thousand",
    "two lak and fifty",
    "one crroe ten lacks",
    "one core, twenty lakh",
    "one core and five rupees",
  )

  expect misspelt_in("{text} in all") == text
}

expect misspelt_in("two hundered ten labs") == "two hundered ten"
expect misspelt_in("one hundered, five of them new") == "one hundered, five"

test "a slip at the end, a range or an everyday word doesn't join two numbers" {
  text = each(
    "five thousnad dollars",
    "five dollars hundered ten",
    "one milion and two million",
    "one hundered and two hundered",
    "one hundered, five hundred",
    "four cores and eight threads",
    "two labs and five hundred students",
    "one law two years ago",
    "a lake two hundred miles away",
    "one million two billion",
  )

  expect misspelt_in(text) == ""
}

test "a slip in any scale before the last word makes all of the words unreadable" (
  high: u32,
  end: Small,
  manner: Manner,
  slip: Slip,
  position: u8,
  has_many: Bool,
) {
  number = (Int(high) + 1) * 100 + end
  correct = spelt(number, manner).words().list()
  for at, word in correct {
    typed = with_slip(word, slip, position)
    if scale_of(word) is none or scale_of(typed) is not none { continue }
    body = correct[at + 1..]
      .map(next => if has_many and scale_of(next) is not none { "{next}x" } else { copy next })
      .join(" ")
    words = "{correct[..at].join(" ")} {typed} {body}"
    for meant in [number, end] {
      rupees = in_digits(meant, 1, :money(:rupee))
      expect_either_order("{words} rupees", rupees, :unreadable)
      expect_either_order("about Rupees {words} only", rupees, :unreadable)

      // With no rupees in sight, "one core and two" is ordinary English.
      if typed != "core" {
        expect_whole("{words.replace(" ", "-")} ({meant})", :unreadable)
      }

      expect_whole("{words} rupees and ten paise ({rupees})", :unreadable)
      expect_whole("{words} ({rupees}) rupees", :unreadable)
      expect_whole("{rupees} in words: {words} rupees", :unreadable)
    }

    expect_whole("{words} rupees (₹1.500)", :ambiguity)
  }
}

test "a slip in the last scale makes the words unreadable too" (
  count: Small,
  scale: vocabulary.Scale,
  slip: Slip,
  position: u8,
) {
  typed = with_slip(scale.name, slip, position)
  if scale_of(typed) is not none { return }
  words = "{spelt(count)} {typed}"
  for rupees in ["₹{count}", "₹{count}{"0".repeat(scale.zeros)}"] {
    expect_either_order("{words} rupees", rupees, :unreadable)
    expect_either_order("Rupees {words}", rupees, :unreadable)
  }

  if typed != "core" { expect_whole("{words} ({count})", :unreadable) }
}

test "a misspelt scale is replaced with the rest of its amount, and nothing else" {
  expect wordings("two hundered fifty shares (250)") == ["two hundred fifty shares (250)"]
  expect wordings("two hundered fifty dollars (250)") == ["two hundred fifty dollars (250)"]
  expect wordings("two hundered ten Jamaican dollars ($10)") == ["ten Jamaican dollars ($10)"]
  expect wordings("one in two hundered fifty (50%)") == ["fifty percent (50%)"]
  expect wordings("one milion five hundred million thousand (5)") == ["five (5)"]
}

test "a misspelt scale doesn't hide digits that are ambiguous or broken" {
  expect messages("one thousnad two hundred (1.200)")
    == ["ambiguous digit separators in 1.200, and the words can't be read as one amount"]
  expect messages("1.200 (one thousnad two hundred)")
    == ["ambiguous digit separators in 1.200", "the words and the figures weren't compared"]
  expect messages("one thousnad two hundred (1, 200)") == ["the words can't be read as one amount"]
  expect wordings("one thousnad two hundred (1, 200)") == []
}

test "a slip in a last lakh or crore isn't taken for a noun" {
  text = each("two lkah rupees (Rs. 2)", "Rupees Two Crroe (Rs. 2)", "twenty lkah (20)")
  expect messages(text) == ["the words can't be read as one amount"]
}

test "a misspelt scale in the middle makes all of the words unreadable" with scenarios {
  with_tool(() => {
    input = """
      Pay one milion two hundred thousand dollars ($200,000).
      Pay one million two hundered thousand dollars ($1,200,000).

      """
    expected = """
      <stdin>:1:5: the words can't be read as one amount
        found:                    one milion two hundred thousand dollars ($200,000)
        if the figures are right: two hundred thousand dollars ($200,000)
      <stdin>:2:5: the words can't be read as one amount
        found:                    one million two hundered thousand dollars ($1,200,000)
        if the figures are right: one million two hundred thousand dollars ($1,200,000)

      """
    expect report_on("", input) == (1, expected)
  })
}

test "a slip in a small number word makes all of the words unreadable" with scenarios {
  with_tool(() => {
    input = """
      Pay one hundred fiften dollars ($100).
      Pay twnety-five dollars ($5).
      Pay Sevn Hundred Fifty Dollars ($150).
      Pay twenty fvie dollars ($20 each).

      """
    expected = """
      <stdin>:1:5: the words can't be read as one amount
        found:                    one hundred fiften dollars ($100)
        if the figures are right: one hundred dollars ($100)
      <stdin>:2:5: the words can't be read as one amount
        found:                    twnety-five dollars ($5)
        if the figures are right: five dollars ($5)
      <stdin>:3:5: the words can't be read as one amount
        found:                    Sevn Hundred Fifty Dollars ($150)
        if the figures are right: One Hundred Fifty Dollars ($150)
      <stdin>:4:5: the words can't be read as one amount
        found:                    twenty fvie dollars ($20 each)
        if the figures are right: twenty dollars ($20 each)

      """
    expect report_on("", input) == (1, expected)
  })
}

test "a slip counts as any or all of the words, in either half" with scenarios {
  with_tool(() => {
    input = """
      Reply within thrity (60) days.
      Allow one hundred twnety (120) days.
      Pay $25 (twnety dollars).
      Pay Five Thousnad Dollars ($5,000).

      """
    expected = """
      <stdin>:1:14: the words can't be read as one amount
        found:                    thrity (60)
        if the figures are right: sixty (60)
      <stdin>:2:7: the words can't be read as one amount
        found:                    one hundred twnety (120)
        if the figures are right: one hundred twenty (120)
      <stdin>:3:5: the words can't be read as one amount
        found:                    $25 (twnety dollars)
        if the figures are right: $25 (twenty-five dollars)
      <stdin>:4:5: the words can't be read as one amount
        found:                    Five Thousnad Dollars ($5,000)
        if the figures are right: Five Thousand Dollars ($5,000)

      """
    expect report_on("", input) == (1, expected)
  })
}

test "everyday words and known misspellings aren't slips" with scenarios {
  with_tool(() => {
    input = """
      As set forth five (5) days apply.
      We hired twenty men (20).
      The fifth two (2) year term ends.
      Reply within fourty-five (45) days.

      """
    expected = """
      <stdin>:1:14: the words and the figures agree
        found: five (5)
      <stdin>:2:10: the words and the figures agree
        found: twenty men (20)
      <stdin>:3:11: the words and the figures agree
        found: two (2)
      <stdin>:4:14: the words and the figures agree
        found: fourty-five (45)

      """
    expect report_on("--all", input) == (0, expected)
  })
}
