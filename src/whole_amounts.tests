// However an amount is phrased, all of it is judged, and a correction replaces all of it. Coins,
// fractions and words that run together have files of their own.
import server/scenarios
import ./amount { Unit }
import ./command { report_on, with_tool }
import ./findings { Kind }
import ./helpers {
  Small, expect_all_judged, expect_either_order, expect_whole, in_digits, in_sentence, kinds,
  outline, spelt,
}
import ./spell { Manner }

const dollars = Unit.money(:dollar)

test "an amount needn't start with a number, whatever word comes before it" (end: Small) {
  last = spelt(end)

  // The words, and what all of them and their end come to, in cents.
  forms: List<(Text, Int, Int)> = [
    ("a dollar and {last} cents", 100 + end, end),
    ("a dollar {last}", 100 + end, end * 100),
    ("hundred and {last} dollars", (100 + end) * 100, end * 100),
    ("hundred {last} thousand dollars", (100 + end) * 100_000, end * 100_000),
    ("hundred thousand dollars", 10_000_000, 100_000),
    ("half million dollars", 50_000_000, 100_000_000),
    ("half-million dollars", 50_000_000, 100_000_000),
    ("quarter million dollars", 25_000_000, 100_000_000),
    ("quarter of a million dollars", 25_000_000, 100_000_000),
  ]

  for (words, all, tail) in forms {
    (right, wrong) = (in_digits(all, 100, dollars), in_digits(tail, 100, dollars))
    expect_all_judged(words, right, wrong)
    for before in ["the", "that", "the first", "each", "any other"] {
      expect outline(in_sentence("{before} {words} ({right})"))
        == [(:agreement, "{words} ({right})")]
      expect outline(in_sentence("{before} {words} ({wrong})"))
        == [(:disagreement, "{words} ({wrong})")]
    }
  }
}

test "a figure is judged with all of its parts, its scale and its sign" (high: Small, low: Small) {
  // The figure, its currency, and what all of it and a part of it come to, in hundredths.
  forms: List<(Text, Text, Int, Int)> = [
    ("Rs. {high} crore {low} lakh", "rupees", (high * 100 + low) * 10_000_000, low * 10_000_000),
    ("Rs. {high} lakh and {low} thousand", "rupees", (high * 100 + low) * 100_000, low * 100_000),
    (
      "{high} crore, 2 lakh {low} thousand rupees",
      "rupees",
      (high * 10_000 + 200 + low) * 100_000,
      low * 100_000,
    ),
    ("${high} million {low} thousand", "dollars", (high * 1000 + low) * 100_000, low * 100_000),
    ("{high} dollars and {low} cents", "dollars", high * 100 + low, low),
    ("Rs. {high} and {low} paise", "rupees", high * 100 + low, low),
    ("Rs {high}L", "rupees", high * 10_000_000, high * 100),
    ("Rs {high} crs", "rupees", high * 1_000_000_000, high * 100),
    ("${high} mil", "dollars", high * 100_000_000, high * 100),
    ("€{high} mln", "euros", high * 100_000_000, high * 100),
    ("€{high} bln", "euros", high * 100_000_000_000, high * 100),
  ]

  for (figure, name, all, some_of) in forms {
    for (hundredths, kind) in [(all, Kind.agreement), (some_of, Kind.disagreement)] {
      words = "{spelt(hundredths / 100)} {name} and {hundredths % 100}/100"
      expect_either_order(words, figure, kind)
    }
  }

  for mark in ["|", "≈", "—", ";", "\{", "(", "=", " "] {
    expect kinds(in_sentence("x{mark}-{high} ({spelt(high)})")) == [:disagreement]
    expect kinds(in_sentence("x{mark}-{high} (minus {spelt(high)})")) == [:agreement]
  }
}

test "a comma after hundred changes nothing in words that are one number" (
  n: u32,
  end: Small,
  manner: Manner,
) {
  (hundreds, last) = (Int(n) * 1000 + 100 * (1 + Int(n) % 9), spelt(end))
  first = spelt(hundreds, manner)

  // The words, and what all of them and their end come to, in cents.
  forms: List<(Text, Int, Int)> = [
    ("{spelt(hundreds + end, manner)} dollars", (hundreds + end) * 100, end * 100),
    ("two hundred {last} thousand dollars", (200 + end) * 100_000, end * 100_000),
    ("two hundred thousand {last} dollars", (200_000 + end) * 100, (1000 + end) * 100),
    ("{first} and {end}/100 dollars", hundreds * 100 + end, end),
    ("{first} and three quarters dollars", hundreds * 100 + 75, 75),
    ("{first} and a half dollars", hundreds * 100 + 50, 50),
    ("{first} point five dollars", hundreds * 100 + 50, 50),
  ]

  for (words, all, tail) in forms {
    with_commas = words.replace("hundred ", "hundred, ")
    (right, wrong) = (in_digits(all, 100, dollars), in_digits(tail, 100, dollars))
    expect_all_judged(with_commas, right, wrong)
    if words.contains("hundred {last}") {
      expect_whole("{with_commas.replace("hundred", "hundered")} ({wrong})", :unreadable)
    }
  }

  expect_whole("one hundred, and twenty-first (121st)", :agreement)
  expect outline(in_sentence("the hundred, {last} ({end})"))
    == [(:disagreement, "hundred, {last} ({end})")]
}

test "a comma after hundred ends words that wouldn't be one number without it" {
  (before, pair) = each(
    ("one hundred", "two hundred (200)"),
    ("one hundred", "and two hundred thousand (200,000)"),
    ("five thousand two hundred", "three thousand (3,000)"),
    ("one million two hundred", "five million (5,000,000)"),
    ("five hundred", "one third (1/3)"),
    ("five hundred", "a thousand (1,000)"),
  )

  expect outline(in_sentence("{before}, {pair}")) == [(:agreement, copy pair.trim_prefix("and "))]
}

test "and, however it's written, joins the end of an amount to its start" (
  hundreds: u16,
  end: Small,
  is_indian: Bool,
) {
  start = (Int(hundreds) + 1) * 100
  (first, last) = (spelt(start, Manner { is_indian }), spelt(end))
  (dollar, rupee) = (Unit.money(:dollar), Unit.money(:rupee))

  // The words, with a + for "and", and what all of them and their end come to, in hundredths.
  forms: List<(Text, Unit, Int, Int)> = [
    ("{first}+{last}", :plain, (start + end) * 100, end * 100),
    ("{first} dollars+{last} cents", dollar, start * 100 + end, end),
    ("{first} dollars+no cents", dollar, start * 100, 0),
    ("{first}+{end}/100 dollars", dollar, start * 100 + end, end),
    ("{first} dollars+{end}/100", dollar, start * 100 + end, end),
    ("Rupees {first}+{last} Paise", rupee, start * 100 + end, end),
    ("Rupees {first}+Paise {last}", rupee, start * 100 + end, end * 100),
    ("{first}+three quarters percent", :percent, start * 100 + 75, 75),
    ("{last}+a half percent", :percent, end * 100 + 50, 50),
    ("{last} million+a half dollars", dollar, end * 100_000_000 + 50_000_000, 50),
  ]

  for (form, unit, all, tail) in forms {
    for joint in [" and ", "-and-", " & ", "-&-", "&"] {
      words = form.replace("+", joint)
      expect_either_order(words, in_digits(all, 100, unit), :agreement)
      expect_either_order(words, in_digits(tail, 100, unit), :disagreement)
    }
  }
}

test "the start of an amount in words isn't dropped" {
  text = each(
    "a dollar and fifty cents ($0.50)",
    "the half million dollars ($1,000,000)",
    "quarter of a million (1,000,000)",
    "the hundred and fifty dollars ($50)",
    "one in every five (5%)",
    "one and one-half of one percent (1%)",
  )

  expect kinds(text) == [:disagreement]
}

test "words aren't cut short at their coins or at a fraction" {
  wrong = each(
    "£5 in words: five pounds fifty",
    "five dollars and one half of one cent ($0.005)",
    "five dollars and a half ($0.50)",
    "one crore two and a half lakh (1,00,000)",
    "a million and a quarter (1,000,000.25)",
  )

  expect kinds(wrong) == [:disagreement]
  expect kinds("Rs. 550.25 (Rupees Five Hundred and Fifty Paise Twenty Five Only)") == [:agreement]
}

test "a figure isn't judged by a part of it" {
  text = each(
    "Rs. 1 crore 25 lakh (Rupees Twenty Five Lakh)",
    "5 dollars and 50 cents (fifty cents)",
    "$5 mil (five dollars)",
    "Rs 5L (Rupees Five)",
    "|-$5 (five dollars)|",
  )

  expect kinds(text) == [:disagreement]
}

test "an ampersand continues an amount, and doesn't join two pairs" with scenarios {
  with_tool(() => {
    input = """
      Pay Five Thousand Dollars & Fifty Cents ($5,000.50).
      Pay Five Thousand & 50/100 Dollars ($5,000.50).
      Allow five (5) & ten (10) days.

      """
    expected = """
      <stdin>:1:5: the words and the figures agree
        found: Five Thousand Dollars & Fifty Cents ($5,000.50)
      <stdin>:2:5: the words and the figures agree
        found: Five Thousand & 50/100 Dollars ($5,000.50)
      <stdin>:3:7: the words and the figures agree
        found: five (5)
      <stdin>:3:18: the words and the figures agree
        found: ten (10)

      """
    expect report_on("--all", input) == (0, expected)
  })
}

test "words with an ampersand are corrected whole" with scenarios {
  with_tool(() => {
    input = """
      Pay One Hundred & Fifty Pounds (£50).
      Received Rs. 1,300/- (Rupees One Thousand Two Hundred & Fifty Only).

      """
    expected = """
      <stdin>:1:5: the words say £150, but the figures say £50
        found:                    One Hundred & Fifty Pounds (£50)
        if the words are right:   One Hundred & Fifty Pounds (£150)
        if the figures are right: Fifty Pounds (£50)
      <stdin>:2:10: the words say ₹1,250, but the figures say ₹1,300
        found:                    Rs. 1,300/- (Rupees One Thousand Two Hundred & Fifty Only)
        if the words are right:   Rs. 1,250/- (Rupees One Thousand Two Hundred & Fifty Only)
        if the figures are right: Rs. 1,300/- (Rupees One Thousand Three Hundred Only)

      """
    expect report_on("", input) == (1, expected)
  })
}

test "a comma after hundred continues the amount" with scenarios {
  with_tool(() => {
    input = """
      Pay Two Hundred, Fifty Thousand Dollars ($50,000).

      Pay One Thousand, Five Hundred, and Fifty Dollars ($1,550).

      Lots are of one hundred, two hundred (200) or more.

      """
    expected = """
      <stdin>:1:5: the words say $250,000, but the figures say $50,000
        found:                    Two Hundred, Fifty Thousand Dollars ($50,000)
        if the words are right:   Two Hundred, Fifty Thousand Dollars ($250,000)
        if the figures are right: Fifty Thousand Dollars ($50,000)
      <stdin>:3:5: the words and the figures agree
        found: One Thousand, Five Hundred, and Fifty Dollars ($1,550)
      <stdin>:5:26: the words and the figures agree
        found: two hundred (200)

      """
    expect report_on("--all", input) == (1, expected)
  })
}
