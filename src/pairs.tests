import server/scenarios
import ./command { report_on, with_tool }
import ./findings { Kind }
import ./helpers { Small, expect_either_order, expect_whole, in_sentence, judged, spelt }
import ./style_sheet
import ./tokens { tokenize }

fn pairs_in(text: Str) -> List<Text> {
  tokens = tokenize(text)
  found = mentions.find(tokens, style_sheet.parse(""))
  find(tokens, found).map(pair => copy text[tokens[pair.start()].start..tokens[pair.end - 1].end])
}

test "a bracket that repeats an amount" {
  text = each(
    "five hundred dollars ($600)",
    "$600 (five hundred dollars)",
    "Rs. 5,00,000/- (Rupees Five Lakh Only)",
    "5 (in words: six)",
    "five (6) per cent",
    "nearly three million people (2,950,000)",
    "2,950,000 (nearly three million people)",
    "three business days (4)",
    "two hundred shares of stock (250 shares)",
    "twenty kilometres (25 km)",
    "five percent per annum (6% p.a.)",
    "ten percent of the price (15%)",
    "five hundred dollars ($600, the \"Fee\")",
    "five hundred dollars [$600]",
    "five hundred dollars (€500)",
    "five hundred Jamaican dollars ($600)",
    "one half (40%)",
    "twenty-first (21st)",
  )

  expect pairs_in("It says {text}, I think.") == [text]
}

test "the second half may repeat the words before the first" {
  expect pairs_in("a cap of five (a cap of 6)") == ["five (a cap of 6)"]
  expect pairs_in("not more than five (not more than 6)") == ["five (not more than 6)"]
}

test "each amount is in one pair" {
  expect pairs_in("between one hundred and two hundred (200) (three)") == ["two hundred (200)"]
  expect pairs_in("two (2) thirty [30] day terms") == ["two (2)", "thirty [30]"]
}

test "numbers that don't make a share stay apart" {
  first = each("six in", "one half in", "one dollar in", "one of", "one, in", "one in each")
  expect pairs_in("{first} five (5%)") == ["five (5%)"]
  expect pairs_in("zero in zero (0%)") == ["zero (0%)"]
  expect pairs_in("one in five percent (5%)") == ["five percent (5%)"]
  expect pairs_in("one in about five (5%)") == ["about five (5%)"]
}

test "a bracket that says something else" {
  text = each(
    "Section 5 (two copies)",
    "Table 12 (forty patients)",
    "one week (7 days)",
    "two options (1) buy or (2) sell",
    "twenty of them (5)",
    "twenty people (40%)",
    "twelve shares ($300)",
    "five hundred dollars (10%)",
    "five percent (3% last year)",
    "$500 (about four hundred euros)",
    "120 (two thirds)",
    "three million [12]",
    "21st, or twenty-first",
    "the twenty-first (21) day",
    "the 21st (twenty-one) day",
    "one hundred (100th)",
    "five to ten (5-10)",
    "5 (6)",
  )

  expect pairs_in(text) == []
}

test "a restatement with no bracket" {
  text = each(
    "2,950,000, or nearly three million",
    "nearly three million people — 2,950,000",
    "$500, i.e., six hundred dollars",
    "500\nAmount in words: six hundred",
    "Rs. 500/- Rupees Six Hundred",
    "Five Hundred and 00/100 Dollars $600.00",
  )

  expect pairs_in("It says {text}, I think.") == [text]
}

expect pairs_in("2,950,000, or nearly three million people").size == 1
expect pairs_in("five dollars, or $6 (six dollars)") == ["$6 (six dollars)"]

test "neighbors that aren't a restatement" {
  text = each(
    "two, or 3",
    "five hundred dollars or $600",
    "five hundred dollars, or $600 if late",
    "$5 million, or ten percent",
    "500, or about half",
    "40 miles, or about sixty kilometers",
    "in 2019, or nearly twenty years ago",
    "$5, ten dollars",
  )

  expect pairs_in(text) == []
}

test "a currency that starts the next amount isn't the pair's" {
  next = each("EUR 600", "Euros Six Hundred", "$ 600", "USD $600")
  expect pairs_in("$500 (five hundred)\n{next}") == ["$500 (five hundred)"]
}

expect pairs_in("at five per cent. (6%) a year") == ["five per cent. (6%)"]

expect pairs_in("at five per cent.\n(2) The tenant pays.") == []

test "the point of an abbreviation doesn't end a pair, and that of a sentence does" (n: Small) {
  for (shown, kind) in [(n, Kind.agreement), (n + 1, Kind.disagreement)] {
    for unit in ["per cent.", "pct."] { expect_either_order("{spelt(n)} {unit}", "{shown}%", kind) }
    for (short, long) in [("cr.", "crore"), ("mn.", "million"), ("bn.", "billion")] {
      expect_whole("Rs. {shown} {short} (Rupees {spelt(n)} {long})", kind)
    }

    for word in ["percent", "cent", "million"] {
      expect judged(in_sentence("{spelt(n)} {word}. ({shown}%) The next clause")) == []
    }
  }
}

test "a restatement and a label make a pair, and a conversion and a citation don't" with scenarios {
  with_tool(() => {
    input = """
      Sales were 2,950,000, or nearly three million.

      Pay $500 in words: six hundred dollars.

      Pay $500 (about four hundred euros).

      It has three million [12] readers.

      """
    expected = """
      <stdin>:1:12: the words and the figures agree
        found: 2,950,000, or nearly three million
      <stdin>:3:5: the words say $600, but the figures say $500
        found:                    $500 in words: six hundred dollars
        if the words are right:   $600 in words: six hundred dollars
        if the figures are right: $500 in words: five hundred dollars

      """
    expect report_on("--all", input) == (1, expected)
  })
}
