// People write amounts in ways that the program's own speller doesn't. These tests build them from
// their parts, and expect that all of each is judged.
import ./amount { Unit }
import ./findings { Kind }
import ./helpers {
  Small, expect_either_order, expect_whole, in_digits, in_sentence, judged, kinds, outline, spelt,
}
import ./spell { Manner }

const dollars = Unit.money(:dollar)

// Expects that the words agree with the right figure, and not with the one for a part of them.
fn expect_all_judged(words: Str, all: Str, some_of: Str) {
  expect_either_order(words, all, :agreement)
  expect_either_order(words, some_of, :disagreement)
}

test "an amount needn't start with a number, whatever word comes before it" (end: Small) {
  last = spelt(end)

  // The words, and what all of them and their end come to, in cents.
  forms: List<(Text, Int, Int)> = [
    ("a dollar and {last} cents", 100 + end, end),
    ("a dollar {last}", 100 + end, end * 100),
    ("hundred and {last} dollars", (100 + end) * 100, end * 100),
    ("hundred {last} thousand dollars", (100 + end) * 100_000, end * 100_000),
    ("hundred thousand dollars", 10_000_000, 100_000),
    ("half million dollars", 50_000_000, 100_000_000),
    ("half-million dollars", 50_000_000, 100_000_000),
    ("quarter million dollars", 25_000_000, 100_000_000),
    ("quarter of a million dollars", 25_000_000, 100_000_000),
  ]

  for (words, all, tail) in forms {
    (right, wrong) = (in_digits(all, 100, dollars), in_digits(tail, 100, dollars))
    expect_all_judged(words, right, wrong)
    for before in ["the", "that", "the first", "each", "any other"] {
      expect outline(in_sentence("{before} {words} ({right})"))
        == [(:agreement, "{words} ({right})")]
      expect outline(in_sentence("{before} {words} ({wrong})"))
        == [(:disagreement, "{words} ({wrong})")]
    }
  }
}

test "a percentage is judged from its first word" (part: Small, others: Small) {
  whole = part + others
  for joint in ["in every", "out of every"] {
    words = "{spelt(part)} {joint} {spelt(whole)}"
    expect_all_judged(words, in_digits(part * 100, whole, :percent), "{whole + 100}%")
  }

  expect_all_judged("{spelt(part)} and one-half of one percent", "{part}.5%", "1%")
}

test "coins are judged with their sum, wherever the pair ends" (whole: Small, coins: Small) {
  (first, last) = (spelt(whole), spelt(coins))
  (words, pounds) = ("{first} pounds {last}", Unit.money(:pound))
  for (pence, kind) in [(coins, Kind.agreement), (0, Kind.disagreement)] {
    figure = in_digits(whole * 100 + pence, 100, pounds)
    for pair in [
      "{figure} in words: {words}",
      "{figure}, or {words}",
      "{words} in figures: {figure}",
      "{words}, or {figure}",
    ] {
      for after in ["\n\n", ".", ", it says,"] {
        expect outline(in_sentence(pair + after)) == [(kind, copy pair)]
      }
    }
  }

  rupees = Unit.money(:rupee)
  for joint in [" and ", " "] {
    expect_all_judged(
      "Rupees one hundred{joint}{first} Paise {last}",
      in_digits((100 + whole) * 100 + coins, 100, rupees),
      in_digits(100 * 100 + whole, 100, rupees),
    )
  }
}

test "a fraction is of the unit or the scale that's next to it" (high: Small, low: Small) {
  (first, last) = (spelt(high), spelt(low))

  // The words, and what all of them and a part of them come to, in thousandths of a dollar.
  forms: List<(Text, Int, Int)> = [
    ("{first} dollars and one half of one cent", high * 1000 + 5, 5),
    ("{first} dollars and half a cent", high * 1000 + 5, 5),
    ("{first} dollars and a half", high * 1000 + 500, 500),
    (
      "{first} million and a quarter dollars",
      (high * 100 + 25) * 10_000_000,
      high * 1_000_000_000 + 250,
    ),
    (
      "{first} crore {last} and a half lakh dollars",
      ((high * 100 + low) * 10 + 5) * 10_000_000,
      100_000_000,
    ),
    (
      "{first} million {last} point two thousand dollars",
      ((high * 1000 + low) * 10 + 2) * 100_000,
      1_000_000,
    ),
  ]

  for (words, all, some_of) in forms {
    expect_all_judged(words, in_digits(all, 1000, dollars), in_digits(some_of, 1000, dollars))
  }
}

test "a fraction of something else isn't added to a sum" {
  expect outline(in_sentence("five dollars and one half (1/2) of the costs"))
    == [(:agreement, "one half (1/2)")]
}

table Coded | many: Str | sign: Str | coins: Str {
  usd       | "dollars" | "$"       | "cents"
  cad       | "dollars" | "$"       | "cents"
  eur       | "euros"   | "€"       | "cents"
  gbp       | "pounds"  | "£"       | "pence"
  inr       | "rupees"  | "₹"       | "paise"
}

test "a currency's code is part of either half" (n: Small, money: Coded) {
  (code, name) = (money.name.upper_ascii(), "{spelt(n)} {money.many}")
  for words in [
    name,
    "{name} {code}",
    "{name} and no {money.coins} {code}",
    "{name} and 00/100 {code}",
  ] {
    for prefix in [money.sign, "{code}{money.sign}", "{code} {money.sign}"] {
      expect_all_judged(words, "{prefix}{n}", "{prefix}0.25")
    }

    expect_either_order(words, "¥{n}", :disagreement)
  }
}

test "a figure is judged with all of its parts, its scale and its sign" (high: Small, low: Small) {
  // The figure, its currency, and what all of it and a part of it come to, in hundredths.
  forms: List<(Text, Text, Int, Int)> = [
    ("Rs. {high} crore {low} lakh", "rupees", (high * 100 + low) * 10_000_000, low * 10_000_000),
    ("Rs. {high} lakh and {low} thousand", "rupees", (high * 100 + low) * 100_000, low * 100_000),
    (
      "{high} crore, 2 lakh {low} thousand rupees",
      "rupees",
      (high * 10_000 + 200 + low) * 100_000,
      low * 100_000,
    ),
    ("${high} million {low} thousand", "dollars", (high * 1000 + low) * 100_000, low * 100_000),
    ("{high} dollars and {low} cents", "dollars", high * 100 + low, low),
    ("Rs. {high} and {low} paise", "rupees", high * 100 + low, low),
    ("Rs {high}L", "rupees", high * 10_000_000, high * 100),
    ("Rs {high} crs", "rupees", high * 1_000_000_000, high * 100),
    ("${high} mil", "dollars", high * 100_000_000, high * 100),
    ("€{high} mln", "euros", high * 100_000_000, high * 100),
    ("€{high} bln", "euros", high * 100_000_000_000, high * 100),
  ]

  for (figure, name, all, some_of) in forms {
    for (hundredths, kind) in [(all, Kind.agreement), (some_of, Kind.disagreement)] {
      words = "{spelt(hundredths / 100)} {name} and {hundredths % 100}/100"
      expect_either_order(words, figure, kind)
    }
  }

  for mark in ["|", "≈", "—", ";", "\{", "(", "=", " "] {
    expect kinds(in_sentence("x{mark}-{high} ({spelt(high)})")) == [:disagreement]
    expect kinds(in_sentence("x{mark}-{high} (minus {spelt(high)})")) == [:agreement]
  }
}

test "the point of an abbreviation doesn't end a pair, and that of a sentence does" (n: Small) {
  for (shown, kind) in [(n, Kind.agreement), (n + 1, Kind.disagreement)] {
    for unit in ["per cent.", "pct."] { expect_either_order("{spelt(n)} {unit}", "{shown}%", kind) }
    for (short, long) in [("cr.", "crore"), ("mn.", "million"), ("bn.", "billion")] {
      expect_whole("Rs. {shown} {short} (Rupees {spelt(n)} {long})", kind)
    }

    for word in ["percent", "cent", "million"] {
      expect judged(in_sentence("{spelt(n)} {word}. ({shown}%) The next clause")) == []
    }
  }
}

test "a comma after hundred changes nothing in words that are one number" (
  n: u32,
  end: Small,
  manner: Manner,
) {
  (hundreds, last) = (Int(n) * 1000 + 100 * (1 + Int(n) % 9), spelt(end))
  first = spelt(hundreds, manner)

  // The words, and what all of them and their end come to, in cents.
  forms: List<(Text, Int, Int)> = [
    ("{spelt(hundreds + end, manner)} dollars", (hundreds + end) * 100, end * 100),
    ("two hundred {last} thousand dollars", (200 + end) * 100_000, end * 100_000),
    ("two hundred thousand {last} dollars", (200_000 + end) * 100, (1000 + end) * 100),
    ("{first} and {end}/100 dollars", hundreds * 100 + end, end),
    ("{first} and three quarters dollars", hundreds * 100 + 75, 75),
    ("{first} and a half dollars", hundreds * 100 + 50, 50),
    ("{first} point five dollars", hundreds * 100 + 50, 50),
  ]

  for (words, all, tail) in forms {
    with_commas = words.replace("hundred ", "hundred, ")
    (right, wrong) = (in_digits(all, 100, dollars), in_digits(tail, 100, dollars))
    expect_all_judged(with_commas, right, wrong)
    if words.contains("hundred {last}") {
      expect_whole("{with_commas.replace("hundred", "hundered")} ({wrong})", :unreadable)
    }
  }

  expect_whole("one hundred, and twenty-first (121st)", :agreement)
  expect outline(in_sentence("the hundred, {last} ({end})"))
    == [(:disagreement, "hundred, {last} ({end})")]
}

test "a comma after hundred ends words that wouldn't be one number without it" {
  (before, pair) = each(
    ("one hundred", "two hundred (200)"),
    ("one hundred", "and two hundred thousand (200,000)"),
    ("five thousand two hundred", "three thousand (3,000)"),
    ("one million two hundred", "five million (5,000,000)"),
    ("five hundred", "one third (1/3)"),
    ("five hundred", "a thousand (1,000)"),
  )

  expect outline(in_sentence("{before}, {pair}")) == [(:agreement, copy pair.trim_prefix("and "))]
}
