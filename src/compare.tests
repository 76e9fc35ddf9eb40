import ./tokens { tokenize }

fn verdict(text: Str) -> Verdict {
  tokens = tokenize(text)
  found = pairs.find(tokens, mentions.find(tokens, style_sheet.parse("")))
  [pair] = found else panic("the text isn't one pair")
  judge(pair, pair.figure.reading, :exact)
}

test "pairs that agree" {
  text = each(
    "five thousand ($5,000.00) dollars",
    "fifty cents ($0.50)",
    "fifty ($0.50) cents",
    "fifty cents (50)",
    "fifty cents (0.50)",
    "five percent (5)",
    "five percent (0.05)",
    "one half (50%)",
    "one half (0.5%) percent",
    "one half percent (0.5)",
    "one thousandth (0.1%)",
    "thirty-three and one third percent (33⅓%)",
    "₹2.5 crore (Rupees Two Crore Fifty Lakh)",
    "nearly three million (2,950,000)",
    "about $3m (three million one hundred thousand dollars)",
    "over eighteen (18) years",
  )

  expect verdict(text) is :agree
}

test "pairs that disagree" {
  text = each(
    "five thousand dollars ($5,000.01)",
    "fifty cents ($50)",
    "five hundred dollars (€500)",
    "fifty cents USD (€0.50)",
    "five (-5)",
    "five (500%)",
    "five hundred cents (5)",
    "one half (50%) percent",
    "one third (33.3333%)",
    "nine quintillion and one (9,000,000,000,000,000,000)",
    "nearly three million (3,000,001)",
    "nearly three million (2,849,999)",
    "over three million (2,999,999.99)",
    "2,999,999 (over three million)",
    "2,900,000 (slightly over three million)",
    "2,900,000 (less than three million)",
    "not more than five hundred dollars ($510)",
  )

  expect verdict(text) is :disagree
}
