import ./tokens { tokenize }

fn verdict(text: Str) -> Verdict {
  tokens = tokenize(text)
  found = pairs.find(tokens, mentions.find(tokens, style_sheet.parse("")))
  [pair] = found else panic("the text isn't one pair")
  judge(pair, pair.figure.reading, :exact)
}

test "pairs that agree" {
  text = each(
    "five thousand ($5,000.00) dollars",
    "fifty cents ($0.50)",
    "fifty ($0.50) cents",
    "fifty cents (50)",
    "fifty cents (0.50)",
    "five percent (5)",
    "five percent (0.05)",
    "one half (50%)",
    "one half (0.5%) percent",
    "one half percent (0.5)",
    "one thousandth (0.1%)",
    "thirty-three and one third percent (33⅓%)",
    "₹2.5 crore (Rupees Two Crore Fifty Lakh)",
    "nearly three million (2,950,000)",
    "about $3m (three million one hundred thousand dollars)",
    "over eighteen (18) years",
  )

  expect verdict(text) is :agree
}

test "pairs that disagree" {
  text = each(
    "five thousand dollars ($5,000.01)",
    "fifty cents ($50)",
    "five hundred dollars (€500)",
    "fifty cents USD (€0.50)",
    "five (-5)",
    "five (500%)",
    "five hundred cents (5)",
    "one half (50%) percent",
    "one third (33.3333%)",
    "nine quintillion and one (9,000,000,000,000,000,000)",
    "nearly three million (3,000,001)",
    "nearly three million (2,849,999)",
    "over three million (2,999,999.99)",
    "2,999,999 (over three million)",
    "2,900,000 (slightly over three million)",
    "2,900,000 (less than three million)",
    "not more than five hundred dollars ($510)",
  )

  expect verdict(text) is :disagree
}

test "ambiguous digits are flagged even if the words fit them" {
  expect verdict(
    each("fifteen hundred (1.500)", "about one point five (1.500)", "1,5 (one and a half)")
  ) is :ambiguous
}

test "a fraction isn't a hundredth of itself" {
  expect verdict(each("one fifth (0.2%)", "over half (0.5%)", "0.33% (about a third)")) is :disagree
}

test "over isn't lost before another qualifier" {
  expect verdict("over about five million (4,900,000)") is :disagree
  expect verdict("more than approximately five million (4,900,000)") is :disagree
}

test "a currency after the bracket has to be the figure's" {
  expect verdict("Five Thousand (€5,000) Dollars") is :disagree
}

test "the start of an amount in words isn't dropped" {
  text = each(
    "a dollar and fifty cents ($0.50)",
    "the half million dollars ($1,000,000)",
    "quarter of a million (1,000,000)",
    "the hundred and fifty dollars ($50)",
    "one in every five (5%)",
    "one and one-half of one percent (1%)",
  )

  expect verdict(text) is :disagree
}

test "words aren't cut short at their coins or at a fraction" {
  wrong = each(
    "£5 in words: five pounds fifty",
    "five dollars and one half of one cent ($0.005)",
    "five dollars and a half ($0.50)",
    "one crore two and a half lakh (1,00,000)",
    "a million and a quarter (1,000,000.25)",
  )

  expect verdict(wrong) is :disagree
  expect verdict("Rs. 550.25 (Rupees Five Hundred and Fifty Paise Twenty Five Only)") is :agree
}

test "a figure isn't judged by a part of it" {
  text = each(
    "Rs. 1 crore 25 lakh (Rupees Twenty Five Lakh)",
    "5 dollars and 50 cents (fifty cents)",
    "$5 mil (five dollars)",
    "Rs 5L (Rupees Five)",
    "|-$5 (five dollars)|",
  )

  expect verdict(text) is :disagree
}

test "Markdown's markup doesn't split an amount" {
  text = each(
    "One Hundred &amp; Fifty (50)",
    `One Hundred \& Fifty (50)`,
    ">> one hundred and\n>> fifty (50)",
  )

  expect verdict(text) is :disagree
}
