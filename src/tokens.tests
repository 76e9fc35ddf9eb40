fn keys(text: Str) -> Text { tokenize(text).map(token => token.key).join("|") }

expect keys("Twenty-Five (25) days") == "twenty|five|(|25|)|days"
expect keys("Rs.5,00,000/-, or $.50.") == "rs|.|5,00,000|/|-|,|or|$|.50|."
expect keys("**ﬁfty** hun\u{ad}dred isn’t") == "fifty|hundred|isn't"
expect keys("1\u{ad}500·5\u{200b} x") == "1500.5|x"
expect keys("33⅓% −5") == "33|1|/|3|%|-|5"
expect keys("five\n> hundred") == "five|hundred"

test "a space joins only groups of three digits" {
  expect keys("1\u{202f}234 567.5 and 1’000") == "1 234 567.5|and|1'000"
  expect keys("2019 500, 2 1/2, 1.5 100") == "2019|500|,|2|1|/|2|,|1.5|100"
  expect keys("May 5 100,000") == "may|5|100,000"
  expect keys("5 100,000.00 or 5 100,000") == "5|100,000.00|or|5 100,000"
}

test "a hyphen joins words across a line break" {
  expect tokenize("a-b-\r\nc d(").map(token => token.gap)
    == [:space, :hyphen, :hyphen, :space, :touching]
}

test "a blank line ends a paragraph" {
  expect paragraphs("\n\na\nb\n \r\nc\n\n").map(tokens => tokens.size) == [2, 1]
}

test "the longest phrase wins" {
  tokens = tokenize("five per cent")
  expect longest_end(tokens, 1, ["per", "per cent", "per cent more"]) == some(3)
  expect longest_end(tokens, 3, ["per"]) is none
}

test "every token is a piece of the text" (text: Text) {
  for token in tokenize(text) {
    expect text.slice(token.start, token.end) is some(piece) and not piece.is_empty()
  }
}
