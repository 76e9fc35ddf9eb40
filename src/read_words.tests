import ./tokens { tokenize }

// Shows the number at the start of the text, and after a bar, the first token that's left.
fn read(text: Str) -> Text {
  tokens = tokenize(text)
  parsed = read_whole(tokens, 0) else return "none"
  var shown = "{parsed.number.top}"
  if not parsed.number.is_whole() { shown.add("/{parsed.number.bottom}") }
  if parsed.end < tokens.size { shown.add(" | {key_at(tokens, parsed.end)}") }
  shown
}

test "whole numbers" {
  expect read("zero") == "0"
  expect read("Ninety-Nine") == "99"
  expect read("twelve hundred and five") == "1205"
  expect read("a hundred thousand") == "100000"
  expect read("thousand") == "1000"
  expect read("two million, three hundred forty thousand and six") == "2340006"
  expect read("five thousand million") == "5000000000"
  expect read("a lot") == "none"
}

test "lakh and crore" {
  expect read("one lakh") == "100000"
  expect read("one crore") == "10000000"
  expect read("twelve crores thirty-four lacs fifty-six thousand seven hundred") == "123456700"
  expect read("two lakh fifty thousand crore") == "2500000000000"
}

test "a number ends where another begins" {
  expect read("two thirty day periods") == "2 | thirty"
  expect read("five and ten") == "5 | and"
  expect read("one hundred, five of them new") == "100 | ,"
  expect read("one hundred and two hundred") == "100 | and"
  expect read("one thousand and two hundred fifty thousand") == "1000 | and"
  expect read("one thousand twelve hundred") == "1000 | twelve"
  expect read("one million thousand") == "1000000 | thousand"
}
