import ./tokens { tokenize }

// Shows the number at the start of the text, and after a bar, the first token that's left.
fn read(text: Str) -> Text {
  tokens = tokenize(text)
  parsed = read_number(tokens, 0) else return "none"
  var shown = "{parsed.number.top}"
  if not parsed.number.is_whole() { shown.add("/{parsed.number.bottom}") }
  if parsed.end < tokens.size { shown.add(" | {key_at(tokens, parsed.end)}") }
  shown
}

test "whole numbers" {
  expect read("zero") == "0"
  expect read("Ninety-Nine") == "99"
  expect read("twelve hundred and five") == "1205"
  expect read("a hundred thousand") == "100000"
  expect read("thousand") == "1000"
  expect read("two million, three hundred forty thousand and six") == "2340006"
  expect read("one hundred, five of them new") == "105 | of"
  expect read("five thousand million") == "5000000000"
  expect read("a lot") == "none"
}

test "lakh and crore" {
  expect read("one lakh") == "100000"
  expect read("one crore") == "10000000"
  expect read("twelve crores thirty-four lacs fifty-six thousand seven hundred") == "123456700"
  expect read("two lakh fifty thousand crore") == "2500000000000"
}

test "a number ends where another begins" {
  expect read("two thirty day periods") == "2 | thirty"
  expect read("five and ten") == "5 | and"
  expect read("one hundred, five hundred") == "100 | ,"
  expect read("one hundred and two hundred") == "100 | and"
  expect read("one thousand and two hundred fifty thousand") == "1000 | and"
  expect read("one thousand twelve hundred") == "1000 | twelve"
  expect read("one million thousand") == "1000000 | thousand"
}

test "spoken decimals" {
  expect read("three point one four") == "157/50"
  expect read("point oh five") == "1/20"
  expect read("two point twenty-five") == "9/4"
  expect read("two point nine five million") == "2950000"
  expect read("one point five lakh crore") == "1500000000000"
  expect read("one point of order") == "1 | point"
}

test "fractions" {
  expect read("half") == "1/2"
  expect read("two-thirds") == "2/3"
  expect read("two-third") == "2/3"
  expect read("an eighth") == "1/8"
  expect read("five thirty-seconds") == "5/32"
  expect read("twenty-five hundredths") == "1/4"
  expect read("twenty one-hundredths") == "1/5"
  expect read("twenty-one hundredths") == "21/100"
  expect read("three hundred-thousandths") == "3/100000"
  expect read("thirty-three and a third") == "100/3"
  expect read("one hundred and three quarters") == "403/4"
  expect read("five and 50/100") == "11/2"
  expect read("five and no/100ths") == "5"
  expect read("one divided by zero") == "1 | divided"
}

test "fractions of a scale" {
  expect read("half a million") == "500000"
  expect read("three quarters of a million") == "750000"
  expect read("two and a half crore") == "25000000"
  expect read("a million and a half") == "1500000"
  expect read("one million and one half") == "2000001/2"
  expect read("half a dozen") == "6"
  expect read("half a year") == "1/2 | a"
}

test "ordinals and seconds aren't fractions" {
  expect read("twenty-fifth") == "20 | fifth"
  expect read("thirty seconds") == "30 | seconds"
  expect read("one second") == "1 | second"
  expect read_number(tokenize("at that point five left"), 2) is none
  expect read_number(tokenize("a few hundred"), 2) is none
}
