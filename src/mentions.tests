import ./helpers { kinds }
import ./tokens { tokenize }

// Returns the text of each mention, with a ~ after a rounded one.
fn found_in(text: Str) -> List<Text> {
  tokens = tokenize(text)
  find(tokens, style_sheet.parse("")).map(mention => {
    Place { start, end, rounding, .. } = mention.place
    "{text[tokens[start].start..tokens[end - 1].end]}{if rounding is none { "" } else { "~" }}"
  })
}

expect found_in("Pay five dollars ($5) in just over 30 days.")
  == ["five dollars", "$5", "just over 30~"]

expect found_in("It's about time, for someone.") == []

test "one is an amount, unless it stands between a fraction and a sum of money" {
  expect found_in("1/10th of one cent") == ["1/10th"]
  expect found_in("half of one hundred dollars") == ["half", "one hundred dollars"]
  expect found_in("half of one share") == ["half", "one"]
  expect found_in("half of one $100 bill") == ["half", "one", "$100"]
  expect found_in("a fee in clause 2.1 of one dollar") == ["2.1", "one dollar"]
}

test "a limit isn't rounded" {
  expect found_in(each("not more than $5", "shall not be over $5", "in no event more than $5"))
    == ["$5"]
  expect found_in("If not, over $5") == ["over $5~"]
}

test "minus is a sign unless it subtracts" {
  expect found_in("a balance of minus five (5)") == ["minus five", "5"]
  expect found_in("it hit minus five (-5)") == ["minus five", "-5"]
  expect found_in(each("the price minus five (5)", "plus or minus five (5)")) == ["five", "5"]
}

test "the tildes that strike out text don't mean about" {
  expect found_in("Pay ~~$400~~ five hundred") == ["$400", "five hundred"]
}

test "minus is a sign if the figure has one, whatever comes before that" {
  pair = "minus five dollars " + each("(-$5)", "(i.e. -$5)", "(not more than -$5)")
  expect kinds("a balance reading {pair}") == [:agreement]
}
