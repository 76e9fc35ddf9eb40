import ./tokens { tokenize }

// Returns the words at the start of the text, if they have a misspelt scale in the middle.
fn misspelt_in(text: Str) -> Text {
  tokens = tokenize(text)
  found = read(tokens, 0) else return ""
  if found.is_misspelt { text[..tokens[found.end - 1].end] } else { "" }
}

test "the words run to the end of the amount" {
  text = each(
    "one milion, two hundred thousand dollars",
    "a hundered & fifty pounds",
    "half a milion five hundred",
    "two and a half milion five hundred",
    "minus two hundered thousand",
    "one hundered point five percent",
    "one milion two thousnad dollars",
    "Five Thousnad Dollars and Fifty Cents",
    "Five Thousnad and 50/100 Dollars",
    "Rupees Two Lkahs Fifty Thousand and Paise Ten",
    "Two Lacks Fifty Thousand",
    "two lak and fifty",
    "one crroe ten lacks",
    "one core, twenty lakh",
    "one core and five rupees",
  )

  expect misspelt_in("{text} in all") == text
}

expect misspelt_in("two hundered ten labs") == "two hundered ten"
expect misspelt_in("one hundered, five of them new") == "one hundered, five"

test "a slip at the end, a range or an everyday word doesn't join two numbers" {
  text = each(
    "five thousnad dollars",
    "five dollars hundered ten",
    "one milion and two million",
    "one hundered and two hundered",
    "one hundered, five hundred",
    "four cores and eight threads",
    "two labs and five hundred students",
    "one law two years ago",
    "a lake two hundred miles away",
    "one million two billion",
  )

  expect misspelt_in(text) == ""
}
