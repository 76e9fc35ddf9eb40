import ./mentions
import ./style_sheet
import ./tokens { tokenize }

fn is_garbled(text: Str) -> Bool {
  tokens = tokenize(text)
  find(tokens, mentions.find(tokens, style_sheet.parse(""))) is not none
}

test "slips" {
  text = each(
    "$500 (five five hundred dollars)",
    "1,000 (one thousnad)",
    "Rs. 500/- (Rupees Five Hundered Only)",
    "five hundred dollars ($500. 50)",
    "$150 (one hundred & fity dollars)",
    "five thousnad (5,000)",
    "five thousnad & fity (5,050)",
    "one thousand five hundered dollars ($1,500)",
    "ten thousand (10 00)",
  )

  expect is_garbled(text)
}

test "asides" {
  text = each(
    "$500 (ten percent)",
    "$500 (two years only)",
    "500 (one or two)",
    "three (12, 15, 19)",
    "five hundred (2019-2020)",
    "$500 ()",
  )

  expect not is_garbled(text)
}

expect not is_garbled(
  each("twenty cores (20)", "two labs (Rs. 50,000)", "five rupees lab fee (Rs. 5)")
)
