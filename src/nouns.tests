// A correction changes the amount, and leaves its noun there once.
import server/scenarios
import ./command { report_on, with_tool }
import ./helpers { Slip, Small, expect_whole, in_sentence, spelt, with_slip, wordings }

test "a unit that's named after another word is the bare half's, and is named once" (n: Small) {
  (said, shown) = (n + 1, n + 2)
  for (noun, before, after) in [
    ("additional percent", "", "%"),
    ("more full percent", "", " percent"),
    ("further basis points", "", " bps"),
    ("extra percentage points", "", "%"),
    ("Jamaican dollars", "$", ""),
    ("additional cents", "", " cents"),
  ] {
    expect wordings(in_sentence("{spelt(said)} {noun} ({before}{shown}{after})")) == [
      "{spelt(said)} {noun} ({before}{said}{after})",
      "{spelt(shown)} {noun} ({before}{shown}{after})",
    ]
  }

  expect wordings(in_sentence("{said} additional percent ({spelt(shown)} percent)")) == [
    "{shown} additional percent ({spelt(shown)} percent)",
    "{said} additional percent ({spelt(said)} percent)",
  ]

  expect_whole("one half additional percent (0.5%)", :agreement)
  expect_whole("one half additional percent (50%)", :disagreement)
}

test "unreadable words are replaced, and what they count stays" (
  n: Small,
  slip: Slip,
  position: u8,
) {
  typed = with_slip("thousand", slip, position)
  for broken in ["five {typed}", "one million thousand", "five {typed} fvie", "fvie {typed}"] {
    for (noun, sign) in [
      ("shares", ""),
      ("labs", ""),
      ("dollars", ""),
      ("percent", ""),
      ("dollars", "$"),
      ("new shares", ""),
      ("Jamaican dollars", "$"),
      ("dollars rent", "$"),
    ] {
      // A longer run of words before the bracket makes only a near pair.
      if broken.ends_with("fvie") and noun.has(' ') { continue }
      figure = "{sign}{n},000"
      expect wordings(in_sentence("{broken} {noun} ({figure})"))
        == ["{spelt(n * 1000)} {noun} ({figure})"]
    }
  }

  expect wordings(in_sentence("{n},000 (five {typed} dollars)"))
    == ["{n},000 ({spelt(n * 1000)} dollars)"]
}

table Name | one: Str         | many: Str {
  dollar   | "dollar"         | "dollars"
  national | "US Dollar"      | "US Dollars"
  capitals | "EURO"           | "EUROS"
  sterling | "pound sterling" | "pounds sterling"
  cent     | "cent"           | "cents"
  owned    | "euro cent"      | "euro cents"
  penny    | "penny"          | "pence"
  paisa    | "paisa"          | "paise"
  yen      | "yen"            | "yen"
  code     | "USD"            | "USD"
}

fn Name.after(self, n: Int) -> Str {
  if n == 1 { @one } else { @many }
}

// The ways to pair words for one number with figures for another, each with a name that fits.
fn layouts(said: Int, shown: Int, name: Name) -> List<Text> {
  (words, figure) = ("{spelt(said)} {name.after(said)}", "{shown} {name.after(shown)}")
  [
    "{words} ({figure})",
    "{figure} ({words})",
    "{spelt(said)} ({shown}) {name.after(said)}",
    "{shown} ({spelt(said)}) {name.after(shown)}",
  ]
}

test "a name fits its number in every wording" (n: Small, name: Name) {
  for (said, shown) in [(1, n + 1), (n + 1, 1)] {
    for at, pair in layouts(said, shown, name) {
      expect wordings(in_sentence(pair))
        == [said, shown].map(right => copy layouts(right, right, name)[at])
    }
  }
}

test "so does a name that's in the noun, or in another plural" {
  expect wordings(in_sentence("one Jamaican dollar ($2)"))[1] == "two Jamaican dollars ($2)"
  expect wordings(in_sentence("two additional cents (1 cent)"))[1] == "one additional cent (1 cent)"
  expect wordings(in_sentence("two pennies (1p)"))[1] == "one penny (1p)"
  expect wordings(in_sentence("two pennies (3 pennies)"))
    == ["two pennies (2 pennies)", "three pennies (3 pennies)"]
  expect wordings(in_sentence("one paisa (2 paisas)"))[0] == "one paisa (1 paisa)"
  expect wordings(in_sentence("1.000 dollars")) == ["1,000 dollars", "1 dollar"]
}

test "a name that describes something else, or follows a fraction, stays singular" {
  expect wordings(in_sentence("six dollars (5-dollar)"))[0] == "six dollars (6-dollar)"
  expect wordings(in_sentence("a five (6) dollar fee")) == ["five (5) dollar", "six (6) dollar"]
  expect wordings(in_sentence("a quarter of a cent (1/2 cent)"))[0]
    == "a quarter of a cent (1/4 cent)"
  expect wordings(in_sentence("five percent (6 per cent)"))[0] == "five percent (5 per cent)"
}

test "a percentage that's named after another word isn't named again" with scenarios {
  with_tool(() => {
    input = """
      Add five additional percent (6%).

      """
    expected = """
      <stdin>:1:5: the words say 5%, but the figures say 6%
        found:                    five additional percent (6%)
        if the words are right:   five additional percent (5%)
        if the figures are right: six additional percent (6%)

      """
    expect report_on("", input) == (1, expected)
  })
}

test "a correction of a misspelt last scale keeps the noun" with scenarios {
  with_tool(() => {
    input = """
      Issue five thousnad shares (5,000).

      """
    expected = """
      <stdin>:1:7: the words can't be read as one amount
        found:                    five thousnad shares (5,000)
        if the figures are right: five thousand shares (5,000)

      """
    expect report_on("", input) == (1, expected)
  })
}

test "a currency's or a coin's name fits its number" with scenarios {
  with_tool(() => {
    input = """
      Pay one dollar (2 dollars).

      Pay two cents (1 cent).

      """
    expected = """
      <stdin>:1:5: the words say $1, but the figures say $2
        found:                    one dollar (2 dollars)
        if the words are right:   one dollar (1 dollar)
        if the figures are right: two dollars (2 dollars)
      <stdin>:3:5: the words say 2 cents, but the figures say 1 cent
        found:                    two cents (1 cent)
        if the words are right:   two cents (2 cents)
        if the figures are right: one cent (1 cent)

      """
    expect report_on("", input) == (1, expected)
  })
}

test "a letter or a name beside a number is read by what the pair counts" with scenarios {
  with_tool(() => {
    input = """
      We sold five hundred (500MM) shares.

      Cut two hundred millimetres (200 mm).

      Pay 500 USD 30 (thirty) days later.

      Pay one (2) dollar.

      Add a five (6) dollar fee.

      """
    expected = """
      <stdin>:1:9: the words and the figures weren't compared
        found: five hundred (500MM)
      <stdin>:3:5: the words and the figures agree
        found: two hundred millimetres (200 mm)
      <stdin>:5:13: the words and the figures agree
        found: 30 (thirty)
      <stdin>:7:5: the words say $1, but the figures say $2
        found:                    one (2) dollar
        if the words are right:   one (1) dollar
        if the figures are right: two (2) dollars
      <stdin>:9:7: the words say $5, but the figures say $6
        found:                    five (6) dollar
        if the words are right:   five (5) dollar
        if the figures are right: six (6) dollar

      """
    expect report_on("--all --unchecked", input) == (1, expected)
  })
}
