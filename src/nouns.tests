// A correction changes the amount, and leaves its noun there once.
import ./phrasings { Slip, Small, expect_whole, spelt, with_slip, wordings_for }

test "a unit that's named after another word is the bare half's, and is named once" (n: Small) {
  (said, shown) = (n + 1, n + 2)
  for (noun, before, after) in [
    ("additional percent", "", "%"),
    ("more full percent", "", " percent"),
    ("further basis points", "", " bps"),
    ("extra percentage points", "", "%"),
    ("Jamaican dollars", "$", ""),
    ("additional cents", "", " cents"),
  ] {
    expect wordings_for("{spelt(said)} {noun} ({before}{shown}{after})") == [
      "{spelt(said)} {noun} ({before}{said}{after})",
      "{spelt(shown)} {noun} ({before}{shown}{after})",
    ]
  }

  expect wordings_for("{said} additional percent ({spelt(shown)} percent)") == [
    "{shown} additional percent ({spelt(shown)} percent)",
    "{said} additional percent ({spelt(said)} percent)",
  ]

  expect_whole("one half additional percent (0.5%)", :agreement)
  expect_whole("one half additional percent (50%)", :disagreement)
}

test "unreadable words are replaced, and what they count stays" (
  n: Small,
  slip: Slip,
  position: u8,
) {
  typed = with_slip("thousand", slip, position)
  for broken in ["five {typed}", "one million thousand", "five {typed} fvie", "fvie {typed}"] {
    for (noun, sign) in [
      ("shares", ""),
      ("labs", ""),
      ("dollars", ""),
      ("percent", ""),
      ("dollars", "$"),
      ("new shares", ""),
      ("Jamaican dollars", "$"),
      ("dollars rent", "$"),
    ] {
      // A longer run of words before the bracket makes only a near pair.
      if broken.ends_with("fvie") and noun.has(' ') { continue }
      figure = "{sign}{n},000"
      expect wordings_for("{broken} {noun} ({figure})") == ["{spelt(n * 1000)} {noun} ({figure})"]
    }
  }

  expect wordings_for("{n},000 (five {typed} dollars)") == ["{n},000 ({spelt(n * 1000)} dollars)"]
}
