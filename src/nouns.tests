// A correction changes the amount, and leaves its noun there once.
import ./phrasings { Small, expect_whole, spelt, wordings_for }

test "a unit that's named after another word is the bare half's, and is named once" (n: Small) {
  (said, shown) = (n + 1, n + 2)
  for (noun, before, after) in [
    ("additional percent", "", "%"),
    ("more full percent", "", " percent"),
    ("further basis points", "", " bps"),
    ("extra percentage points", "", "%"),
    ("Jamaican dollars", "$", ""),
    ("additional cents", "", " cents"),
  ] {
    expect wordings_for("{spelt(said)} {noun} ({before}{shown}{after})") == [
      "{spelt(said)} {noun} ({before}{said}{after})",
      "{spelt(shown)} {noun} ({before}{shown}{after})",
    ]
  }

  expect wordings_for("{said} additional percent ({spelt(shown)} percent)") == [
    "{shown} additional percent ({spelt(shown)} percent)",
    "{said} additional percent ({spelt(said)} percent)",
  ]

  expect_whole("one half additional percent (0.5%)", :agreement)
  expect_whole("one half additional percent (50%)", :disagreement)
}
