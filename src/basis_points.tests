// Basis points and percentage points are percentages, and a correction keeps each as it's written.
import server/scenarios
import ./command { report_on, with_tool }
import ./helpers {
  expect_either_order, expect_whole, in_digits, in_sentence, judged, outline, spelt, wordings,
}

test "a basis point is a hundredth of a percent, by any of their names" (count: u16) {
  n = Int(count) + 1
  for points in ["basis point", "Basis Points", "bp", "bps"] {
    expect_either_order("{spelt(n)} {points}", "{n}bps", :agreement)
    expect_either_order("{spelt(n)} {points}", in_digits(n, 100, :percent), :agreement)
    expect_either_order("{spelt(n)} {points}", "{n}%", :disagreement)
    expect_either_order("{spelt(n)} bps", "{n + 1} {points}", :disagreement)
  }

  for percent in ["percent", "percentage point", "percentage points"] {
    expect_either_order("{spelt(n)} {percent}", "{100 * n} bp", :agreement)
    expect_either_order("{spelt(n)} {percent}", "{n} bp", :disagreement)
    expect_either_order("{spelt(n)} per cent", "{n} {percent}", :agreement)
  }
}

test "the rules for percentages hold for basis points" {
  for (layout, right, wrong) in [
    ("fifty basis points (# bps per annum)", "50", "75"),
    ("#% (fifty basis points p.a.)", "0.5", "50"),
    ("fifty (#) basis points", "50", "75"),
    ("fifty (#%) basis points", "0.5", "50"),
    ("one fifth (# bps)", "2,000", "0.2"),
    ("one in five (# bps)", "2,000", "5"),
    ("one in five (#) basis points", "2,000", "20"),
    ("one and one half of one basis point (# bp)", "1.5", "1"),
    ("half a basis point (# of 1 bp)", "1/2", "1/4"),
    ("over two percent (# bps)", "210", "199"),
  ] {
    expect_whole(layout.replace("#", right), :agreement)
    expect_whole(layout.replace("#", wrong), :disagreement)
  }

  expect judged(in_sentence(each("fifty basis points ($50)", "fifty cents (50 bps)"))) == []
}

test "a correction keeps each unit as it's written, apart from a plural" {
  expect wordings(in_sentence("One Basis Point (2 BASIS POINTS)"))
    == ["One Basis Point (1 BASIS POINT)", "Two Basis Points (2 BASIS POINTS)"]
  expect wordings(in_sentence("1 percentage point (two percentage points)"))
    == ["2 percentage points (two percentage points)", "1 percentage point (one percentage point)"]
  expect wordings(in_sentence("25bp (one bps)")) == ["1bp (one bps)", "25bp (twenty-five bps)"]
  expect wordings(in_sentence("half a percentage point (75 bps)"))
    == ["half a percentage point (50 bps)", "three quarters of a percentage point (75 bps)"]
}

test "unreadable words are corrected in their own unit" {
  for (pair, wording) in [
    ("Twnety Basis Points (0.25%)", "Twenty-Five Basis Points (0.25%)"),
    ("fvie bps (6 bps)", "six bps (6 bps)"),
    ("fvie percent (600 bps)", "six percent (600 bps)"),
    ("twnety percentage points (1%)", "one percentage point (1%)"),
    ("five hundered basis points (5%)", "five hundred basis points (5%)"),
    ("2% (two hundered basis points)", "2% (two hundred basis points)"),
    ("1.5% (one hundered fifty bp)", "1.5% (one hundred fifty bp)"),
  ] {
    expect_whole(pair, :unreadable)
    expect wordings(in_sentence(pair)) == [copy wording]
  }
}

test "a bare half is in the unit that's named after it, and not in the other half's" {
  for (layout, right, wrong) in [
    ("two full percentage points (# bps)", "200", "2"),
    ("two full percent (# bps p.a.)", "200", "2"),
    ("fifty more basis points (#%)", "0.5", "50"),
    ("fifty more basis points (# basis points)", "50", "75"),
    ("fifty basis points (# points)", "50", "75"),
    ("# points (two percentage points)", "2", "3"),
  ] {
    expect_whole(layout.replace("#", right), :agreement)
    expect_whole(layout.replace("#", wrong), :disagreement)
    expect wordings(in_sentence(layout.replace("#", wrong)))[0] == layout.replace("#", right)
  }

  expect outline(in_sentence("one half (50 bps) of one percent"))
    == [(:agreement, "one half (50 bps)")]
  expect outline(in_sentence("one half (0.5 bps) of one percent"))
    == [(:disagreement, "one half (0.5 bps)")]
}

expect wordings(in_sentence("a 25-basis-point (ten bps) rise"))[0] == "10-basis-point (ten bps)"

test "basis points and percentage points are corrected in their own units" with scenarios {
  with_tool(() => {
    input = """
      The margin is fifty basis points (75 bps).
      On default add one hundred twelve and a half basis points (1.25%).
      The floor falls by two percentage points (3%).

      """
    expected = """
      <stdin>:1:15: the words say 50 bps, but the figures say 75 bps
        found:                    fifty basis points (75 bps)
        if the words are right:   fifty basis points (50 bps)
        if the figures are right: seventy-five basis points (75 bps)
      <stdin>:2:16: the words say 112.5 bps, but the figures say 1.25%
        found:                    one hundred twelve and a half basis points (1.25%)
        if the words are right:   one hundred twelve and a half basis points (1.1250%)
        if the figures are right: one hundred twenty-five basis points (1.25%)
      <stdin>:3:20: the words say 2%, but the figures say 3%
        found:                    two percentage points (3%)
        if the words are right:   two percentage points (2%)
        if the figures are right: three percentage points (3%)

      """
    expect report_on("", input) == (1, expected)
  })
}

test "basis points agree with percentages" with scenarios {
  with_tool(() => {
    input = """
      The fee is fifty basis points (0.50% per annum).
      Rates rose nearly two percentage points (195 bps).
      The cap is 25 bp (one quarter of one percent).

      """
    expected = """
      <stdin>:1:12: the words and the figures agree
        found: fifty basis points (0.50% per annum)
      <stdin>:2:12: the words and the figures agree
        found: nearly two percentage points (195 bps)
      <stdin>:3:12: the words and the figures agree
        found: 25 bp (one quarter of one percent)

      """
    expect report_on("--all --unchecked", input) == (0, expected)
  })
}
