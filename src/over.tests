// "Over" never passes for a smaller value, whatever stands between it and its amount.
import server/scenarios
import ./command { report_on, with_tool }
import ./findings
import ./helpers { expect_either_order, kinds, only_finding, reports, sheets, spelt }

test "no qualifier after over lets a smaller value pass" (thousands: u16) {
  n = (Int(thousands) + 1) * 1000
  for outer in ["over", "more than", "just over", "well over"] {
    for inner in ["about", "approx.", "~", "nearly", "just under", "over", "roughly about"] {
      lead = "{outer} {inner}"
      expect_either_order("{lead} {spelt(n)}", "{n - 1}", :disagreement)
      expect_either_order(spelt(n - 1), "{lead} {n}", :disagreement)
      expect_either_order("{lead} {spelt(n)}", "{n}", :agreement)

      // The second qualifier still says how much more it can be.
      is_below = inner is "nearly" | "just under"
      kind: findings.Kind = if is_below { :disagreement } else { :agreement }
      expect_either_order("{lead} {spelt(n)}", "{n + 1}", kind)
    }
  }
}

const overs: List<Text> = ["over", "Over", "more than", "just over", "**well over**"]

const within_reach: List<Text> = [
  " some ",
  " an estimated ",
  ", say, ",
  " a well-publicised ",
  " (we think) ",
  " the U.K. ",
  " 2026's record ",
  " our R&D/IT ",
  " — a record — ",
  "\nan\nestimated ",
]

test "over never passes for less, with up to two words before its amount" (
  hundreds: u16,
  over: u8,
  between: u8,
) {
  n = (Int(hundreds) + 1) * 100
  lead = overs[Int(over) % overs.size] + within_reach[Int(between) % within_reach.size]
  for sheet in sheets {
    for second in [n - 1, n, n + 1] {
      for pair in [
        "{spelt(n)} (about {second})",
        "{spelt(n)} dollars (nearly {second * 100} cents)",
        "{n} (about {spelt(second)})",
        "${n} (over {spelt(second)} dollars)",
        "{n}, or nearly {spelt(second)}",
        "one in {spelt(n)} (about {second}/{n * n / 100}%)",
      ] {
        // A smaller half is reported as a limit is, and any other as if there were no "over".
        like = if second < n { "not over " } else { "" }
        expect reports(lead + pair, sheet) == reports(like + pair, sheet)
        found = only_finding(lead + pair, sheet)
        expect second >= n or found.kind is :disagreement
        for correction in found.corrections {
          expect kinds(lead + correction.wording, sheet) == [:agreement]
        }
      }
    }
  }
}

expect kinds("over 2026's record five hundred (about 490)") == [:disagreement]

test "over doesn't reach a fourth word, the next sentence or a half with its own qualifier" {
  text = each(
    "over a total of five hundred (about 490)",
    "It is over. Five hundred (about 490)",
    "It is over! Some five hundred (about 490)",
    "over\n\nsome five hundred (about 490)",
    "over the year nearly five hundred (490)",
    "moreover some five hundred (about 490)",
    "less than some five hundred (about 490)",
  )

  expect kinds(text) == [:agreement]
}

test "over isn't lost before another qualifier" {
  expect kinds("over about five million (4,900,000)") == [:disagreement]
  expect kinds("more than approximately five million (4,900,000)") == [:disagreement]
}

test "over keeps its side with two words before its amount" with scenarios {
  with_tool(() => {
    input = """
      We saw over an estimated five hundred (about 490).

      We saw more than some five hundred (about 490).

      We saw over an estimated five hundred (about 510).

      Over the year nearly half (48%) left.

      The count is over. We saw five hundred (about 490).

      """
    expected = """
      <stdin>:1:26: the words say 500, but the figures say 490
        found:                    five hundred (about 490)
        if the words are right:   five hundred (about 500)
        if the figures are right: four hundred ninety (about 490)
      <stdin>:3:23: the words say 500, but the figures say 490
        found:                    five hundred (about 490)
        if the words are right:   five hundred (about 500)
        if the figures are right: four hundred ninety (about 490)
      <stdin>:5:26: the words and the figures agree
        found: five hundred (about 510)
      <stdin>:7:15: the words and the figures agree
        found: nearly half (48%)
      <stdin>:9:27: the words and the figures agree
        found: five hundred (about 490)

      """
    expect report_on("--all", input) == (1, expected)
  })
}
