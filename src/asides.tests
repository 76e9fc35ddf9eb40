// A bracket between two sums or two percentages changes nothing that's said of them.
import server/scenarios
import ./command { report_on, with_tool }
import ./helpers { Small, expect_insertion_kept, in_sentence, judged, outline, spelt, wordings }

const samples: List<Text> = [
  ` (the "Deposit")`,
  ` (the **"One-Time Fee"**)`,
  " [sic]",
  "\n(paid in two halves under clause (a), and not in twnety parts)",
  " (the sum" + " and so on".repeat(20) + ")",
]

// A + marks the place for the aside.
fn layouts(n: Int, shown: Int) -> List<Text> {
  words = spelt(n)
  [
    "{words} dollars+ (${shown})",
    "{words} dollars+ (€{shown})",
    "about {words} dollars per month+ [${shown}]",
    "Rs. {shown}/-+ (Rupees {words} Only)",
    "{words} per cent.+ ({shown}00 bps p.a.)",
    "{shown}%+, or {words} percent",
    "${shown}+ in words: {words} dollars",
    "{words} pounds fifty+ (£{shown}.50)",
    "now minus {words} dollars+ (-${shown})",
    "{words} dollars+ (${shown}.500)",
    "{words} thousnad dollars+ (${shown})",
    "{words} hundred fiften dollars+ (${shown})",
    "${shown}+ ({words} thousnad dollars)",
    "${shown}+ ({words} milion two hundred dollars)",
    "{words} thousand dollars+ (${shown}, 000)",
  ]
}

test "an aside changes no verdict, and every correction keeps it" (n: Small, pick: u8) {
  for layout in layouts(n, n) + layouts(n, n + 1) {
    expect_insertion_kept(layout, samples[Int(pick) % samples.size])
  }
}

test "an aside is one bracket with no digit, between two sums or two percentages" {
  text = each(
    "five dollars (clause 2) ($6)",
    "five dollars (the Fee] ($6)",
    "five dollars (the Fee) (net) ($6)",
    "five dollars (the Fee ($6 or so",
    "five dollars (the Fee) is due ($6)",
    "five dollars (the Fee) (6%)",
    "five dollars (the Fee) (6)",
    "five (the Fee) ($6)",
    "five thousnad (the Fee) ($6)",
    "thirty days (the Term) (31)",
    "fifth (the Day) (6th)",
  )

  expect judged(in_sentence(text)) == []
}

test "a half isn't an aside, even if it can't be read" {
  expect outline(in_sentence("$5 (five dollars) (six dollars)"))
    == [(:agreement, "$5 (five dollars)")]
  expect outline(in_sentence("$5 (five thousnad dollars) (six dollars)"))
    == [(:unreadable, "$5 (five thousnad dollars)")]
}

test "an aside's dollar sign isn't escaped along with the figure's" {
  expect wordings(in_sentence(`five dollars (in US$) (\$6)`))[0] == `five dollars (in US$) (\$5)`
  expect wordings(in_sentence(`five thousnad dollars (in US$) (\$6)`))
    == [`six dollars (in US$) (\$6)`]
}

test "an aside is quoted, and kept in each correction" with scenarios {
  with_tool(() => {
    input = """
      Tenant pays Five Thousand Dollars (the "Deposit") ($5,500).
      The rate is 6% (the "Base Rate") (six percent).

      """
    expected = """
      <stdin>:1:13: the words say $5,000, but the figures say $5,500
        found:                    Five Thousand Dollars (the "Deposit") ($5,500)
        if the words are right:   Five Thousand Dollars (the "Deposit") ($5,000)
        if the figures are right: Five Thousand Five Hundred Dollars (the "Deposit") ($5,500)
      <stdin>:2:13: the words and the figures agree
        found: 6% (the "Base Rate") (six percent)

      """
    expect report_on("--all", input) == (1, expected)
  })
}
