// A limit passes only if its two halves are exactly the same, whatever the style sheet says.
import server/scenarios
import ./command { report_on, with_tool }
import ./findings { Finding, Kind }
import ./helpers { findings_in, kinds, reports, sheets, spelt }

const denials: List<Text> = [
  "In no event shall the fee under Section 4.2, with tax, be",
  "IN NO CASE may it, e.g. after a review; or later, run to",
  "Under No Circumstances (none at all!) will Mr. de Vere pay",
  "At no\ntime in 2027. 2028 too, is it ever to be",
  "The fee **shall not**, unless both sides agree, be",
  "It is not",
  "It is no",
  "It can never be let go",
]

const qualifiers: List<Text> = [
  "more than", "over", "just over", "about", "approx.", "~", "nearly", "just under",
  "more than about", "roughly over",
]

test "a limit passes only if its halves are the same, and so does each correction" (
  hundreds: u16,
  denial: u8,
  qualifier: u8,
) {
  n = (Int(hundreds) + 1) * 100
  lead = "{denials[Int(denial) % denials.size]} {qualifiers[Int(qualifier) % qualifiers.size]} "
  for sheet in sheets {
    for (shown, kind) in [
      (n - 1, Kind.disagreement),
      (n, Kind.agreement),
      (n + 1, Kind.disagreement),
    ] {
      for pair in [
        "{spelt(n)} dollars (${shown})",
        "${shown} ({spelt(n)} dollars)",
        "{spelt(n)} dollars (about ${shown} per month)",
        "${shown} (over {spelt(n)} dollars)",
        "{shown}, or nearly {spelt(n)}",
      ] {
        found = findings_in(lead + pair, sheet)
        expect found.map(finding => (finding.kind, copy finding.quote)) == [(kind, copy pair)]
        for correction in found[0].corrections {
          expect kinds(lead + correction.wording, sheet) == [:agreement]
        }
      }
    }
  }
}

test "a limit in the bracket is exact too" {
  sheet = sheets[each(0..sheets.size)]
  expect kinds("about five hundred (not more than 510)", sheet) == [:disagreement]
  expect kinds("about five hundred (not more than 500)", sheet) == [:agreement]
}

test "a cap is reported as any other limit is" {
  pair = each("one in five (21%)", "five dollars (€6)", "five thousnad (5,000)", "five ($1.500)")
  expected = reports("It is not more than {pair}")
  expect expected.size > 2
  expect reports("It shall not, for any reason, be more than {pair}") == expected
}

test "a cap ends with its sentence, and nowhere else" {
  pair = "over five hundred (510)"
  for end in [
    ". Sales were",
    "? Yes,",
    "!\nÉ had",
    ".\" *It* was",
    " the U.S. Government",
    "\n\n",
  ] {
    expect kinds("It shall not go on{end} {pair}") == [:agreement]
  }

  for inside in [". and it was", "; And it was", ": And it was", "\nAnd it was", ".Net, and"] {
    expect kinds("It shall not go on{inside} {pair}") == [:disagreement]
  }

  expect kinds("It shall not pay five U.S. Dollars ($5), and is {pair}") == [:agreement, :agreement]
  expect kinds("It shall not be {pair} or {pair}") == [:disagreement, :disagreement]
  expect kinds("It was {pair}, and shall not grow") == [:agreement]
}

test "no other denial, and no qualifier in the second half, makes a cap" {
  expect kinds(each("It will not", "In no way") + ", we hear, be over five hundred (510)")
    == [:agreement]
  expect kinds("It shall not pay " + each("five hundred (about 510)", "510, or about five hundred"))
    == [:agreement]
}

test "a cap is exact to the end of its sentence" with scenarios {
  with_tool(() => {
    input = """
      In no event shall the fee under Section 4.2, with tax, be more than five hundred dollars ($550). Sales were over three million (3,100,000).
      The term SHALL NOT, unless both sides agree,
      run for over thirty (31) days.
      The fund did not meet its goal, but raised over two million (2,100,000).

      """
    expected = """
      <stdin>:1:69: the words say $500, but the figures say $550
        found:                    five hundred dollars ($550)
        if the words are right:   five hundred dollars ($500)
        if the figures are right: five hundred fifty dollars ($550)
      <stdin>:1:109: the words and the figures agree
        found: over three million (3,100,000)
      <stdin>:3:14: the words say 30, but the figures say 31
        found:                    thirty (31)
        if the words are right:   thirty (30)
        if the figures are right: thirty-one (31)
      <stdin>:4:44: the words and the figures agree
        found: over two million (2,100,000)

      """
    expect report_on("--all", input) == (1, expected)
  })
}

test "a denial in the bracket or an ordinal makes a limit, and a cap on the bracket doesn't"
    with scenarios {
  with_tool(() => {
    input = """
      Pay about five hundred (not more than 510).

      It shall not pay five hundred (about 510).

      We saw over about five hundred (525).

      It is about the one hundredth (about 101st) time.

      """
    expected = """
      <stdin>:1:11: the words say 500, but the figures say 510
        found:                    five hundred (not more than 510)
        if the words are right:   five hundred (not more than 500)
        if the figures are right: five hundred ten (not more than 510)
      <stdin>:3:18: the words and the figures agree
        found: five hundred (about 510)
      <stdin>:5:8: the words and the figures agree
        found: over about five hundred (525)
      <stdin>:7:17: the words say 100th, but the figures say 101st
        found:                    one hundredth (about 101st)
        if the words are right:   one hundredth (about 100th)
        if the figures are right: one hundred first (about 101st)

      """
    expect report_on("--all", input) == (1, expected)
  })
}
