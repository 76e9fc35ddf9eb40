// A limit passes only if its two halves are exactly the same, whatever the style sheet says.
import ./findings { Finding, Kind }
import ./helpers { findings_in, kinds, only_finding, reports, spelt }

const sheets: List<Text> = [
  "",
  "about = any\nnearly = any\nover = any",
  "not more than = about any\nno more than = about 20%\nnot over = over any",
]

const denials: List<Text> = [
  "In no event shall the fee under Section 4.2, with tax, be",
  "IN NO CASE may it, e.g. after a review; or later, run to",
  "Under No Circumstances (none at all!) will Mr. de Vere pay",
  "At no\ntime in 2027. 2028 too, is it ever to be",
  "The fee **shall not**, unless both sides agree, be",
  "It is not",
  "It is no",
  "It can never be let go",
]

const qualifiers: List<Text> = [
  "more than", "over", "just over", "about", "approx.", "~", "nearly", "just under",
  "more than about", "roughly over",
]

test "a limit passes only if its halves are the same, and so does each correction" (
  hundreds: u16,
  denial: u8,
  qualifier: u8,
) {
  n = (Int(hundreds) + 1) * 100
  lead = "{denials[Int(denial) % denials.size]} {qualifiers[Int(qualifier) % qualifiers.size]} "
  for sheet in sheets {
    for (shown, kind) in [
      (n - 1, Kind.disagreement),
      (n, Kind.agreement),
      (n + 1, Kind.disagreement),
    ] {
      for pair in [
        "{spelt(n)} dollars (${shown})",
        "${shown} ({spelt(n)} dollars)",
        "{spelt(n)} dollars (about ${shown} per month)",
        "${shown} (over {spelt(n)} dollars)",
        "{shown}, or nearly {spelt(n)}",
      ] {
        found = findings_in(lead + pair, sheet)
        expect found.map(finding => (finding.kind, copy finding.quote)) == [(kind, copy pair)]
        for correction in found[0].corrections {
          expect kinds(lead + correction.wording, sheet) == [:agreement]
        }
      }
    }
  }
}

test "a limit in the bracket is exact too" {
  sheet = sheets[each(0..sheets.size)]
  expect kinds("about five hundred (not more than 510)", sheet) == [:disagreement]
  expect kinds("about five hundred (not more than 500)", sheet) == [:agreement]
}

test "a cap is reported as any other limit is" {
  pair = each("one in five (21%)", "five dollars (€6)", "five thousnad (5,000)", "five ($1.500)")
  expected = reports("It is not more than {pair}")
  expect expected.size > 2
  expect reports("It shall not, for any reason, be more than {pair}") == expected
}

test "a cap ends with its sentence, and nowhere else" {
  pair = "over five hundred (510)"
  for end in [
    ". Sales were",
    "? Yes,",
    "!\nÉ had",
    ".\" *It* was",
    " the U.S. Government",
    "\n\n",
  ] {
    expect kinds("It shall not go on{end} {pair}") == [:agreement]
  }

  for inside in [". and it was", "; And it was", ": And it was", "\nAnd it was", ".Net, and"] {
    expect kinds("It shall not go on{inside} {pair}") == [:disagreement]
  }

  expect kinds("It shall not pay five U.S. Dollars ($5), and is {pair}") == [:agreement, :agreement]
  expect kinds("It shall not be {pair} or {pair}") == [:disagreement, :disagreement]
  expect kinds("It was {pair}, and shall not grow") == [:agreement]
}

test "no other denial, and no qualifier in the second half, makes a cap" {
  expect kinds(each("It will not", "In no way") + ", we hear, be over five hundred (510)")
    == [:agreement]
  expect kinds("It shall not pay " + each("five hundred (about 510)", "510, or about five hundred"))
    == [:agreement]
}

const overs: List<Text> = ["over", "Over", "more than", "just over", "**well over**"]

const within_reach: List<Text> = [
  " some ",
  " an estimated ",
  ", say, ",
  " a well-publicised ",
  " (we think) ",
  " the U.K. ",
  " 2026's record ",
  " our R&D/IT ",
  " — a record — ",
  "\nan\nestimated ",
]

test "over never passes for less, with up to two words before its amount" (
  hundreds: u16,
  over: u8,
  between: u8,
) {
  n = (Int(hundreds) + 1) * 100
  lead = overs[Int(over) % overs.size] + within_reach[Int(between) % within_reach.size]
  for sheet in sheets {
    for second in [n - 1, n, n + 1] {
      for pair in [
        "{spelt(n)} (about {second})",
        "{spelt(n)} dollars (nearly {second * 100} cents)",
        "{n} (about {spelt(second)})",
        "${n} (over {spelt(second)} dollars)",
        "{n}, or nearly {spelt(second)}",
        "one in {spelt(n)} (about {second}/{n * n / 100}%)",
      ] {
        // A smaller half is reported as a limit is, and any other as if there were no "over".
        like = if second < n { "not over " } else { "" }
        expect reports(lead + pair, sheet) == reports(like + pair, sheet)
        found = only_finding(lead + pair, sheet)
        expect second >= n or found.kind is :disagreement
        for correction in found.corrections {
          expect kinds(lead + correction.wording, sheet) == [:agreement]
        }
      }
    }
  }
}

expect kinds("over 2026's record five hundred (about 490)") == [:disagreement]

test "over doesn't reach a fourth word, the next sentence or a half with its own qualifier" {
  text = each(
    "over a total of five hundred (about 490)",
    "It is over. Five hundred (about 490)",
    "It is over! Some five hundred (about 490)",
    "over\n\nsome five hundred (about 490)",
    "over the year nearly five hundred (490)",
    "moreover some five hundred (about 490)",
    "less than some five hundred (about 490)",
  )

  expect kinds(text) == [:agreement]
}
