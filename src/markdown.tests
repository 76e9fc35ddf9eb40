// A document means the same however Markdown marks it up, and wherever its lines end.
import ./findings { Finding }
import ./phrasings { Small, spelt }
import ./style_sheet

fn findings_in(text: Str) -> List<Finding> { findings.check(text, style_sheet.parse("")) }

// Each has a figure that fits only the end of its words.
fn wrong_pairs(high: Small, low: Small) -> List<Text> {
  words = "{spelt(high)} thousand & {spelt(low)}"
  [
    "{words} dollars (${low})",
    "{low}% ({words} percent)",
    "over {words} [{low}] percent",
    "~{low} ({words.replace(" ", "-")})",
  ]
}

const markups: List<(Text, Text)> = [
  ("&", "&amp;"),
  ("&", `\&`),
  ("(", `\(`),
  (")", `\)`),
  ("[", `\[`),
  ("]", `\]`),
  ("%", `\%`),
  (" ", "&nbsp;"),
  (" ", "\n"),
  (" ", "\\\r\n"),
  (" ", "\n> "),
  (" ", "\n>> "),
  (" t", "\n>t"),
  ("-", "-\n> "),
]

test "no escape and no line break changes what's found" (high: Small, low: Small) {
  for pair in wrong_pairs(high, low) {
    expect findings_in(pair).map(finding => finding.kind) == [:disagreement]
    for (plain, marked) in markups {
      found = findings_in(pair.replace(plain, marked))
      expect found.map(finding => (finding.kind, copy finding.quote))
        == [(:disagreement, pair.replace(plain, marked))]
    }
  }
}
