// A document means the same however Markdown marks it up, and wherever its lines end.
import ./findings { Finding }
import ./phrasings { Small, spelt }
import ./report
import ./style_sheet

fn findings_in(text: Str) -> List<Finding> { findings.check(text, style_sheet.parse("")) }

// Each has a figure that fits only the end of its words.
fn wrong_pairs(high: Small, low: Small) -> List<Text> {
  words = "{spelt(high)} thousand & {spelt(low)}"
  [
    "{words} dollars (${low})",
    "{low}% ({words} percent)",
    "over {words} [{low}] percent",
    "~{low} ({words.replace(" ", "-")})",
  ]
}

const markups: List<(Text, Text)> = [
  ("&", "&amp;"),
  ("&", `\&`),
  ("(", `\(`),
  (")", `\)`),
  ("[", `\[`),
  ("]", `\]`),
  ("%", `\%`),
  (" ", "&nbsp;"),
  (" ", "\n"),
  (" ", "\\\r\n"),
  (" ", "\n> "),
  (" ", "\n>> "),
  (" t", "\n>t"),
  ("-", "-\n> "),
]

test "no escape and no line break changes what's found" (high: Small, low: Small) {
  for pair in wrong_pairs(high, low) {
    expect findings_in(pair).map(finding => finding.kind) == [:disagreement]
    for (plain, marked) in markups {
      found = findings_in(pair.replace(plain, marked))
      expect found.map(finding => (finding.kind, copy finding.quote))
        == [(:disagreement, pair.replace(plain, marked))]
    }
  }
}

// Returns each wording as the report prints it, which is what an editor pastes.
fn printed_wordings(text: Str) -> List<Text> {
  [entry] = report.render("", text, findings_in(text)) else panic("not one finding")
  entry.lines()[2..].map(row => copy (row.cut(':').1 else panic("a row has a label")).trim())
}

test "every correction passes as it's printed" (high: Small, low: Small) {
  for pair in wrong_pairs(high, low) {
    for (plain, marked) in markups {
      for wording in printed_wordings(pair.replace(plain, marked)) {
        expect findings_in(wording).map(finding => (finding.kind, copy finding.quote))
          == [(:agreement, copy wording)]
      }
    }
  }
}
