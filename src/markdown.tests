// A document means the same however Markdown marks it up, and wherever its lines end.
import server/scenarios
import ./command { report_on, with_tool }
import ./helpers {
  Small, findings_in, in_sentence, kinds, messages, only_finding, outline, pasted, put_together,
  spelt, wordings,
}
import ./report

// Each has a figure that fits only the end of its words.
fn wrong_pairs(high: Small, low: Small) -> List<Text> {
  words = "{spelt(high)} thousand & {spelt(low)}"
  [
    "{words} dollars (${low})",
    "{low}% ({words} percent)",
    "over {words} [{low}] percent",
    "~{low} ({words.replace(" ", "-")})",
  ]
}

const markups: List<(Text, Text)> = [
  ("&", "&amp;"),
  ("&", `\&`),
  ("(", `\(`),
  (")", `\)`),
  ("[", `\[`),
  ("]", `\]`),
  ("%", `\%`),
  (" ", "&nbsp;"),
  (" ", "\n"),
  (" ", "\\\r\n"),
  (" ", "\n> "),
  (" ", "\n>> "),
  (" t", "\n>t"),
  ("-", "-\n> "),
]

test "no escape and no line break changes what's found" (high: Small, low: Small) {
  for pair in wrong_pairs(high, low) {
    expect kinds(pair) == [:disagreement]
    for (plain, marked) in markups {
      expect outline(pair.replace(plain, marked)) == [(:disagreement, pair.replace(plain, marked))]
    }
  }
}

// Returns each wording as the report prints it, which is what an editor pastes.
fn printed_wordings(text: Str) -> List<Text> {
  [entry] = report.render("", text, findings_in(text)) else panic("not one finding")
  entry.lines()[2..].map(row => copy (row.cut(':').1 else panic("a row has a label")).trim())
}

test "every correction passes as it's printed" (high: Small, low: Small) {
  for pair in wrong_pairs(high, low) {
    for (plain, marked) in markups {
      for wording in printed_wordings(pair.replace(plain, marked)) {
        expect outline(wording) == [(:agreement, copy wording)]
      }
    }
  }
}

// Says whether each `mark` that opens emphasis touches its text, and has one that closes it.
fn is_balanced(text: Str, mark: Str) -> Bool {
  pieces = text.split_text(mark)
  for at, piece in pieces {
    if at % 2 == 1 and (piece.is_empty() or piece.trim() != piece) { return false }
  }

  pieces.size % 2 == 1
}

test "a correction leaves emphasis balanced, wherever it starts and ends" (n: Small) {
  for pair in [
    "It is about {spelt(n)} thousand dollars ( $7 million ) now",
    "It is US$ 7 million ( just over {spelt(n)} thousand dollars ) now",
    "It is {spelt(n)} thousnad dollars ( $7 million ) now",
    "It is $7 million ( {spelt(n)} thousnad dollars ) now",
  ] {
    words = pair.words().list()
    for mark in ["**", "_"] {
      for start in 0..words.size {
        for end in start + 1..=words.size {
          (before, inside, after) =
            (words[..start].join(" "), words[start..end].join(" "), words[end..].join(" "))
          text = "{before} {mark}{inside}{mark} {after}"
          finding = only_finding(text)
          expect not finding.message.contains(mark)
          for correction in finding.corrections {
            pasted = text.replace(finding.quote, correction.wording)
            expect (copy pasted, is_balanced(pasted, mark)) == (copy pasted, true)
          }
        }
      }
    }
  }
}

test "no markup makes an exact amount a rounded one" (hundreds: u16) {
  n = (Int(hundreds) + 1) * 100
  for mark in ["*", "**", "_", "__", "`", "\"", "~~", "~~~"] {
    for pair in ["{spelt(n)} ({n + 1})", "{n + 1} ({spelt(n)})"] {
      for text in ["{mark}{pair}{mark}", "{mark}old{mark} {pair}", "{mark}old{mark}{pair}"] {
        expect outline(in_sentence(text)) == [(:disagreement, copy pair)]
      }

      expect outline(in_sentence("~old~ {pair}")) == [(:disagreement, copy pair)]
      expect outline(in_sentence("{mark}old{mark} ~{pair}")) == [(:agreement, "~{pair}")]
    }
  }
}

fn escaped(text: Str) -> Text { text.replace("$", `\$`) }

fn unescaped(text: Str) -> Text { text.replace(`\$`, "$") }

test "a pair that starts with an escaped dollar sign is reported at the sign" {
  found = only_finding(`\$6 (five dollars)`)
  expect (found.offset, found.quote) == (1, "$6 (five dollars)")
  expect wordings(`\$6 (five dollars)`) == ["$5 (five dollars)", "$6 (six dollars)"]

  moved = only_finding(`\$6 (over ten)`)
  expect (moved.offset, moved.quote) == (1, `\$6 (over ten)`)
  expect wordings(`\$6 (over ten)`) == [`over \$10 (over ten)`, `\$6 (six)`]
}

test "escaping every dollar sign changes nothing but the backslashes" (
  before: List<(u8, Bool)>,
  after: List<(u8, Bool)>,
) {
  for figure in ["$5", "$6", "US$6", "-$6", "6$", "$.50", "$1.500", "$1, 000", "about $6", "€6"] {
    for words in [
      "five dollars", "over five", "five euros", "minus five", "US$ Five", "a hundered five",
    ] {
      for pair in ["{words} ({figure})", "{figure} ({words})", "{figure}, or {words}"] {
        text = "{put_together(before.first_items(3))}{pair}{put_together(after.first_items(3))}"
        markdown = escaped(text)
        (expected, found) = (findings_in(text), findings_in(markdown))
        expect found.map(finding => copy finding.message) == messages(text)
        for at, finding in found {
          plain = expected[at]
          expect markdown[finding.offset..].trim_prefix("$")
            == escaped(text[plain.offset..].trim_prefix("$"))
          expect pasted(markdown, finding).map(unescaped) == pasted(text, plain)
          if plain.quote.has('$') {
            expect pasted(markdown, finding) == pasted(text, plain).map(escaped)
          }
        }
      }
    }
  }
}

test "Markdown's markup doesn't split an amount" {
  text = each(
    "One Hundred &amp; Fifty (50)",
    `One Hundred \& Fifty (50)`,
    ">> one hundred and\n>> fifty (50)",
  )

  expect kinds(text) == [:disagreement]
}

test "Markdown's escaped dollar sign is read, and kept" with scenarios {
  with_tool(() => {
    input = """
      Pay Five Thousand Dollars (\\$5,100).
      Pay ten dollars (US\\$10) within thirty (30) days.

      """
    expected = """
      <stdin>:1:5: the words say $5,000, but the figures say $5,100
        found:                    Five Thousand Dollars (\\$5,100)
        if the words are right:   Five Thousand Dollars (\\$5,000)
        if the figures are right: Five Thousand One Hundred Dollars (\\$5,100)
      <stdin>:2:5: the words and the figures agree
        found: ten dollars (US\\$10)
      <stdin>:2:33: the words and the figures agree
        found: thirty (30)

      """
    expect report_on("--all", input) == (1, expected)
  })
}

test "a pair that runs over lines is printed as it would be typed on one" with scenarios {
  with_tool(() => {
    (_, report) = report_on("", "> Pay twenty-\n> five dollars ($26).\n")
    expect report.contains("if the words are right:   twenty-five dollars ($25)\n")
  })
}
