// Lays out findings for an editor to read.
import printf
import unicode
import ./findings { Finding }

// Both count from 1, and a column counts characters.
type Position { line: Int = 1, column: Int = 1 }

fn Position.advance(edit self, text: Str) {
  for c in text.chars {
    if c == '\n' { self = Position { line: @line + 1 } } else { @column += 1 }
  }
}

// Puts a document's text on one line that's safe to show on a terminal.
fn one_line(text: Str) -> Text { printf.replace_control_chars(unicode.words(text).join(" ")) }

fn render_details(finding: Finding) -> Text {
  var rows: List<(Text, Text)> = [("found:", one_line(finding.quote))]
  for correction in finding.corrections {
    rows.push(("if {one_line(correction.condition)}:", one_line(correction.wording)))
  }

  width = rows.map(((label, _)) => unicode.display_width(label)).max() else panic("there's a row")
  rows.map(((label, text)) => "  {unicode.pad_end(label, width)} {text}\n").join("")
}

// `findings` have to be in the document's order.
pub fn render(name: Str, text: Str, findings: [Finding]) -> Text {
  var report = "", position = Position {}, offset = 0
  for finding in findings {
    position.advance(text[offset..finding.offset])
    offset = finding.offset
    report.add("{printf.replace_control_chars(name)}:{position.line}:{position.column}: ")
    report.add("{one_line(finding.message)}\n{render_details(finding)}")
  }

  report
}
