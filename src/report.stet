// Lays out findings for an editor to read.
import printf
import unicode
import ./findings { Finding }
import ./tokens { unwrapped }

// Both count from 1, and a column counts characters.
type Position { line: Int = 1, column: Int = 1 }

// Every byte of UTF-8 starts a character, unless it's 10xxxxxx.
spec fn column_after(before: [u8]) -> Int {
  last = before.last() else return 1
  if last == '\n' { return 1 }
  column_after(before[..before.size - 1]) + if 0x80 <= last <= 0xbf { 0 } else { 1 }
}

spec fn Position.is_at(self, text: [u8], offset: Int) -> Bool {
  0 <= offset <= text.size
    and @line == 1 + text[..offset].count_of('\n')
    and @column == column_after(text[..offset])
}

fn Position.advance(edit self, text: Str, from: Size, to: Size) {
  require from <= to <= text.size
  claim if (old self).is_at(text, from) { @is_at(text, to) }

  for at in from..to {
    match text[at] {
      '\n' => self = Position { line: @line + 1 }
      0x80..=0xbf => {}
      else => @column += 1
    }
  }
}

// Puts a document's text on one line that's safe to show on a terminal.
fn one_line(text: Str) -> Text {
  printf.replace_control_chars(unicode.words(unwrapped(text)).join(" "))
}

// Returns a label and a text for what was found, and then for each correction.
fn rows_of(finding: Finding) -> List<(Text, Text)> {
  claim result.size == 1 + finding.corrections.size
  claim every at, correction in finding.corrections {
    result[at + 1].1 == one_line(correction.wording)
  }

  var rows: List<(Text, Text)> = [("found:", one_line(finding.quote))]
  rows.append(
    finding.corrections.map(
      correction => ("if {one_line(correction.condition)}:", one_line(correction.wording))
    )
  )
  rows
}

fn render_entry(name: Str, position: Position, finding: Finding) -> Text {
  claim result.contains(":{position.line}:{position.column}: ")
  claim every row in rows_of(finding) { result.contains(row.1) }

  rows = rows_of(finding)
  width = rows.map(((label, _)) => unicode.display_width(label)).max() else panic("there's a row")
  var entry = printf.replace_control_chars(name)
  entry.add(":{position.line}:{position.column}: ")
  entry.add("{one_line(finding.message)}\n")
  for (label, text) in rows {
    lead = "  {unicode.pad_end(label, width)} "
    prove appears_at(entry.bytes + lead.bytes + text.bytes + ['\n'], text, entry.size + lead.size)
    entry.add("{lead}{text}\n")
  }

  entry
}

fn positions_of(text: Str, findings: [Finding]) -> List<Position> {
  claim result.size == findings.size
  claim every at, position in result { position.is_at(text, findings[at].offset) }

  var positions = List<Position>(), position = Position {}, offset = 0
  for finding in findings {
    position.advance(text, offset, finding.offset)
    offset = finding.offset
    positions.push(position)
  }

  positions
}

// Returns an entry for each finding. They have to be in the document's order.
pub fn render(name: Str, text: Str, findings: [Finding]) -> List<Text> {
  claim result.size == findings.size
  claim every at, entry in result {
    entry == render_entry(name, positions_of(text, findings)[at], findings[at])
  }

  positions = positions_of(text, findings)
  List.filled_by(findings.size, at => render_entry(name, positions[at], findings[at]))
}
