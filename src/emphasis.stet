// Keeps Markdown's emphasis balanced when words that have a part of it are replaced.
import ./tokens { Token }

fn is_mark(c: Char) -> Bool { c is '*' | '_' | '`' }

fn only(text: Str, is_kept: fn(Char) -> Bool) -> Text {
  var kept = ""
  for c in text.chars {
    if is_kept(c) { kept.push_char(c) }
  }

  kept
}

pub fn removed_from(text: Str) -> Text { only(text, c => not is_mark(c)) }

// Marks such as "**" that stand together.
data Run { marks: Text, closes: Bool }

// Returns the runs between the tokens whose partners aren't among them.
fn loose_runs(text: Str, tokens: [Token]) -> List<Run> {
  var loose = List<Run>()
  for at in 1..tokens.size {
    // The tokens of "½" share one character.
    gap = text.slice(tokens[at - 1].end, tokens[at].start) else continue
    for piece in gap.words() {
      marks = only(piece, is_mark)
      if marks.is_empty() { continue }
      if loose.last() is some(last) and last.marks == marks {
        _ = loose.pop()
      } else {
        // With no space on either side, they open in "$**5" and close in "5**%".
        closes = if piece == gap {
          tokens[at - 1].kind is not :mark
        } else {
          gap.starts_with(piece)
        }

        loose.push(Run { marks, closes })
      }
    }
  }

  loose
}

// Returns a wording to replace the tokens, with any emphasis that opened or closed among them moved
// to its start or its end.
pub fn carried_over(text: Str, tokens: [Token], wording: Str) -> Text {
  var before = "", after = ""
  for run in loose_runs(text, tokens) {
    if run.closes { after.add(run.marks) } else { before.add(run.marks) }
  }

  "{before}{removed_from(wording)}{after}"
}
