import ./helpers { kinds }
import ./tokens { tokenize }

fn count_pairs(text: Str, purpose: Purpose) -> Int {
  Survey(tokenize(text), style_sheet.parse(""), purpose).ranges().size
}

test "only a trial pairs garbled words with a small count or an ambiguous figure" {
  (figure, reported) = each(("250", 1), ("$50", 1), ("50", 0), ("1.250", 0))
  text = "{figure} (two hundered fifty)"
  expect count_pairs(text, :report) == reported
  expect count_pairs(text, :trial) == 1
}

test "such a bracket is a near pair, even if each of its words has a slip" {
  expect kinds("50 (twnety hundered fvie)") == [:near_pair]
}
