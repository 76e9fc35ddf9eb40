// Words and signs that may end an amount or introduce its second half, and that say nothing about
// its value.
import ./figures { ShortScale }
import ./tokens { Token, key_at, skip_all }

const closers: List<Text> = ["only", "exactly", "even", "/ -", ". -", "/ ="]

const lead_ins: List<Text> = [
  "in words", "in figures", "i . e", "that is", "namely", "say", "being", "or", "exactly",
  "precisely", "actually", "±", "+ / -", "+", "=", ":", ",", ".",
  // These loosen an amount only if the style sheet says so, but they mustn't hide the pair.
  "slightly", "somewhat", "a little", "very", "just", "some", "under", "less than", "fewer than",
  "at least", "at most", "up to", "close to", "in excess of", "not more than", "no more than",
  "not less than", "no less than",
]

pub fn skip_closers(tokens: [Token], at: Size) -> Size { skip_all(tokens, at, closers) }

pub fn skip_lead_ins(tokens: [Token], at: Size) -> Size { skip_all(tokens, at, lead_ins) }

// Says whether a point after the word at `at` belongs to it, as in "per cent." and "5 cr.".
pub fn is_abbreviation(tokens: [Token], at: Int) -> Bool {
  match key_at(tokens, at) {
    "cent" => key_at(tokens, at - 1) == "per"
    "pct" => true
    word => ShortScale.from_name(word) is some(short) and short.takes_point
  }
}
