// The words that may follow a bracket's sum of money or percentage, as in "($5,100 per month)".
import ./read_words { read_number }
import ./slips { is_slip }
import ./tokens { Token, is_kind, key_at, longest_end }
import ./vocabulary { is_number_word, is_slip_in_scale }

const openers: List<Text> = [
  "per", "each", "plus", "including", "excluding", "net", "gross", "monthly", "annually", "p . a .",
  "/",
]

fn is_number(tokens: [Token], at: Size) -> Bool {
  is_kind(tokens, at, :digits)
    or is_number_word(key_at(tokens, at))
    or key_at(tokens, at) == "dozen"
    or read_number(tokens, at) is not none
    or is_slip(tokens, at)
    or is_slip_in_scale(key_at(tokens, at))
}

// Returns the position of the closing bracket, if further words run from `start` up to one.
pub fn find_close(tokens: [Token], start: Size) -> Size? {
  var depth = 0
  for at in (try longest_end(tokens, start, openers))..tokens.size {
    match key_at(tokens, at) {
      "(" | "[" => depth += 1
      ")" | "]" if depth == 0 => return at
      ")" | "]" => depth -= 1
      else => if is_number(tokens, at) { return none }
    }
  }

  none
}
