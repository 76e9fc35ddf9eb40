// People write amounts in ways that the program's own speller doesn't. These tests build them from
// their parts, and expect that all of each is judged.
import ./amount { Unit }
import ./phrasings { Small, expect_either_order, in_digits, outline, spelt }

const dollars = Unit.money(:dollar)

// Expects that the words agree with the right figure, and not with the one for a part of them.
fn expect_all_judged(words: Str, all: Str, some_of: Str) {
  expect_either_order(words, all, :agreement)
  expect_either_order(words, some_of, :disagreement)
}

test "an amount needn't start with a number, whatever word comes before it" (end: Small) {
  last = spelt(end)

  // The words, and what all of them and their end come to, in cents.
  forms: List<(Text, Int, Int)> = [
    ("a dollar and {last} cents", 100 + end, end),
    ("a dollar {last}", 100 + end, end * 100),
    ("hundred and {last} dollars", (100 + end) * 100, end * 100),
    ("hundred {last} thousand dollars", (100 + end) * 100_000, end * 100_000),
    ("hundred thousand dollars", 10_000_000, 100_000),
    ("half million dollars", 50_000_000, 100_000_000),
    ("half-million dollars", 50_000_000, 100_000_000),
    ("quarter million dollars", 25_000_000, 100_000_000),
    ("quarter of a million dollars", 25_000_000, 100_000_000),
  ]

  for (words, all, tail) in forms {
    (right, wrong) = (in_digits(all, 100, dollars), in_digits(tail, 100, dollars))
    expect_all_judged(words, right, wrong)
    for before in ["the", "that", "the first", "each", "any other"] {
      expect outline("{before} {words} ({right})") == [(:agreement, "{words} ({right})")]
      expect outline("{before} {words} ({wrong})") == [(:disagreement, "{words} ({wrong})")]
    }
  }
}

test "a percentage is judged from its first word" (part: Small, others: Small) {
  whole = part + others
  for joint in ["in every", "out of every"] {
    words = "{spelt(part)} {joint} {spelt(whole)}"
    expect_all_judged(words, in_digits(part * 100, whole, :percent), "{whole + 100}%")
  }

  expect_all_judged("{spelt(part)} and one-half of one percent", "{part}.5%", "1%")
}
