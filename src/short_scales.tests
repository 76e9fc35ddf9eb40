// A letter after a count's digits is a scale, or a noun that the words name too, or else the pair
// isn't compared. It's never dropped.
import server/scenarios
import ./command { report_on, with_tool }
import ./findings { Kind }
import ./helpers { Small, expect_either_order, expect_whole, in_sentence, kinds, outline, spelt }

table Large | letter: Str | zeros: Size {
  million   | "m"         | 6
  billion   | "b"         | 9
}

// What stands around a pair mustn't change how it's read.
const neighbors: List<(Text, Text)> = [
  ("", ""),
  ("$3 million for ", ""),
  ("", ", and a billion more"),
]

fn expect_anywhere(words: Str, figure: Str, kind: Kind) {
  for pair in ["{words} ({figure})", "{figure} ({words})"] {
    for (before, after) in neighbors { expect kinds(in_sentence(before + pair + after)) == [kind] }
  }
}

test "a capital that touches the digits is a scale, whatever the words say" (
  n: Small,
  large: Large,
) {
  (figure, count) = ("{n}00{large.letter.upper_ascii()}", spelt(n * 100))
  for noun in ["", " shares", " metres"] {
    expect_anywhere(spelt(n * 100 * 10.pow(large.zeros)) + noun, figure + noun, :agreement)
    expect_anywhere(count + noun, figure + noun, :disagreement)
    expect_either_order(count + noun, figure + noun, :disagreement)
  }
}

test "any other letter is a scale if the pair's own words have one, however far off" (
  n: Small,
  hundredths: Small,
  large: Large,
) {
  words = spelt((n * 100 + hundredths) * 10.pow(large.zeros - 2))
  for letter in [large.letter, " {large.letter}", " {large.letter.upper_ascii()}"] {
    (right, wrong) = ("{n}.{hundredths.zero_pad(2)}{letter}", "{n + 1}{letter}")
    for noun in ["", " ordinary shares"] {
      expect_anywhere(words + noun, right + noun, :agreement)
      expect_either_order(words + noun, wrong + noun, :disagreement)
    }

    expect_either_order("fvie {large.name}", "1{letter}", :unreadable)
    expect_either_order("one {large.name} thousand", right, :unreadable)
  }
}

test "with no such word, a pair is compared only if its words name the letter's noun" (n: Small) {
  words = spelt(n * 100)
  for letter in ["m", " m", " M", "b", " b", " B", "mm", "MM", " mil", " bil"] {
    for noun in ["", " shares"] {
      expect_anywhere(words + noun, "{n}00{letter}{noun}", :near_pair)
    }
  }

  for (letter, noun) in [("m", "metres"), (" m", "meters"), (" mm", "millimetres")] {
    expect_anywhere("{words} {noun}", "{n}00{letter}", :agreement)
    expect_whole("{words} {noun} ({n}01{letter})", :disagreement)
    expect outline(in_sentence("{words} ({n}00{letter}) {noun}"))
      == [(:agreement, "{words} ({n}00{letter})")]
  }
}

test "a clause's letter is a scale beside words, but doesn't make its number ambiguous" {
  expect outline(in_sentence("Section two (2B)")) == [(:disagreement, "two (2B)")]
  expect outline(in_sentence("Section 4.2.1B")) == []
  expect outline(in_sentence("1,23,45M")) == [(:ambiguity, "1,23,45M")]
}

test "a count keeps its M or B, and metres aren't millions" with scenarios {
  with_tool(() => {
    input = """
      We issued five hundred (500M) shares.

      It has two users (2B users).

      We sold one million two hundred and fifty thousand shares (1.25M shares).

      The bridge is two hundred metres (200 m) long and cost $3 million.

      We bought five million (5m) shares.

      We kept five hundred (500m) shares.

      """
    expected = """
      <stdin>:1:11: the words say 500, but the figures say 500,000,000
        found:                    five hundred (500M)
        if the words are right:   five hundred (500)
        if the figures are right: five hundred million (500M)
      <stdin>:3:8: the words say 2, but the figures say 2,000,000,000
        found:                    two users (2B users)
        if the words are right:   two users (2 users)
        if the figures are right: two billion users (2B users)
      <stdin>:5:9: the words and the figures agree
        found: one million two hundred and fifty thousand shares (1.25M shares)
      <stdin>:7:15: the words and the figures agree
        found: two hundred metres (200 m)
      <stdin>:9:11: the words and the figures agree
        found: five million (5m)
      <stdin>:11:9: the words and the figures weren't compared
        found: five hundred (500m)

      """
    expect report_on("--all --unchecked", input) == (1, expected)
  })
}
