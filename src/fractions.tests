// A fraction is judged whole, as a share beside a percentage or as a part of its unit.
import server/scenarios
import ./amount { Unit }
import ./command { report_on, with_tool }
import ./helpers {
  Measure, Small, expect_all_judged, expect_either_order, in_digits, in_sentence, judged, kinds,
  outline, spelt,
}
import ./ratio
import ./spell { Manner }

test "so many in so many is that share, beside a percentage" (some_of: u16, others: u16) {
  count = Int(some_of)
  for (part, whole) in [(count, count + Int(others) + 1), (count + 1, count + 1)] {
    share = in_digits(part * 100, whole, :percent)

    // The last number, the first, and the share with its point in the wrong place.
    mistakes = [(whole, 1), (part, 1), (part, whole)].map(((a, b)) => in_digits(a, b, :percent))
    for joint in [" in ", "-in-", " out of ", "-out-of-"] {
      words = spelt(part) + joint + spelt(whole)
      expect_either_order(words, share, :agreement)
      for mistake in mistakes {
        if mistake != share { expect_either_order(words, mistake, :disagreement) }
      }

      if part == 0 { continue }
      a_little_less = in_digits(part * 99, whole, :percent)
      expect_either_order("nearly {words}", a_little_less, :agreement)
      expect_either_order("over {words}", a_little_less, :disagreement)
    }
  }
}

test "so many in so many is two amounts, beside any other figure" (part: Small, whole: Small) {
  for sign in ["", "$"] {
    pair = "{spelt(whole)} ({sign}{whole})"
    expect outline(in_sentence("{spelt(part)} in {pair}")) == [(:agreement, copy pair)]
    expect outline(in_sentence("{spelt(part)} out of {pair}")) == [(:agreement, copy pair)]
  }
}

type Bottom = Int where 2 <= it <= 99

test "a fraction of one of any unit is that fraction of it" (
  top: Small,
  bottom: Bottom,
  unit: Measure,
) {
  name: Text = match unit {
    :plain | :ordinal | :percent => "percent"
    :basis_points => "basis point"
    :money(currency) => currency.name
    :coins(coin) => coin.name
    :coins_of(owner) => "{owner.name} cent"
  }

  named: Unit = if unit is :plain { :percent } else { unit }
  part = top % (bottom - 1) + 1
  fraction =
    spell.spell(try ratio.of(part).divided_by(ratio.of(bottom)), Manner { prefers_fractions: true })
  one = in_digits(1, 1, named)
  for article in ["a", "one"] {
    words = "{fraction} of {article} {name}"
    expect_either_order(words, in_digits(part, bottom, named), :agreement)
    expect_either_order(words, one, :disagreement)
  }

  // These aren't read as one amount in words, so their end mustn't be judged in their place.
  for other in ["{part}/{bottom}", "two and {fraction}"] {
    if not named.is_percentage() {
      expect judged(in_sentence("{other} of one {name} ({one})")) == []
    }

    expect judged(in_sentence("{other} of a {name} ({one})")) == []
  }
}

test "a fraction in words is one percentage, unless percent follows the pair" (
  top: Small,
  bottom: Bottom,
) {
  part = top % (bottom - 1) + 1
  words =
    spell.spell(try ratio.of(part).divided_by(ratio.of(bottom)), Manner { prefers_fractions: true })
  (share, hundredth) = (in_digits(part * 100, bottom, :percent), in_digits(part, bottom, :percent))
  for qualifier in ["", "about ", "nearly ", "over "] {
    expect_either_order(qualifier + words, share, :agreement)
    expect_either_order(qualifier + words, hundredth, :disagreement)
  }

  for unit in ["percent", "of one percent", "of a percent", "of 1%"] {
    expect kinds(in_sentence("{words} ({hundredth}) {unit}")) == [:agreement]
  }
}

test "a percentage is judged from its first word" (part: Small, others: Small) {
  whole = part + others
  for joint in ["in every", "out of every"] {
    words = "{spelt(part)} {joint} {spelt(whole)}"
    expect_all_judged(words, in_digits(part * 100, whole, :percent), "{whole + 100}%")
  }

  expect_all_judged("{spelt(part)} and one-half of one percent", "{part}.5%", "1%")
}

test "a fraction is of the unit or the scale that's next to it" (high: Small, low: Small) {
  (first, last, dollars) = (spelt(high), spelt(low), Unit.money(:dollar))

  // The words, and what all of them and a part of them come to, in thousandths of a dollar.
  forms: List<(Text, Int, Int)> = [
    ("{first} dollars and one half of one cent", high * 1000 + 5, 5),
    ("{first} dollars and half a cent", high * 1000 + 5, 5),
    ("{first} dollars and a half", high * 1000 + 500, 500),
    (
      "{first} million and a quarter dollars",
      (high * 100 + 25) * 10_000_000,
      high * 1_000_000_000 + 250,
    ),
    (
      "{first} crore {last} and a half lakh dollars",
      ((high * 100 + low) * 10 + 5) * 10_000_000,
      100_000_000,
    ),
    (
      "{first} million {last} point two thousand dollars",
      ((high * 1000 + low) * 10 + 2) * 100_000,
      1_000_000,
    ),
  ]

  for (words, all, some_of) in forms {
    expect_all_judged(words, in_digits(all, 1000, dollars), in_digits(some_of, 1000, dollars))
  }
}

test "a fraction of something else isn't added to a sum" {
  expect outline(in_sentence("five dollars and one half (1/2) of the costs"))
    == [(:agreement, "one half (1/2)")]
}

test "a fraction isn't a hundredth of itself" {
  expect kinds(each("one fifth (0.2%)", "over half (0.5%)", "0.33% (about a third)"))
    == [:disagreement]
}

test "one in five is a fraction beside a percentage, and nowhere else" with scenarios {
  with_tool(() => {
    input = """
      Nine out of ten (90%) agree, and six-in-ten (60%) vote.
      Nearly one in five (19%) left, and 25% (one in four) stayed.
      Two out of three (3) directors may act.

      """
    expected = """
      <stdin>:1:1: the words and the figures agree
        found: Nine out of ten (90%)
      <stdin>:1:34: the words and the figures agree
        found: six-in-ten (60%)
      <stdin>:2:1: the words and the figures agree
        found: Nearly one in five (19%)
      <stdin>:2:36: the words and the figures agree
        found: 25% (one in four)
      <stdin>:3:12: the words and the figures agree
        found: three (3)

      """
    expect report_on("--all", input) == (0, expected)
  })
}

test "one in five is corrected as one fifth is" with scenarios {
  with_tool(() => {
    input = """
      One in five (5%) adults smoke.

      """
    expected = """
      <stdin>:1:1: the words say 20%, but the figures say 5%
        found:                    One in five (5%)
        if the words are right:   One in five (20%)
        if the figures are right: Five percent (5%)

      """
    expect report_on("", input) == (1, expected)
  })
}

test "a fraction of one cent is judged whole" with scenarios {
  with_tool(() => {
    input = """
      Par value is one-tenth of one cent ($0.01).
      Class B has one-hundredth of one cent ($0.0001).
      Pay one half of five thousand dollars ($5,000).

      """
    expected = """
      <stdin>:1:14: the words say 0.1 cents, but the figures say $0.01
        found:                    one-tenth of one cent ($0.01)
        if the words are right:   one-tenth of one cent ($0.001)
        if the figures are right: one cent ($0.01)
      <stdin>:2:13: the words and the figures agree
        found: one-hundredth of one cent ($0.0001)
      <stdin>:3:17: the words and the figures agree
        found: five thousand dollars ($5,000)

      """
    expect report_on("--all", input) == (1, expected)
  })
}
