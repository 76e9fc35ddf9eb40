import server/scenarios
import ./amount { Amount }
import ./command { report_on, with_tool }
import ./helpers {
  expect_either_order, expect_whole, in_digits, in_sentence, judged, outline, wordings,
}
import ./ratio
import ./spell { Manner }
import ./write_words { Case }

test "two ordinals agree just if they're the same, and each correction passes" (
  count: u32,
  manner: Manner,
  case: Case,
) {
  for n in [Int(count) % 100, Int(count), Int(count) * 100, Int(count) % 10 * 1000] {
    nth = Amount { number: ratio.of(n), unit: :ordinal }
    said = write_words.write(nth, write_words.Style { manner, case })

    // The last two are what the end and the start of the words say.
    for shown in [n, n + 1, n % 10, n - n % 100] {
      expect_either_order(
        said,
        in_digits(shown, 1, :ordinal),
        if shown == n { :agreement } else { :disagreement },
      )
    }
  }
}

test "no qualifier rounds an ordinal" {
  qualifier = each("about", "nearly", "over")
  shown = each("99th", "101st")
  expect outline(in_sentence("{qualifier} one hundredth ({shown})"))
    == [(:disagreement, "one hundredth ({shown})")]
  expect_whole("one hundredth ({qualifier} {shown})", :disagreement)
  expect_whole("{shown} ({qualifier} one hundredth)", :disagreement)
}

test "only the numbers are compared" {
  expect_whole(each("second (2th)", "tenth (**10**th)", "fifth day [5th day]"), :agreement)
}

test "an ordinal is found whole, and takes nothing from its neighbors" {
  lead = each("the", "a", "minus", "(in dollars", "the first and", "$5 million and")
  pair = each("third (3rd)", "twenty-first (21st)", "two hundredth (200th)")
  expect outline(in_sentence("{lead} {pair} dollar")) == [(:agreement, copy pair)]
}

expect outline(in_sentence("the hundred and first (1st)"))
  == [(:disagreement, "hundred and first (1st)")]

test "an ordinal beside anything else is no pair" {
  expect judged(
    in_sentence(each("fifth (6)", "6 (fifth)", "five (5th)", "one-fifth (5th)", "fifth (5%)"))
  ) == []
}

test "elsewhere an ordinal's word is still a fraction or a noun" {
  pair = each("one hundredth (1/100th)", "1/5th (a fifth)", "five dollars per second ($5)")
  expect outline(in_sentence("on the 1st, {pair} (2nd)")) == [(:agreement, copy pair)]
}

test "a corrected ordinal keeps its style" {
  expect wordings(in_sentence("FIFTH (22ND)")) == ["FIFTH (5TH)", "TWENTY-SECOND (22ND)"]
  expect wordings(in_sentence("One Thousand and First (1002nd)"))
    == ["One Thousand and First (1001st)", "One Thousand and Second (1002nd)"]
}

test "an ordinal's ambiguous digits can only mean whole numbers" {
  expect_either_order("one thousandth", each("1.000th", "1.500th", "1,5th"), :ambiguity)
  expect wordings(in_sentence("tenth (1,5th)")) == ["tenth (10th)", "fifteenth (15th)"]
}

test "a slip anywhere in an ordinal makes all of it unreadable" {
  said = each(
    "twnety-fifth",
    "one hundred twnety-fifth",
    "one hundered and fifth",
    "a hundered and fifth",
    "fvie hundredth",
    "one milion one hundredth",
    "one hundreth",
    "twelth",
  )

  expect_either_order(said, each("5th", "100th"), :unreadable)
  expect wordings(in_sentence("{said} (5th)")) == ["fifth (5th)"]
}

expect wordings(in_sentence("Twnety-First (22nd)")) == ["Twenty-Second (22nd)"]
expect judged(in_sentence(each("set forth (4th)", "thirteen (13th)", "twelfths (12th)"))) == []

expect wordings("the 1.000th time") == ["1,000", "1"]

test "ordinals are compared, and corrected with their endings" with scenarios {
  with_tool(() => {
    input = """
      Rent is late after the fifth (10th) day.
      It rises on the 22nd (Twenty-First) of May.
      Notice is due by the one hundred twelfth (113th) day.
      Pay on the first (1st) day, and keep one-fifth (1/5th).

      """
    expected = """
      <stdin>:1:24: the words say 5th, but the figures say 10th
        found:                    fifth (10th)
        if the words are right:   fifth (5th)
        if the figures are right: tenth (10th)
      <stdin>:2:17: the words say 21st, but the figures say 22nd
        found:                    22nd (Twenty-First)
        if the words are right:   21st (Twenty-First)
        if the figures are right: 22nd (Twenty-Second)
      <stdin>:3:22: the words say 112th, but the figures say 113th
        found:                    one hundred twelfth (113th)
        if the words are right:   one hundred twelfth (112th)
        if the figures are right: one hundred thirteenth (113th)
      <stdin>:4:12: the words and the figures agree
        found: first (1st)
      <stdin>:4:38: the words and the figures agree
        found: one-fifth (1/5th)

      """
    expect report_on("--all", input) == (1, expected)
  })
}
