// Words such as "per month" after a bracket's sum or percentage change nothing that's said of it.
import server/scenarios
import ./command { report_on, with_tool }
import ./helpers { Small, expect_insertion_kept, in_sentence, judged, kinds, spelt }

const starts: List<Text> = [
  " per ", " each ", " plus ", " including ", " excluding ", " net ", " gross ", " monthly ",
  " annually ", " p.a. ", " PER\n", "/", " / ",
]

const rests: List<Text> = [
  "month",
  "calendar quarter, in advance",
  "VAT (the \"Rent\") [sic]",
  "pound of flour",
  "month, on the first day" + " and so on".repeat(20),
]

// A + marks the end of each bracket's amount. Some agree, some can't be read, and some aren't
// pairs.
fn brackets(n: Int, shown: Int) -> List<Text> {
  words = spelt(n)
  [
    "{words} dollars (${shown}+)",
    "{words} dollars a year [about ${shown}+]",
    "over {words} ({shown}%+) percent",
    "{words} cents ({shown} cents+)",
    "{words} dollars (${shown}.500+)",
    "{words} rupees (Rs. {shown}/-+)",
    "{words} shares (${shown}+)",
    "{words} dollars a month ({shown}%+)",
    "one in one hundred ({shown}%+)",
    "{shown}% ({words} per cent+)",
    "£{shown}.50 ({words} pounds fifty+)",
    "${shown}.50 ({words} dollars fifty cents+)",
    "${shown}.50 (in words: {words} dollars and a half+)",
    "Rs. {shown} (Rupees {words} Only+)",
    "{words} thousnad dollars (${shown}+)",
    "{words} milion two hundred dollars (${shown}+)",
    "${shown} ({words} thousnad dollars+)",
    "{shown}% ({words} hundered ten per cent+)",
    "{words} thousand dollars (${shown}, 000+)",
    "one lakh half (${shown}+)",
  ]
}

test "further words change no verdict, and every correction keeps them" (
  n: Small,
  start: u8,
  rest: u8,
) {
  further = starts[Int(start) % starts.size] + rests[Int(rest) % rests.size]
  for bracket in brackets(n, n) + brackets(n, n + 1) { expect_insertion_kept(bracket, further) }
}

test "each kind of further words is known" {
  further = starts[each(0..starts.size)] + rests[each(0..rests.size)]
  for bracket in ["five dollars ($6+)", "6% (five percent+)"] {
    expect kinds(in_sentence(bracket.replace("+", further))) == [:disagreement]
    expect_insertion_kept(bracket, further)
  }
}

test "a bracket with another number in it isn't a pair" {
  number = each("2", "$2,000", "two", "half the costs", "a third", "a dozen", "thousand", "twnety")
  expect judged(in_sentence("five dollars ($6{starts[each(0..starts.size)]}month {number})")) == []
}

test "nor is one with other words, with no unit or with no end" {
  bracket = each("($6 last year)", "($6 a month)", "(6 per month)", "($6 per month", "($6 each]")
  expect judged(in_sentence("five dollars {bracket}")) == []
}

test "words that only lead up to further ones aren't taken for a garbled amount" {
  bracket = each("five dollars, plus VAT", "five dollars and/or goods", "ten percent, per annum")
  expect judged(in_sentence("$5 ({bracket})")) == []
}

test "a bracket with further words is checked, and its corrections keep them" with scenarios {
  with_tool(() => {
    input = """
      Rent is Five Thousand Dollars ($5,100 per month).
      Interest is five percent (6% p.a.).
      The fee is £900 (eight hundred pounds plus VAT).

      """
    expected = """
      <stdin>:1:9: the words say $5,000, but the figures say $5,100
        found:                    Five Thousand Dollars ($5,100 per month)
        if the words are right:   Five Thousand Dollars ($5,000 per month)
        if the figures are right: Five Thousand One Hundred Dollars ($5,100 per month)
      <stdin>:2:13: the words say 5%, but the figures say 6%
        found:                    five percent (6% p.a.)
        if the words are right:   five percent (5% p.a.)
        if the figures are right: six percent (6% p.a.)
      <stdin>:3:12: the words say £800, but the figures say £900
        found:                    £900 (eight hundred pounds plus VAT)
        if the words are right:   £800 (eight hundred pounds plus VAT)
        if the figures are right: £900 (nine hundred pounds plus VAT)

      """
    expect report_on("", input) == (1, expected)
  })
}

test "further words follow only a sum or a percentage, and hold no number" with scenarios {
  with_tool(() => {
    input = """
      Pay ten dollars ($10 per share) and then fifty dollars ($50/month).
      Rent is about five hundred dollars ($510 monthly).
      Growth was five percent (3% last year).
      Pay five thousand dollars ($3,000 plus $2,000 in shares).
      We print twelve (1 per month).

      """
    expected = """
      <stdin>:1:5: the words and the figures agree
        found: ten dollars ($10 per share)
      <stdin>:1:42: the words and the figures agree
        found: fifty dollars ($50/month)
      <stdin>:2:9: the words and the figures agree
        found: about five hundred dollars ($510 monthly)

      """
    expect report_on("--all", input) == (0, expected)
  })
}
