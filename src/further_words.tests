// Words such as "per month" after a bracket's sum or percentage change nothing that's said of it.
import ./helpers { Small, expect_insertion_kept, in_sentence, judged, kinds, spelt }

const starts: List<Text> = [
  " per ", " each ", " plus ", " including ", " excluding ", " net ", " gross ", " monthly ",
  " annually ", " p.a. ", " PER\n", "/", " / ",
]

const rests: List<Text> = [
  "month",
  "calendar quarter, in advance",
  "VAT (the \"Rent\") [sic]",
  "pound of flour",
  "month, on the first day" + " and so on".repeat(20),
]

// A + marks the end of each bracket's amount. Some agree, some can't be read, and some aren't
// pairs.
fn brackets(n: Int, shown: Int) -> List<Text> {
  words = spelt(n)
  [
    "{words} dollars (${shown}+)",
    "{words} dollars a year [about ${shown}+]",
    "over {words} ({shown}%+) percent",
    "{words} cents ({shown} cents+)",
    "{words} dollars (${shown}.500+)",
    "{words} rupees (Rs. {shown}/-+)",
    "{words} shares (${shown}+)",
    "{words} dollars a month ({shown}%+)",
    "one in one hundred ({shown}%+)",
    "{shown}% ({words} per cent+)",
    "£{shown}.50 ({words} pounds fifty+)",
    "${shown}.50 ({words} dollars fifty cents+)",
    "${shown}.50 (in words: {words} dollars and a half+)",
    "Rs. {shown} (Rupees {words} Only+)",
    "{words} thousnad dollars (${shown}+)",
    "{words} milion two hundred dollars (${shown}+)",
    "${shown} ({words} thousnad dollars+)",
    "{shown}% ({words} hundered ten per cent+)",
    "{words} thousand dollars (${shown}, 000+)",
    "one lakh half (${shown}+)",
  ]
}

test "further words change no verdict, and every correction keeps them" (
  n: Small,
  start: u8,
  rest: u8,
) {
  further = starts[Int(start) % starts.size] + rests[Int(rest) % rests.size]
  for bracket in brackets(n, n) + brackets(n, n + 1) { expect_insertion_kept(bracket, further) }
}

test "each kind of further words is known" {
  further = starts[each(0..starts.size)] + rests[each(0..rests.size)]
  for bracket in ["five dollars ($6+)", "6% (five percent+)"] {
    expect kinds(in_sentence(bracket.replace("+", further))) == [:disagreement]
    expect_insertion_kept(bracket, further)
  }
}

test "a bracket with another number in it isn't a pair" {
  number = each("2", "$2,000", "two", "half the costs", "a third", "a dozen", "thousand", "twnety")
  expect judged(in_sentence("five dollars ($6{starts[each(0..starts.size)]}month {number})")) == []
}

test "nor is one with other words, with no unit or with no end" {
  bracket = each("($6 last year)", "($6 a month)", "(6 per month)", "($6 per month", "($6 each]")
  expect judged(in_sentence("five dollars {bracket}")) == []
}

test "words that only lead up to further ones aren't taken for a garbled amount" {
  bracket = each("five dollars, plus VAT", "five dollars and/or goods", "ten percent, per annum")
  expect judged(in_sentence("$5 ({bracket})")) == []
}
