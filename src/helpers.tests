// What the tests share: ways to check a text and look at its findings, and then ways to build one.
import ./amount { Amount, Unit }
import ./findings { Finding, Kind }
import ./ratio
import ./spell { Manner }
import ./style_sheet
import ./write_figures

pub fn findings_in(text: Str, sheet: Str = "") -> List<Finding> {
  findings.check(text, style_sheet.parse(sheet))
}

pub fn only_finding(text: Str, sheet: Str = "") -> Finding {
  [finding] = findings_in(text, sheet) else panic("{text} isn't one finding")
  finding
}

pub fn kinds(text: Str, sheet: Str = "") -> List<Kind> {
  findings_in(text, sheet).map(finding => finding.kind)
}

pub fn messages(text: Str) -> List<Text> { findings_in(text).map(finding => finding.message) }

pub fn outline(text: Str) -> List<(Kind, Text)> {
  findings_in(text).map(finding => (finding.kind, copy finding.quote))
}

// The outline without the near pairs, which aren't compared.
pub fn judged(text: Str) -> List<(Kind, Text)> {
  outline(text).filter(((kind, _)) => kind is not :near_pair)
}

// Returns the wordings of the text's only finding.
pub fn wordings(text: Str) -> List<Text> {
  only_finding(text).corrections.map(correction => copy correction.wording)
}

// Returns each finding's message, quote and wordings.
pub fn reports(text: Str, sheet: Str = "") -> List<Text> {
  findings_in(text, sheet).flat_map(finding => {
    [copy finding.message, copy finding.quote] + finding.corrections.map(each => copy each.wording)
  })
}

// Returns the document with each of the finding's corrections pasted over its quote.
pub fn pasted(text: Str, finding: Finding) -> List<Text> {
  is_at_offset = text[finding.offset..].starts_with(finding.quote)
  start = if is_at_offset { finding.offset } else { finding.offset - 1 }
  (before, after) = (text[..start], text[start + finding.quote.size..])
  expect "{before}{finding.quote}{after}" == text
  finding.corrections.map(correction => "{before}{correction.wording}{after}")
}

// Gives a phrase some words on either side, which its findings mustn't take in.
pub fn in_sentence(phrase: Str) -> Text { "It is {phrase} in all." }

// Expects, in a sentence, one finding that covers the pair, and that each of its corrections is one
// pair that agrees, with nothing around it.
pub fn expect_whole(pair: Str, kind: Kind) {
  finding = only_finding(in_sentence(pair))
  expect (finding.kind, finding.quote) == (kind, copy pair)
  expect finding.corrections.is_empty() == (kind is :agreement)
  for correction in finding.corrections {
    expect outline(in_sentence(correction.wording)) == [(:agreement, correction.wording)]
  }
}

pub fn expect_either_order(words: Str, figure: Str, kind: Kind) {
  expect_whole("{words} ({figure})", kind)
  expect_whole("{figure} ({words})", kind)
}

// Expects that the words agree with the right figure, and not with the one for a part of them.
pub fn expect_all_judged(words: Str, all: Str, some_of: Str) {
  expect_either_order(words, all, :agreement)
  expect_either_order(words, some_of, :disagreement)
}

// Expects that putting `inserted` in place of the layout's + changes nothing in its report, except
// that each quote and wording has that text once.
pub fn expect_insertion_kept(layout: Str, inserted: Str) {
  (plain, text) = (layout.replace("+", ""), layout.replace("+", inserted))
  (expected, found) = (findings_in(plain), findings_in(text))
  expect found.map(finding => (finding.kind, finding.offset, copy finding.message))
    == expected.map(finding => (finding.kind, finding.offset, copy finding.message))
  for at, finding in found {
    texts = [copy finding.quote] + finding.corrections.map(correction => copy correction.wording)
    expect texts.all(each => each.count(inserted) == 1)
    expect texts.map(each => each.replace(inserted, ""))
      == [copy expected[at].quote] + expected[at].corrections.map(other => copy other.wording)
  }
}

// The default style sheet, and two that try to loosen all that they can.
pub const sheets: List<Text> = [
  "",
  "about = any\nnearly = any\nover = any",
  "not more than = about any\nno more than = about 20%\nnot over = over any",
]

// A unit that any number can have.
pub type Measure = Unit where it is not :ordinal

pub type Small = Int where 1 <= it <= 99

pub fn spelt(n: Int, manner: Manner = Manner {}) -> Text { spell.spell(ratio.of(n), manner) }

pub fn in_digits(top: Int, bottom: Int, unit: Unit) -> Text {
  number = ratio.of(top).divided_by(ratio.of(bottom)) else panic("the bottom is zero")
  write_figures.write(Amount { number, unit }, write_figures.plain_style())
}

pub type Slip = added | dropped | changed | swapped

pub fn with_slip(word: Str, slip: Slip, position: u8) -> Text {
  at = Int(position) % word.size
  match slip {
    :added => "{word[..at]}x{word[at..]}"
    :dropped => word[..at] + word[at + 1..]
    :changed => "{word[..at]}x{word[at + 1..]}"
    :swapped => {
      left = min(at, word.size - 2)
      word[..left] + word[left + 1..left + 2] + word[left..left + 1] + word[left + 2..]
    }
  }
}

// Pieces of amounts, to be put together in any order.
const pieces: List<Text> = [
  "one", "Five", "twenty", "twenty-one", "hundred", "thousand", "million", "lakh", "crore", "zero",
  "and", "a", "of", "point", "half", "thirds", "hundredths", "dozen", "minus", "divided by", "no",
  "dollars", "Rupees", "Rs.", "US$", "€", "cents", "paise", "percent", "%", "p", "m", "yen", "only",
  "over", "About", "nearly", "~", "not", "days", ", or", "in words", "(", ")", "[", "]", "-", "/",
  ",", ".", "0", "5", "50", "100", "0.05", "1,500", "1.500", "12,5", "5,00,000", "½", "1/3", "\n",
  "the", "a dollar", "quarter", "USD", "per cent.", "cr", "lkah", "234,567", "·", "~~", "**",
  "&amp;",
]

pub fn put_together(picks: [(u8, Bool)]) -> Text {
  picks
    .map(((pick, has_space)) => pieces[Int(pick) % pieces.size] + if has_space { " " } else { "" })
    .join("")
}
