import ./helpers { findings_in, messages, only_finding, put_together }

test "a disagreement says what each half means" {
  expect messages("five lakh (Rs 550000.50), Nearly three million (3.1 million), 7 (seven)") == [
    "the words say ₹500000, but the figures say ₹550000.50",
    "the words say nearly 3,000,000 (up to 5% less), but the figures say 3,100,000",
    "the words and the figures agree",
  ]
}

expect messages("Article Five\n\n(1) The tenant pays.") == []

// Says whether unreadable words have a figure in pieces after them, so that neither gives a
// wording.
fn has_no_readable_half(finding: Finding) -> Bool {
  inner = tokens.tokenize(finding.quote.cut_last('(').1 else "")
  finding.message == unreadable_words
    and figures.read(inner, 0) is some(figure)
    and inner[figure.end..].any(token => token.kind is :digits)
}

test "words that run together give no wording for a figure in pieces" {
  finding = only_finding("hundredhundred (0 0)")
  expect finding.kind is :unreadable and finding.corrections.is_empty()
  expect has_no_readable_half(finding)
}

test "any jumble of pieces is quoted from where it is, and can be corrected" (
  outer: List<(u8, Bool)>,
  inner: List<(u8, Bool)>,
) {
  for text in [
    "{put_together(outer)} ({put_together(inner)})",
    "{put_together(outer)} five ({put_together(inner.first_items(1))}6{put_together(inner.last_items(1))})",
    "{put_together(outer)}6 ({put_together(inner.first_items(1))} five {put_together(inner.last_items(1))})",
  ] {
    for finding in findings_in(text) {
      expect text[finding.offset..].starts_with(finding.quote)
      expect finding.corrections.is_empty()
        == (finding.kind is :agreement | :near_pair or has_no_readable_half(finding))
    }
  }
}
