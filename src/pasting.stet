// Tries a wording where it will be pasted, since it may read differently there than by itself.
import ./compare
import ./doubts
import ./style_sheet { StyleSheet }
import ./survey { Survey }
import ./tokens { Token, tokenize }

// Enough for a qualifier and the end of a neighboring amount.
const max_neighbors = 8

// The text on either side of a stretch that's to be replaced.
pub type Slot { before: Str, after: Str, sheet: read StyleSheet }

// The stretch runs from token `start` up to token `end`.
pub fn slot(text: Str, tokens: [Token], start: Size, end: Size, sheet: StyleSheet) -> Slot {
  (first, last) = (max(start - max_neighbors, 0), min(end + max_neighbors, tokens.size) - 1)
  Slot {
    before: text[tokens[first].start..tokens[start].start],
    after: text[tokens[end - 1].end..tokens[last].end],
    sheet,
  }
}

// A range of bytes.
type Span { start: Size, end: Size }

fn span_of(tokens: [Token], start: Size, end: Size) -> Span {
  Span { start: tokens[start].start, end: tokens[end - 1].end }
}

fn Span.overlaps(self, other: Span) -> Bool { @start < other.end and other.start < @end }

fn Span.crosses(self, other: Span) -> Bool {
  @start < other.start < @end or @start < other.end < @end
}

fn Slot.paste(self, wording: Str) -> (List<Token>, Span) {
  span = Span { start: @before.size, end: @before.size + wording.size }
  (doubts.settle(tokenize("{@before}{wording}{@after}"), @sheet), span)
}

// Says whether a word or a run of digits is partly in the span, as in "May 5 " + "500".
fn splits_token(tokens: [Token], span: Span) -> Bool {
  tokens.any(token => Span { start: token.start, end: token.end }.crosses(span))
}

// A correction can leave a phrasing that isn't taken for a pair, as "five shares (5)" isn't.
pub type Outcome = agrees | unchecked | unsettled

// It's unsettled if an amount runs on into a neighbor, or if a problem would be reported in it,
// even with exact percentages.
fn Slot.outcome(self, wording: Str) -> Outcome {
  (tokens, span) = @paste(wording)
  found = Survey(tokens, @sheet, :trial)
  own = found.pairs.filter(pair => span_of(tokens, pair.start(), pair.end).overlaps(span))
  runs_on = splits_token(tokens, span)
    or found.mentions.any(
      each => span_of(tokens, each.place.amount_at, each.place.end).crosses(span)
    )
  is_unreadable =
    found.unreadable.any(pair => span_of(tokens, pair.frame.start, pair.frame.end).overlaps(span))
  if runs_on or is_unreadable or not own.all(pair => compare.passes(pair, :exact)) {
    return :unsettled
  }

  if own.is_empty() { :unchecked } else { :agrees }
}

// These keep a wording apart from its neighbors, and say nothing about its amount.
const fences: List<(Text, Text)> = [
  ("", ""),
  ("", " exactly"),
  ("exactly ", ""),
  ("exactly ", " exactly"),
  (": ", ""),
  (": ", " exactly"),
]

// Returns the wording with the first of the fences that it fits in.
fn set_apart(wording: Str, fits: fn(Str) -> Bool) -> Text? {
  for (opener, closer) in fences {
    fenced = "{opener}{wording}{closer}"
    if fits(fenced) { return fenced }
  }

  none
}

// Returns a pair's wording, set apart if it has to be, or none if it can't have this outcome.
pub fn Slot.fit_pair(self, wording: Str, wanted: Outcome = :agrees) -> Text? {
  set_apart(wording, fenced => @outcome(fenced) == wanted)
}

// Returns the wording for a figure that stands alone, set apart if it would join other digits.
pub fn Slot.fit_figure(self, wording: Str) -> Text {
  set_apart(wording, fenced => {
    (tokens, span) = @paste(fenced)
    not splits_token(tokens, span)
  }) else wording
}
