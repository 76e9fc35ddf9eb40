// Checks a document, and describes what it finds.
import ./agreement { Rounding }
import ./amount { Amount }
import ./compare
import ./corrections { Correction, Source }
import ./figures { Figure }
import ./garbled { Garbled }
import ./mentions { Mention, Place }
import ./pairs { Pair }
import ./separators
import ./style_sheet { StyleSheet }
import ./tokens { escaped_dollar, paragraphs }
import ./write_figures
import ./write_words

pub type Kind = agreement | disagreement | ambiguity | unreadable

// `offset` is that of the first byte of `quote` in the document, or of the dollar sign if the quote
// starts with an escaped one.
pub data Finding {
  kind: Kind,
  offset: Size,
  quote: Text,
  message: Text,
  corrections: List<Correction> = [],
}

fn describe_rounding(rounding: Rounding) -> Text {
  side = match rounding.direction {
    :about => "either way"
    :nearly => "less"
    :over => "more"
  }

  :share(share) = rounding.margin else return "any amount {side}"
  "up to {write_figures.write(Amount.of_value(share, :percent), write_figures.plain_style())} {side}"
}

fn describe_half(source: Source, place: Place, amount: Amount, style: write_figures.Style) -> Text {
  text = source.qualifier(place).lower_ascii() + write_figures.write(amount, style)
  if place.rounding is some(rounding) { "{text} ({describe_rounding(rounding)})" } else { text }
}

fn describe_disagreement(source: Source, pair: Pair) -> Text {
  halves = compare.halves(pair, pair.figure.reading.likeliest())
  style = write_figures.plain_style(source.styles(pair).figures.grouping)
  words = describe_half(source, pair.words_place, halves.words, style)
  figures = describe_half(source, pair.figure_place, halves.figures, style)
  "the words say {words}, but the figures say {figures}"
}

fn describe_ambiguity(source: Source, digits_at: Size) -> Text {
  "ambiguous digit separators in {source.quote(digits_at, digits_at + 1)}"
}

const unreadable_words = "the words can't be read as one amount"

fn check_pair(source: Source, pair: Pair) -> Finding {
  // A pair passes if it's sound, and otherwise the report says what kind of thing is wrong.
  claim (result.kind is :agreement) == compare.is_sound(pair)
  claim (result.kind is :ambiguity) == (pair.figure.reading is :ambiguous(_))

  (kind, message): (Kind, Text) = match compare.judge(pair, pair.figure.reading) {
    :agree | :disagree if pair.words.is_misspelt => (:unreadable, unreadable_words)
    :agree => (:agreement, "the words and the figures agree")
    :disagree => (:disagreement, describe_disagreement(source, pair))
    :ambiguous => {
      also = if pair.words.is_misspelt { ", and {unreadable_words}" } else { "" }
      (:ambiguity, describe_ambiguity(source, pair.figure.digits_at) + also)
    }
  }

  Finding {
    kind,
    offset: source.tokens[pair.start()].start,
    quote: source.quote(pair.start(), pair.end),
    message,
    corrections: if kind is :agreement { [] } else { corrections.for_pair(source, pair) },
  }
}

// Checks a figure that has no words beside it, and starts at token `start`.
fn check_lone_figure(source: Source, start: Size, figure: Figure) -> Finding? {
  :ambiguous(numbers) = figure.reading else return none
  if figure.unit is :plain and separators.is_reference(source.tokens[figure.digits_at].key) {
    return none
  }

  style = write_figures.style_of(source.text, source.tokens, figure, :western)
  Finding {
    kind: :ambiguity,
    offset: source.tokens[start].start,
    quote: source.quote(start, figure.end),
    message: describe_ambiguity(source, figure.digits_at),
    corrections: numbers.map(number => {
      amount = Amount { number, unit: figure.unit }
      Correction {
        condition: "it means {write_words.write(amount, write_words.Style {})}",
        wording: source.slot(start, figure.end).fit_figure(write_figures.write(amount, style)),
      }
    }),
  }
}

// Checks every run of digits that isn't in a pair, even one that isn't an amount by itself.
fn check_lone_digits(source: Source, found: [Mention], paired: [Pair]) -> List<Finding> {
  var done = Set.of(paired.map(pair => pair.figure.digits_at)), findings = List<Finding>()
  for mention in found {
    :figures(figure) = mention.form else continue
    if not done.add(figure.digits_at) { continue }
    if check_lone_figure(source, mention.place.amount_at, figure) is some(finding) {
      findings.push(finding)
    }
  }

  for at, token in source.tokens {
    if token.kind is not :digits or done.has(at) { continue }
    alone = Source { ..source, tokens: source.tokens[at..at + 1] }
    figure = figures.read(alone.tokens, 0) else panic("digits alone are a figure")
    if check_lone_figure(alone, 0, figure) is some(finding) { findings.push(finding) }
  }

  findings
}

fn describe_garbled(source: Source, found: Garbled) -> Finding {
  Garbled { whole: (start, end), broken: (broken_start, broken_end), readable } = found
  (offset, quote) = (source.tokens[start].start, source.quote(start, end))
  if readable.form is :words(said) and said.is_misspelt {
    // Neither half can be read, so there's no wording to offer.
    return Finding { kind: :unreadable, offset, quote, message: unreadable_words }
  }

  amount = Amount { number: readable.rough_number(), unit: readable.unit() }
  (unread, kept, half) = match readable.form {
    :words(_) => ("figures", "words", write_figures.write(amount, write_figures.plain_style()))
    :figures(_) => ("words", "figures", write_words.write(amount, write_words.Style {}))
  }

  before = source.text[offset..source.tokens[broken_start].start]
  after = source.text[source.tokens[broken_end - 1].end..source.tokens[end - 1].end]
  (slot, draft) = (source.slot(start, end), before + half + after)
  wording = slot.fit_pair(draft)
    else slot.fit_pair(draft, :unchecked)
    else slot.fit_pair(corrections.restate(source.qualifier(readable.place), amount))
    else draft
  Finding {
    kind: :unreadable,
    offset,
    quote,
    message: "the {unread} can't be read as one amount",
    corrections: [Correction { condition: "the {kept} are right", wording }],
  }
}

// Keeps Markdown's escape on each dollar sign that will be pasted into the document.
fn Finding.keep_escapes(edit self) {
  if not @quote.contains(escaped_dollar) { return }
  for edit correction in @corrections {
    correction.condition = correction.condition.replace(escaped_dollar, "$")
    correction.wording =
      correction.wording.replace(escaped_dollar, "$").replace("$", escaped_dollar)
  }

  if not @quote.starts_with(escaped_dollar) { return }
  @offset += 1

  // The quote starts there too, unless a wording such as "about $5" has to move the backslash.
  if @corrections.all(correction => correction.wording.starts_with(escaped_dollar)) {
    @quote = copy @quote[1..]
    for edit correction in @corrections { correction.wording = copy correction.wording[1..] }
  }
}

// Returns every pair and every problem, in the document's order.
pub fn check(text: Str, sheet: StyleSheet) -> List<Finding> {
  var findings = List<Finding>()
  for tokens in paragraphs(text) {
    if tokens.all(token => token.kind is not :digits) { continue }
    source = Source { text, tokens, sheet }
    found = mentions.find(tokens, sheet)
    var paired = pairs.find(tokens, found)
    paired.retain(pair => not garbled.has_garbled_bracket(tokens, pair))
    for pair in paired { findings.push(check_pair(source, pair)) }
    findings.append(check_lone_digits(source, found, paired))
    for slip in garbled.find_all(tokens, found, paired) {
      findings.push(describe_garbled(source, slip))
    }
  }

  for edit finding in findings { finding.keep_escapes() }
  findings.sort_by_int(finding => finding.offset)
  findings
}
