// Checks a document, and describes what it finds.
import ./agreement { Rounding }
import ./amount { Amount }
import ./asides { Aside }
import ./compare
import ./corrections { Correction, Source, offers }
import ./doubts
import ./figures { Figure }
import ./limits
import ./mentions { Mention, Place }
import ./near_pairs { NearPair }
import ./pairs { Pair }
import ./separators { is_english, looks_like_reference }
import ./style_sheet { Percentages, StyleSheet }
import ./survey { Survey }
import ./tokens { Paragraphs, Token, escaped_dollar, key_at, paragraphs }
import ./unreadable { UnreadablePair }
import ./write_figures
import ./write_words

pub type Kind = agreement | disagreement | ambiguity | unreadable | near_pair

pub fn Kind.is_problem(self) -> Bool { self is not :agreement | :near_pair }

// `offset` is that of the first byte of `quote` in the document, or of the dollar sign if the quote
// starts with an escaped one.
pub data Finding {
  kind: Kind,
  offset: Size,
  quote: Text,
  message: Text,
  corrections: List<Correction> = [],
  aside: Text? = none,                         // a part of the quote that no correction may change
  digits_at: ProofOnly<Int> = proof_only(-1),  // the offset of the digits that it's about
}

// Says whether the finding is what's owed for a pair: that it agrees, or else what's wrong with it.
spec fn Finding.reports(self, tokens: [Token], pair: Pair, percentages: Percentages) -> Bool {
  pair.is_true_to(tokens)
    and limits.is_applied_to(pair)
    and @digits_at == tokens[pair.figure.digits_at].start
    and (@kind is :agreement) == compare.is_sound(pair, percentages)
    and (@kind is :ambiguity) == (pair.figure.reading is :ambiguous(_))
    and if @kind is :disagreement {
      offers(@corrections, "the words are right") and offers(@corrections, "the figures are right")
    }
    and @kind is not :unreadable
    and not pair.words.is_unreadable
}

// The same for an unreadable pair, which is always a problem. Ambiguous digits give it their kind.
spec fn Finding.reports_unreadable(self, tokens: [Token], pair: UnreadablePair) -> Bool {
  :figures(figure) = pair.other.form else return @kind is :unreadable
  figure.is_true_to(tokens)
    and @digits_at == tokens[figure.digits_at].start
    and if figure.reading is :clear(_) { @kind is :unreadable } else { @kind is :ambiguity }
}

spec fn needs_flag(token: Token) -> Bool {
  token.kind is :digits and not is_english(token.key) and not looks_like_reference(token.key)
}

spec fn is_flagged(token: Token, found: [Finding]) -> Bool {
  any finding in found {
    finding.kind is :ambiguity and finding.digits_at == token.start
  }
}

// Says whether the findings leave out none of a paragraph's pairs or ambiguous digits.
spec fn cover(
  found: [Finding],
  tokens: [Token],
  surveyed: Survey,
  percentages: Percentages,
) -> Bool {
  (every pair in surveyed.pairs {
    any finding in found { finding.reports(tokens, pair, percentages) }
  })
    and (every pair in surveyed.unreadable {
      any finding in found { finding.reports_unreadable(tokens, pair) }
    })
    and every token in tokens {
      if needs_flag(token) { is_flagged(token, found) }
    }
}

fn describe_rounding(rounding: Rounding) -> Text {
  side = match rounding.direction {
    :about => "either way"
    :nearly => "less"
    :over => "more"
  }

  :share(share) = rounding.margin else return "any amount {side}"
  "up to {write_figures.write(Amount.of_value(share, :percent), write_figures.plain_style())} {side}"
}

fn describe_half(source: Source, place: Place, amount: Amount, style: write_figures.Style) -> Text {
  text = source.qualifier(place).lower_ascii() + write_figures.write(amount, style)
  if place.rounding is some(rounding) { "{text} ({describe_rounding(rounding)})" } else { text }
}

fn describe_disagreement(source: Source, pair: Pair) -> Text {
  halves = compare.halves(pair, pair.figure.reading.likeliest())
  style = write_figures.plain_style(source.styles(pair).figures.grouping)
  words = describe_half(source, pair.words_place, halves.words, style)
  figures = describe_half(source, pair.figure_place, halves.figures, style)
  "the words say {words}, but the figures say {figures}"
}

fn describe_ambiguity(source: Source, digits_at: Size) -> Text {
  "ambiguous digit separators in {source.quote(digits_at, digits_at + 1)}"
}

fn quote_aside(source: Source, aside: Aside?) -> Text? {
  Aside { open, end, .. } = try aside
  source.quote(open, end)
}

fn check_pair(source: Source, pair: Pair) -> Finding {
  claim if pair.is_true_to(source.tokens)
      and limits.is_applied_to(pair)
      and not pair.words.is_unreadable {
    result.reports(source.tokens, pair, source.sheet.percentages)
  }

  verdict = compare.judge(pair, pair.figure.reading, source.sheet.percentages)
  (kind, message): (Kind, Text) = match verdict {
    :agree => (:agreement, "the words and the figures agree")
    :disagree => (:disagreement, describe_disagreement(source, pair))
    :ambiguous => (:ambiguity, describe_ambiguity(source, pair.figure.digits_at))
  }

  Finding {
    kind,
    offset: source.tokens[pair.start()].start,
    quote: source.quote(pair.start(), pair.end),
    message,
    corrections: if kind is :agreement { [] } else { corrections.for_pair(source, pair) },
    aside: quote_aside(source, pair.aside),
    digits_at: proof_only(source.tokens.get(pair.figure.digits_at)?.start else -1),
  }
}

const unreadable_words = "the words can't be read as one amount"
const unreadable_figures = "the figures can't be read as one amount"

fn describe_unreadable(source: Source, pair: UnreadablePair) -> Finding {
  claim if pair.other.is_true_to(source.tokens) { result.reports_unreadable(source.tokens, pair) }

  var finding = Finding {
    kind: :unreadable,
    offset: source.tokens[pair.frame.start].start,
    quote: source.quote(pair.frame.start, pair.frame.end),
    message: if pair.has_readable_words() { unreadable_figures } else { unreadable_words },
    corrections: corrections.for_unreadable(source, pair),
    aside: quote_aside(source, pair.frame.aside),
  }

  :figures(figure) = pair.other.form else return finding
  finding.digits_at = proof_only(source.tokens.get(figure.digits_at)?.start else -1)
  if figure.reading is :ambiguous(_) {
    finding.kind = :ambiguity
    finding.message = "{describe_ambiguity(source, figure.digits_at)}, and {unreadable_words}"
  }

  finding
}

// Checks a figure that has no words beside it, and starts at token `start`.
fn check_lone_figure(source: Source, start: Size, figure: Figure) -> Finding? {
  claim if figure.is_true_to(source.tokens) and needs_flag(source.tokens[figure.digits_at]) {
    result is some(finding)
      and finding.kind is :ambiguity
      and finding.digits_at == source.tokens[figure.digits_at].start
  }

  :ambiguous(numbers) = figure.reading else return none
  digits = source.tokens[figure.digits_at].key

  // The "B" of 4.2.1B is a clause's letter.
  is_lettered = digits.has('.') and key_at(source.tokens, figure.scale_at) is "b" | "m"
  is_bare = figure.unit is :plain and (figure.zeros == 0 or is_lettered)
  if is_bare and separators.is_reference(digits) { return none }

  style = write_figures.style_of(source.text, source.tokens, figure, :western)
  Finding {
    kind: :ambiguity,
    offset: source.tokens[start].start,
    quote: source.quote(start, figure.end),
    message: describe_ambiguity(source, figure.digits_at),
    corrections: numbers.map(number => {
      amount = Amount { number, unit: figure.unit }
      Correction {
        condition: "it means {write_words.write(amount, write_words.Style {})}",
        wording: source.slot(start, figure.end).fit_figure(write_figures.write(amount, style)),
      }
    }),
    digits_at: proof_only(source.tokens[figure.digits_at].start),
  }
}

spec fn is_in_pair(found: Survey, digits_at: Int) -> Bool {
  (any pair in found.pairs { pair.figure.digits_at == digits_at })
    or any pair in found.unreadable { pair.digits_at() == some(digits_at) }
}

// Checks every run of digits that isn't in a pair, even one that isn't an amount by itself.
fn check_lone_digits(source: Source, found: Survey) -> List<Finding> {
  proved require every mention in found.mentions { mention.is_true_to(source.tokens) }
  claim every at, token in source.tokens {
    if needs_flag(token) { is_flagged(token, result) or is_in_pair(found, at) }
  }

  in_pairs = found.pairs.map(pair => pair.figure.digits_at)
    + found.unreadable.filter_map(pair => pair.digits_at())
  var done = Set.of(in_pairs), findings = List<Finding>()
  for mention in found.mentions {
    :figures(figure) = mention.form else continue

    // A lone ordinal is flagged by its digits, below.
    if figure.unit is :ordinal or not done.add(figure.digits_at) { continue }
    if check_lone_figure(source, mention.place.amount_at, figure) is some(finding) {
      findings.push(finding)
    }
  }

  for at, token in source.tokens {
    invariant every seen, digits in source.tokens {
      if needs_flag(digits) and (seen < at or done.has(seen)) {
        is_flagged(digits, findings) or is_in_pair(found, seen)
      }
    }

    if token.kind is not :digits or done.has(at) { continue }
    alone = Source { ..source, tokens: source.tokens[at..at + 1] }
    figure = figures.read(alone.tokens, 0) else panic("digits alone are a figure")
    if check_lone_figure(alone, 0, figure) is some(finding) { findings.push(finding) }
  }

  findings
}

fn describe_near_pair(source: Source, near: NearPair) -> Finding {
  Finding {
    kind: :near_pair,
    offset: source.tokens[near.start].start,
    quote: source.quote(near.start, near.end),
    message: "the words and the figures weren't compared",
  }
}

fn with_escapes(text: Str) -> Text {
  text.replace(escaped_dollar, "$").replace("$", escaped_dollar)
}

// Keeps Markdown's escape on each dollar sign that will be pasted into the document.
fn Finding.keep_escapes(edit self) {
  claim @kind == old @kind and @digits_at == old @digits_at
  claim every condition in ["the words are right", "the figures are right"] {
    if offers(old @corrections, condition) { offers(@corrections, condition) }
  }

  if not @quote.contains(escaped_dollar) { return }
  for edit correction in @corrections {
    correction.condition = correction.condition.replace(escaped_dollar, "$")
    correction.wording = with_escapes(correction.wording)
    if @aside is some(kept) {
      correction.wording = correction.wording.replace(with_escapes(kept), kept)
    }
  }

  if not @quote.starts_with(escaped_dollar) { return }
  @offset += 1

  // The quote starts there too, unless a wording such as "about $5" has to move the backslash.
  if @corrections.all(correction => correction.wording.starts_with(escaped_dollar)) {
    @quote = copy @quote[1..]
    for edit correction in @corrections { correction.wording = copy correction.wording[1..] }
  }
}

fn check_paragraph(source: Source, found: Survey) -> List<Finding> {
  proved require found.is_true_to(source.tokens)
  claim cover(result, source.tokens, found, source.sheet.percentages)

  // Findings that start at the same place stay in this order.
  var findings = found.pairs.map(pair => check_pair(source, pair))
  findings.append(found.unreadable.filter_map(pair => {
    if pair.is_garbled() { none } else { describe_unreadable(source, pair) }
  }))

  findings.append(check_lone_digits(source, found))
  findings.append(found.unreadable.filter_map(pair => {
    if pair.is_garbled() { describe_unreadable(source, pair) } else { none }
  }))

  left = near_pairs.find(source.text, source.tokens, found.mentions, found.ranges())
  findings.append(left.map(near => describe_near_pair(source, near)))
  for edit finding in findings {
    invariant cover(findings, source.tokens, found, source.sheet.percentages)

    finding.keep_escapes()
  }

  findings.sort_by_int(finding => finding.offset)
  findings
}

// These two give the claims a name for the document's own paragraphs. Wordings are tokenized and
// surveyed too.
fn next_paragraph(edit rest: Paragraphs) -> List<Token>? { rest.next() }

fn survey_paragraph(tokens: [Token], sheet: StyleSheet) -> Survey { Survey(tokens, sheet, :report) }

spec fn flags_all_read(found: [Finding]) -> Bool {
  every next_paragraph(_) returned paragraph {
    if paragraph is some(tokens) {
      every token in tokens {
        if needs_flag(token) { is_flagged(token, found) }
      }
    }
  }
}

spec fn reports_all_pairs(found: [Finding], percentages: Percentages) -> Bool {
  every survey_paragraph(tokens, _) returned surveyed {
    cover(found, tokens, surveyed, percentages)
  }
}

// Returns every pair, near pair and problem, in the document's order.
pub fn check(text: Str, sheet: StyleSheet) -> List<Finding> {
  // It reads to the last paragraph, flags all of the ambiguous digits, and reports each pair.
  claim last next_paragraph returned none
  claim flags_all_read(result) and reports_all_pairs(result, sheet.percentages)

  var findings = List<Finding>(), rest = paragraphs(text)
  while next_paragraph(edit rest) is some(typed) {
    invariant reports_all_pairs(findings, sheet.percentages)

    if typed.all(token => token.kind is not :digits) { continue }
    tokens = doubts.settle(typed, sheet)
    findings.append(
      check_paragraph(Source { text, tokens, sheet }, survey_paragraph(tokens, sheet))
    )
  }

  findings
}
