// Rewrites a pair for each way that it could be read. A wording never relies on a percentage having
// been rounded, so it's the same with or without that line of the style sheet.
import ./amount { Amount, Unit, read_unit }
import ./asides { Aside }
import ./compare
import ./emphasis
import ./mentions { Place }
import ./pairs { Frame, Pair }
import ./pasting { Slot }
import ./ratio { Ratio }
import ./style_sheet { StyleSheet }
import ./tokens { Token, has_gap, is_kind, key_at, unwrapped }
import ./unreadable { UnreadablePair }
import ./vocabulary { scale_of }
import ./write_figures { Grouping }
import ./write_words

// `condition` follows "if", as in "the words are right".
pub data Correction { condition: Text, wording: Text }

pub spec fn offers(found: [Correction], condition: Str) -> Bool {
  any correction in found { correction.condition == condition }
}

// A correction that hasn't been tried in its place, with the amount that it's meant to state.
data Draft { condition: Text, wording: Text, qualifier: Text, meant: Amount }

// A paragraph's tokens, the document that they're from, and the style sheet that it's read by.
pub data Source { text: Str, tokens: [Token], sheet: read StyleSheet }

pub fn Source.slot(self, start: Size, end: Size) -> Slot {
  pasting.slot(@text, @tokens, start, end, @sheet)
}

// Returns the text from one token up to another.
pub fn Source.quote(self, start: Size, end: Size) -> Str {
  @text[@tokens[start].start..@tokens[end - 1].end]
}

// Returns `wording` as it has to be pasted over the text from one token up to another.
fn Source.in_place_of(self, start: Size, end: Size, wording: Str) -> Text {
  emphasis.carried_over(@text, @tokens[start..end], wording)
}

// Returns the qualifier with the space after it and without its markup, or "".
pub fn Source.qualifier(self, place: Place) -> Text {
  if place.start == place.amount_at { return "" }
  text = emphasis.removed_from(unwrapped(@quote(place.start, place.amount_at)))

  // A word gets its space even in "over$5" or "over-five", since it may be put before any amount.
  is_tight =
    is_kind(@tokens, place.amount_at - 1, :mark) and has_gap(@tokens, place.amount_at, :touching)
  if is_tight { text } else { "{text} " }
}

// Finds each name of money that stands apart from a bare half, as in "one (2) dollar".
fn Source.find_names(self, pair: Pair) -> List<(Place, Unit)> {
  halves = [(pair.words_place, pair.words.amount.unit), (pair.figure_place, pair.figure.unit)]
  bare_ends = halves.filter(((_, unit)) => unit is :plain).map(((place, _)) => place.end)
  var names = List<(Place, Unit)>(), at = bare_ends.min() else pair.end
  while at < pair.end {
    if halves.first_where(((place, _)) => place.start == at) is some((half, _)) {
      at = pair.further?.1 else half.end
    } else if read_unit(@tokens[..pair.end], at) is some((unit, end)) {
      ends_noun = end == pair.end or not is_kind(@tokens, end, :word)
      if unit.is_money_or_coin() and ends_noun { names.push((Place.unqualified(at, end), unit)) }

      at = end
    } else {
      at += 1
    }
  }

  names
}

// Returns those names as they're to follow `meant`. A singular that fitted neither half stays, as
// in "a five (6) dollar fee".
fn Source.refit_names(self, pair: Pair, meant: Amount) -> List<(Place, Text)> {
  one = ratio.of(1)
  was_one = pair.words.amount.number == one or pair.figure.reading.likeliest() == one
  @find_names(pair).filter_map(((place, unit)) => {
    count = if unit.is_like(meant.unit) { Amount.of_value(meant.value(), unit) } else { copy meant }
    if count.number != one and not was_one { return none }
    (place, write_words.fit_name(@quote(place.start, place.end), count.number == one))
  })
}

// Returns a pair's text with new wording for each of these parts.
fn Source.splice(self, frame: Frame, parts: [(Place, Text)]) -> Text {
  var text = "", from = @tokens[frame.start].start
  for (place, new) in parts.sorted_by(((place, _)) => place.start) {
    text.add(@text[from..@tokens[place.start].start])

    // The capital that starts a sentence may have been on a qualifier that's gone.
    had_capital = text.is_empty() and @qualifier(place).get(0) is some('A'..='Z')
    needs_capital = had_capital and new[0] is 'a'..='z'
    cased = if needs_capital { new[..1].upper_ascii() + new[1..] } else { copy new }
    text.add(@in_place_of(place.start, place.end, cased))
    from = @tokens[place.end - 1].end
  }

  text + @text[from..@tokens[frame.end - 1].end]
}

// Returns the pair's text with new wording for either half, or for both, so that it states `meant`.
fn Source.rewrite(self, pair: Pair, meant: Amount, words: Str?, figures: Str?) -> Text {
  var parts = @refit_names(pair, meant)
  if words is some(new) { parts.push((pair.words_place, new)) }
  if figures is some(new) { parts.push((pair.figure_place, new)) }
  @splice(pair.frame(), parts)
}

// Returns what a half that's written in `own` should say, to equal `trusted`.
fn in_unit_of_half(trusted: Amount, own: Unit, shared: Unit?) -> Amount {
  if own is :plain {
    if shared is some(unit) {
      return Amount { number: Amount.of_value(trusted.value(), unit).number, unit: :plain }
    }

    // Beside a percentage or cents, a bare number can be read in two ways, so it gets the unit.
    return if trusted.unit.places() > 0 { trusted } else { Amount { ..trusted, unit: :plain } }
  }

  outgrows_coins =
    own.is_coin() and not trusted.unit.is_coin() and not trusted.value().abs().is_below(ratio.of(1))
  if own.is_like(trusted.unit) and not outgrows_coins {
    Amount.of_value(trusted.value(), own)
  } else {
    trusted
  }
}

// Writes amounts as the two halves of one pair do.
pub data Styles { words: write_words.Style, figures: write_figures.Style }

pub fn Source.styles(self, pair: Pair) -> Styles {
  var words = write_words.style_of(@text, @tokens, pair.words_place.amount_at, pair.words)
  usual: Grouping = if words.manner.is_indian { :indian } else { :western }
  figures = write_figures.style_of(@text, @tokens, pair.figure, usual)

  // Words too small to show their scales take those of the figure.
  has_large_scale = @tokens[pair.words_place.amount_at..pair.words.end].any(
    token => scale_of(token.key) is some(scale) and scale.zeros > 3
  )
  scale = scale_of(key_at(@tokens, pair.figure.scale_at))
  if not has_large_scale and (figures.grouping is :indian or scale?.is_indian == some(true)) {
    words.manner.is_indian = true
  }

  Styles { words, figures }
}

fn Styles.words_for(self, pair: Pair, trusted: Amount) -> Text {
  write_words.write(in_unit_of_half(trusted, pair.words.amount.unit, pair.shared_unit), @words)
}

fn Styles.figures_for(self, pair: Pair, trusted: Amount) -> Text {
  write_figures.write(in_unit_of_half(trusted, pair.figure.unit, pair.shared_unit), @figures)
}

// The half that's rewritten takes the other's qualifier, since no more than that is known. This
// drops its own, which may have belonged to the sentence, as in "payable over five (6) years". So
// that gets a second wording.
fn Source.settle(
  self,
  pair: Pair,
  styles: Styles,
  is_words_right: Bool,
  meant: Amount,
) -> List<Draft> {
  claim result.size > 0
  claim result[0].condition
    == if is_words_right { "the words are right" } else { "the figures are right" }

  amount_text = if is_words_right {
    styles.figures_for(pair, meant)
  } else {
    styles.words_for(pair, meant)
  }

  (trusted, other) = if is_words_right {
    (pair.words_place, pair.figure_place)
  } else {
    (pair.figure_place, pair.words_place)
  }

  right = if is_words_right { "the words are right" } else { "the figures are right" }
  var choices: List<(Text, Text)> = [(right, @qualifier(trusted).lower_ascii())]
  if other.start < trusted.start and other.rounding is not none and trusted.rounding is none {
    choices.push(("{right} and \"{@qualifier(other).trim()}\" stays", @qualifier(other)))
  }

  choices.map(((condition, qualifier)) => {
    half = qualifier + amount_text
    wording = if is_words_right {
      @rewrite(pair, meant, none, half)
    } else {
      @rewrite(pair, meant, half, none)
    }

    Draft { condition, wording, qualifier, meant }
  })
}

// Returns the wording for one of the numbers that ambiguous digits may mean.
fn Source.clarify(self, pair: Pair, styles: Styles, number: Ratio) -> Draft {
  meant = compare.halves(pair, number).figures
  qualifier = @qualifier(pair.figure_place)
  figures = write_figures.write(Amount { number, unit: pair.figure.unit }, styles.figures)
  wording = if compare.judge(pair, :clear(number), :exact) is :agree {
    @rewrite(pair, meant, none, "{qualifier}{figures}")
  } else {
    words = qualifier.lower_ascii() + styles.words_for(pair, meant)
    @rewrite(pair, meant, words, "{qualifier}{figures}")
  }

  Draft { condition: "the figures mean {figures}", wording, qualifier, meant }
}

fn Source.drafts(self, pair: Pair) -> List<Draft> {
  claim result.size > 0 and result[0].condition == "the words are right"
  claim if pair.figure.reading is :clear(_) {
    any draft in result { draft.condition == "the figures are right" }
  }

  styles = @styles(pair)
  halves = compare.halves(pair, pair.figure.reading.likeliest())
  var found = @settle(pair, styles, true, halves.words)
  match pair.figure.reading {
    :clear(_) => found.append(@settle(pair, styles, false, halves.figures))
    :ambiguous(numbers) => for number in numbers {
      draft = @clarify(pair, styles, number)
      if found.all(known => known.wording != draft.wording) { found.push(draft) }
    }
  }

  found
}

// Returns the style for words that replace an unreadable half, which is plain but for its capitals.
fn Source.style_of_broken(self, found: UnreadablePair) -> write_words.Style {
  typed = @tokens[found.broken.amount_at..found.broken.end]
  write_words.capitals_of(@text, typed, found.other.unit() is :ordinal)
}

// Returns what the words that replace unreadable ones should say, to equal `meant`.
fn Source.in_unit_of_broken(self, found: UnreadablePair, meant: Amount) -> Amount {
  // The unit isn't repeated in "two hundred ($200) dollars" or "two hundred Jamaican dollars".
  shared = found.paired?.shared_unit
  if shared is not none or found.has_only_noun(@tokens) {
    // Nothing is known of the noun after garbled words, so it's trusted to name any unit.
    if found.is_garbled() { return Amount { ..meant, unit: :plain } }
    return in_unit_of_half(meant, :plain, shared)
  }

  // A bare number or a percentage takes the unit that the old words name.
  for at in found.broken.amount_at..found.broken.end {
    (unit, _) = read_unit(@tokens, at) else continue
    if meant.unit is :plain { return Amount { ..meant, unit } }
    if meant.unit.is_percentage() and unit.is_percentage() {
      return Amount.of_value(meant.value(), unit)
    }
  }

  meant
}

// Puts words for `number` in place of unreadable ones. `figures` replace digits that are ambiguous.
fn Source.respell(self, found: UnreadablePair, number: Ratio, figures: Str?) -> Draft {
  claim if figures is none { result.condition == "the figures are right" }

  var meant = Amount { number, unit: found.other.unit() }, parts = List<(Place, Text)>()
  if found.paired is some(pair) {
    meant = compare.halves(pair, number).figures
    parts = @refit_names(pair, meant)
  }

  words = write_words.write(@in_unit_of_broken(found, meant), @style_of_broken(found))
  parts.push((found.replaced(@tokens), @qualifier(found.broken) + words))
  qualifier = @qualifier(found.other.place)
  if figures is some(new) { parts.push((found.other.place, "{qualifier}{new}")) }
  condition = figures.map(new => "the figures mean {new}") else "the figures are right"
  Draft { condition, wording: @splice(found.frame, parts), qualifier, meant }
}

// An unreadable half can't be right, so only the other gives a wording, if it can be read itself.
fn Source.drafts_from_other(self, found: UnreadablePair) -> List<Draft> {
  claim if found.other.form is :figures(figure) and figure.reading is :clear(_) {
    result.size > 0 and result[0].condition == "the figures are right"
  }

  match found.other.form {
    :words(said) if said.is_unreadable => []
    :words(said) => {
      figures = write_figures.write(said.amount, write_figures.plain_style())
      wording = @splice(found.frame, [(found.broken, figures)])
      qualifier = @qualifier(found.other.place)
      [Draft { condition: "the words are right", wording, qualifier, meant: said.amount }]
    }
    :figures(figure) => match figure.reading {
      :clear(number) => [@respell(found, number, none)]
      :ambiguous(numbers) => {
        pair = found.paired else panic("garbled words are found only beside a clear figure")
        style = @styles(pair).figures
        numbers.map(number => {
          @respell(found, number, write_figures.write(Amount { number, unit: figure.unit }, style))
        })
      }
    }
  }
}

// Writes a pair afresh, with nothing of the document's in it but its aside and its further words.
fn Source.restate(self, frame: Frame, draft: Draft, style: write_words.Style) -> Text {
  words = draft.qualifier + write_words.write(draft.meant, style)
  var bracket = draft.qualifier + write_figures.write(draft.meant, write_figures.plain_style())
  if frame.further is some((start, close)) {
    if not has_gap(@tokens, start, :touching) or is_kind(@tokens, start, :word) {
      bracket.push(' ')
    }

    bracket.add(@text[@tokens[start].start..@tokens[close].start])
  }

  (from, to) = (frame.start, frame.end)
  Aside { open, end, .. } = frame.aside else return @in_place_of(from, to, "{words} ({bracket})")
  kept = @text[@tokens[open - 1].end..@tokens[end].start]
  @in_place_of(from, open, words) + kept + @in_place_of(end, to, "({bracket})")
}

fn Source.rewrite_both(self, pair: Pair, draft: Draft) -> Text {
  styles = @styles(pair)
  words = draft.qualifier + styles.words_for(pair, draft.meant)
  figures = draft.qualifier + styles.figures_for(pair, draft.meant)
  @rewrite(pair, draft.meant, words, figures)
}

// Returns the wording that changes the least and still settles the pair. The half that was kept may
// have relied on the other, as the "m" of "half a million (0.4m)" does. `paired` is none if a half
// is garbled, and `style` is for words that are written afresh.
fn Source.fit(
  self,
  draft: Draft,
  frame: Frame,
  paired: read Pair?,
  style: write_words.Style,
) -> Text {
  slot = @slot(frame.start, frame.end)
  if slot.fit_pair(draft.wording) is some(wording) { return wording }
  if paired is some(pair) and slot.fit_pair(@rewrite_both(pair, draft)) is some(wording) {
    return wording
  }

  slot.fit_pair(draft.wording, :unchecked)
    else slot.fit_pair(@restate(frame, draft, style))
    else draft.wording
}

// Returns the wording for the words being right, and then for the figures being right.
pub fn for_pair(source: Source, pair: Pair) -> List<Correction> {
  claim offers(result, "the words are right")
  claim if pair.figure.reading is :clear(_) { offers(result, "the figures are right") }

  source.drafts(pair).map(draft => Correction {
    condition: draft.condition,
    wording: source.fit(draft, pair.frame(), pair, write_words.Style {}),
  })
}

pub fn for_unreadable(source: Source, found: UnreadablePair) -> List<Correction> {
  claim if found.other.form is :figures(figure) and figure.reading is :clear(_) {
    offers(result, "the figures are right")
  }

  style = source.style_of_broken(found)
  source.drafts_from_other(found).map(draft => Correction {
    condition: draft.condition,
    wording: source.fit(draft, found.frame, found.paired, style),
  })
}
