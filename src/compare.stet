// Puts the two halves of a pair into units that can be compared, and judges them.
part proofs/compare

import big
import ./agreement {
  Comparison, Verdict, agree, agree_at_any_scale, agree_just_if_a_value_would, size_of,
}
import ./amount { Amount, Unit, parts_in }
import ./limits
import ./mentions { Place }
import ./pairs { Pair }
import ./ratio { Ratio }
import ./separators { Reading }
import ./style_sheet { Percentages, has_over }
import ./tokens { Token }

// An exact number, whose `bottom` is positive.
pub spec data Fraction { top: Int, bottom: Int }

// A half with no unit takes the one that follows the pair, or else the other half's.
spec fn unit_of(own: Unit, other: Unit, shared: Unit?) -> Unit {
  if own is :plain { shared else other } else { own }
}

spec fn is_below_one(number: Ratio) -> Bool { size_of(number.top.value()) < number.bottom.value() }

// A bare number below one is a share, if the other half's number isn't below one too, or is that
// same share.
spec fn is_share(own: Amount, other: Amount, shared: Unit?) -> Bool {
  (top, bottom) = (own.number.top.value(), own.number.bottom.value())
  own.unit is :plain
    and shared is none
    and is_below_one(own.number)
    and (not is_below_one(other.number) or other.number.equals(top * parts_in(other.unit), bottom))
}

// What a half is worth in whole units. A share is worth what it says.
spec fn worth(own: Amount, other: Amount, shared: Unit?) -> Fraction {
  opaque

  claim result.bottom > 0

  (top, bottom) = (own.number.top.value(), own.number.bottom.value())
  Fraction {
    top,
    bottom: if is_share(own, other, shared) {
      bottom
    } else {
      bottom * parts_in(unit_of(own.unit, other.unit, shared))
    },
  }
}

spec fn is_hundredth_of(small: Unit, large: Unit) -> Bool {
  (small, large) is (:coins(:cent), :money(:dollar | :euro))
    | (:coins(:penny), :money(:pound))
    | (:coins(:paisa), :money(:rupee | :taka))
    | (:basis_points, :percent)
}

// Says whether `owned` is a currency's own coins, and `other` is that currency or the same coins.
spec fn is_owned_like(owned: Unit, other: Unit) -> Bool {
  :coins_of(owner) = owned else return false
  other == :money(owner)
    or is_hundredth_of(other, :money(owner))
    or (other == :coins(:cent) and owner is :yen | :yuan | :franc)
}

spec fn are_alike(a: Unit, b: Unit) -> Bool {
  a == b
    or is_hundredth_of(a, b)
    or is_hundredth_of(b, a)
    or is_owned_like(a, b)
    or is_owned_like(b, a)
}

// What a pair's two halves are worth, as numerators over a common denominator.
pub spec data Worths { words: Int, figures: Int, bottom: Int }

// `number` is the one that the digits stand for.
pub spec fn worths(pair: Pair, number: Ratio) -> Worths {
  shown = Amount { number, unit: pair.figure.unit }
  words = worth(pair.words.amount, shown, pair.shared_unit)
  figures = worth(shown, pair.words.amount, pair.shared_unit)
  Worths {
    words: words.top * figures.bottom,
    figures: figures.top * words.bottom,
    bottom: words.bottom * figures.bottom,
  }
}

pub spec fn is_second_less(pair: Pair) -> Bool {
  :clear(number) = pair.figure.reading else return false
  Worths { words, figures, .. } = worths(pair, number)
  not pair.words.is_unreadable
    and if pair.has_words_first() { figures < words } else { words < figures }
}

// How far the figure may be from the value that it stands for, in whole units. That's half a unit
// of its last digit for a percentage that may have been rounded, and otherwise nothing.
pub spec fn leeway_of(pair: Pair, number: Ratio, percentages: Percentages) -> Fraction {
  claim result.top >= 0 and result.bottom > 0

  (said, shown) = (pair.words.amount, Amount { number, unit: pair.figure.unit })
  unit = unit_of(shown.unit, said.unit, pair.shared_unit)
  if percentages is :rounded
      and pair.words_place.rounding is not none
      and pair.figure_place.rounding is none
      and unit is :percent | :basis_points
      and not is_share(shown, said, pair.shared_unit)
      and pair.figure.last_digit is some(digit) {
    Fraction {
      top: big.power(10, digit.zeros),
      bottom: 2 * big.power(10, digit.decimals) * parts_in(unit),
    }
  } else {
    Fraction { top: 0, bottom: 1 }
  }
}

// The whole rule for a pair, from its own numbers, units and qualifiers.
pub spec fn halves_agree(pair: Pair, number: Ratio, percentages: Percentages) -> Bool {
  (said, shown, shared) = (pair.words.amount.unit, pair.figure.unit, pair.shared_unit)
  Worths { words, figures, bottom } = worths(pair, number)
  leeway = leeway_of(pair, number, percentages)
  are_alike(unit_of(said, shown, shared), unit_of(shown, said, shared))
    and agree(
      words * leeway.bottom,
      pair.words_place.rounding,
      figures * leeway.bottom,
      pair.figure_place.rounding,
      leeway.top * bottom,
    )
}

// Says whether there's nothing to report about a pair.
pub spec fn is_sound(pair: Pair, percentages: Percentages) -> Bool {
  not pair.words.is_unreadable
    and pair.figure.reading is :clear(number)
    and halves_agree(pair, number, percentages)
}

// The bare number is a share in "one half (50%)", but not in "one half percent (0.5)".
fn reads_as_share(own: Amount, other: Amount, shared: Unit?) -> Bool {
  claim result == is_share(own, other, shared)

  own.unit is :plain
    and shared is none
    and own.number.abs().is_below(ratio.of(1))
    and (not other.number.abs().is_below(ratio.of(1))
      or Amount.of_value(own.number, other.unit).number.is_equal_to(other.number))
}

// Gives a half with no unit the one that follows the pair, or else that of the other half.
fn with_unit(own: Amount, other: Amount, shared: Unit?) -> Amount {
  claim result.unit == unit_of(own.unit, other.unit, shared)
  claim result.number.equals(
    worth(own, other, shared).top * parts_in(result.unit),
    worth(own, other, shared).bottom,
  )

  if own.unit is not :plain { return own }
  if reads_as_share(own, other, shared) { return Amount.of_value(own.number, other.unit) }
  Amount { number: own.number, unit: shared else other.unit }
}

pub data Halves { words: Amount, figures: Amount }

// Returns what each half says, given the number that the digits stand for.
pub fn halves(pair: Pair, number: Ratio) -> Halves {
  (words, figures) = (pair.words.amount, Amount { number, unit: pair.figure.unit })
  Halves {
    words: with_unit(words, figures, pair.shared_unit),
    figures: with_unit(figures, words, pair.shared_unit),
  }
}

// Says whether both halves can be read, and the one that comes second is worth less.
pub fn has_smaller_second(pair: Pair) -> Bool {
  claim result == is_second_less(pair)

  :clear(number) = pair.figure.reading else return false
  if pair.words.is_unreadable { return false }
  Halves { words, figures } = halves(pair, number)
  (said, shown) = (words.value(), figures.value())
  spec written = Amount { number, unit: pair.figure.unit }
  spec said_worth = worth(pair.words.amount, written, pair.shared_unit)
  spec shown_worth = worth(written, pair.words.amount, pair.shared_unit)

  // Once for each half.
  proof value_is_worth(words, said, said_worth)
  proof value_is_worth(figures, shown, shown_worth)
  proof same_order(said, shown, said_worth, shown_worth)
  if pair.has_words_first() { shown.is_below(said) } else { said.is_below(shown) }
}

// Returns how far the figure may be from the value that it was rounded from, in whole units.
fn find_leeway(pair: Pair, number: Ratio, percentages: Percentages) -> Ratio {
  claim result.equals(
    leeway_of(pair, number, percentages).top,
    leeway_of(pair, number, percentages).bottom,
  )

  exact = ratio.of(0)
  if percentages is :exact { return exact }
  if pair.words_place.rounding is none or pair.figure_place.rounding is not none { return exact }
  digit = pair.figure.last_digit else return exact

  (said, shown) = (pair.words.amount, Amount { number, unit: pair.figure.unit })
  unit = with_unit(shown, said, pair.shared_unit).unit
  if not unit.is_percentage() or reads_as_share(shown, said, pair.shared_unit) { return exact }
  Amount { number: digit.half_unit(), unit }.value()
}

// Judges the pair as if its digits had this reading.
pub fn judge(pair: Pair, reading: Reading, percentages: Percentages) -> Verdict {
  claim (result is :ambiguous) == (reading is :ambiguous(_))
  claim if reading is :clear(number) {
    (result is :agree) == halves_agree(pair, number, percentages)
  }

  var comparison = Comparison {
    words: pair.words.amount.value(),
    words_rounding: pair.words_place.rounding,
    figures: reading,
    figures_rounding: pair.figure_place.rounding,
    leeway: ratio.of(0),
  }

  if reading is :clear(number) {
    Halves { words, figures } = halves(pair, number)
    if not words.unit.is_like(figures.unit) { return :disagree }
    comparison.words = words.value()
    comparison.figures = :clear(figures.value())
    comparison.leeway = find_leeway(pair, number, percentages)
    spec written = Amount { number, unit: pair.figure.unit }
    spec said = worth(pair.words.amount, written, pair.shared_unit)
    spec shown = worth(written, pair.words.amount, pair.shared_unit)

    // Once for each half.
    proof value_is_worth(words, words.value(), said)
    proof value_is_worth(figures, figures.value(), shown)
    spec allowed = leeway_of(pair, number, percentages)
    proof same_verdict(
      pair,
      said,
      shown,
      allowed,
      words.value(),
      figures.value(),
      comparison.leeway,
    )
  }

  comparison.verdict()
}

// Unreadable words have no value to agree with.
pub fn passes(pair: Pair, percentages: Percentages) -> Bool {
  claim result == is_sound(pair, percentages)

  not pair.words.is_unreadable and judge(pair, pair.figure.reading, percentages) is :agree
}

pub spec fn is_over(place: Place) -> Bool { place.rounding?.direction == some(:over) }

// What must never pass, stated without the rules for margins and shares.
pub proof fn wrong_pairs_never_pass(pair: Pair, number: Ratio, percentages: Percentages) {
  require halves_agree(pair, number, percentages)

  spec said = pair.words.amount
  spec words = said.number.top.value() * number.bottom.value()
  spec figures = number.top.value() * said.number.bottom.value()
  spec is_exact = pair.words_place.rounding is none and pair.figure_place.rounding is none

  // Two currencies are never the same, and nor are money and a percentage.
  claim if said.unit is :money(_) | :percent and pair.figure.unit is :money(_) | :percent {
    said.unit == pair.figure.unit
  }

  // Nor are one currency's coins another currency, or its coins.
  claim match (said.unit, pair.figure.unit) {
    (:money(a) | :coins_of(a), :money(b) | :coins_of(b)) => a == b
    else => true
  }

  // In one unit, the numbers as they're written are equal, or on the right side of "over".
  claim if said.unit == pair.figure.unit {
    (if is_exact { words == figures })
      and (if is_over(pair.words_place) { figures >= words })
      and (if is_over(pair.figure_place) { words >= figures })
  }

  // In two units, nothing but a hundredth can make up the difference, or a ten-thousandth between
  // basis points and a bare share. Basis points are never money.
  claim match (said.unit, pair.figure.unit) {
    (:basis_points, :money(_) | :coins(_) | :coins_of(_)) => false
    (:money(_) | :coins(_) | :coins_of(_), :basis_points) => false
    (:basis_points, :percent) => not is_exact or words == 100 * figures
    (:percent, :basis_points) => not is_exact or figures == 100 * words
    (:basis_points, :plain) if words == 10_000 * figures => true
    (:plain, :basis_points) if figures == 10_000 * words => true
    else => not is_exact or words == figures or words == 100 * figures or figures == 100 * words
  }

  spec found = worths(pair, number)
  prove if said.unit == pair.figure.unit {
    (found.words == words and found.figures == figures)
      or (found.words == 100 * words and found.figures == 100 * figures)
      or (found.words == 10_000 * words and found.figures == 10_000 * figures)
  }
}

// If the document has "over" in the qualifier of either half, the other is worth no less.
pub proof fn over_never_passes_for_less(
  tokens: [Token],
  pair: Pair,
  number: Ratio,
  percentages: Percentages,
) {
  require pair.is_true_to(tokens) and halves_agree(pair, number, percentages)

  spec found = worths(pair, number)

  claim if has_over(tokens, pair.words_place.start, pair.words_place.amount_at) {
    found.figures >= found.words
  }

  claim if has_over(tokens, pair.figure_place.start, pair.figure_place.amount_at) {
    found.words >= found.figures
  }
}

// The two halves of a limit are worth exactly the same.
pub proof fn limit_passes_only_if_exact(pair: Pair, number: Ratio, percentages: Percentages) {
  require limits.is_applied_to(pair) and halves_agree(pair, number, percentages)
  claim if limits.is_limit(pair) { worths(pair, number).words == worths(pair, number).figures }
}

// If an "over" is shortly before a pair, the second half is worth no less than the first.
pub proof fn earlier_over_never_passes_for_less(
  pair: Pair,
  number: Ratio,
  percentages: Percentages,
) {
  require limits.is_applied_to(pair) and pair.first_place().lead is :over
  require is_sound(pair, percentages) and pair.figure.reading == :clear(number)

  spec found = worths(pair, number)

  claim if pair.has_words_first() {
    found.figures >= found.words
  } else {
    found.words >= found.figures
  }
}

// An ordinal passes just for the same number, whatever qualifiers the document has.
pub proof fn ordinals_pass_just_if_equal(
  tokens: [Token],
  pair: Pair,
  number: Ratio,
  percentages: Percentages,
) {
  require pair.is_true_to(tokens) and limits.is_applied_to(pair)
  require pair.words.amount.unit is :ordinal or pair.figure.unit is :ordinal
  claim halves_agree(pair, number, percentages)
    == pair.words.amount.number.equals(number.top.value(), number.bottom.value())
}

// The line for rounded percentages never flags a pair that passes without it.
pub proof fn rounding_flags_nothing_new(pair: Pair) {
  claim if is_sound(pair, :exact) { is_sound(pair, :rounded) }

  :clear(number) = pair.figure.reading else return
  some(rounding) = pair.words_place.rounding else return
  Worths { words, figures, bottom } = worths(pair, number)
  leeway = leeway_of(pair, number, :rounded)

  // The figure itself is one of the values that it stands for.
  (said, shown) = (words * leeway.bottom, figures * leeway.bottom)
  agree_at_any_scale(words, rounding, figures, pair.figure_place.rounding, 0, leeway.bottom)
  agree_just_if_a_value_would(said, rounding, shown, leeway.top * bottom, shown)
}

// What that line must never let through, stated without the rules for leeway.
pub proof fn rounding_passes_only_near_percentages(pair: Pair, number: Ratio) {
  require halves_agree(pair, number, :rounded) and not halves_agree(pair, number, :exact)

  spec said = pair.words.amount
  spec words = said.number.top.value() * number.bottom.value()
  spec figures = number.top.value() * said.number.bottom.value()

  claim pair.words_place.rounding is not none and pair.figure_place.rounding is none
  claim [said.unit, pair.figure.unit].all(unit => unit is :plain | :percent | :basis_points)
  claim pair.figure.last_digit is not none

  // With no margin, numbers in one unit are at most half a unit of the last digit apart.
  claim if said.unit == pair.figure.unit
      and pair.words_place.rounding?.margin is some(:share(share))
      and share.top.value() == 0
      and pair.figure.last_digit is some(digit) {
    2 * size_of(words - figures) * big.power(10, digit.decimals)
      <= big.power(10, digit.zeros) * said.number.bottom.value() * number.bottom.value()
  }

  spec found = worths(pair, number)
  spec leeway = leeway_of(pair, number, :rounded)
  spec parts = parts_in(unit_of(pair.figure.unit, said.unit, pair.shared_unit))
  prove if said.unit == pair.figure.unit {
    found.words == parts * words
      and found.figures == parts * figures
      and found.bottom == parts * parts * said.number.bottom.value() * number.bottom.value()
  }

  prove if pair.words_place.rounding?.margin is some(:share(share)) and share.top.value() == 0 {
    size_of(found.words - found.figures) * leeway.bottom <= leeway.top * found.bottom
  }
}
