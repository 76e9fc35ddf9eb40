// Puts the two halves of a pair into units that can be compared, and judges them.
import ./agreement { Comparison, Verdict }
import ./amount { Amount, Unit }
import ./pairs { Pair }
import ./ratio { Ratio }
import ./separators { Reading }

// Gives a half with no unit the one that follows the pair, or else that of the other half.
fn with_unit(own: Amount, other: Amount, shared: Unit?) -> Amount {
  if own.unit is not :plain { return own }
  if shared is some(unit) { return Amount { number: own.number, unit } }

  // The bare number is a share in "one half (50%)", but not in "one half percent (0.5)".
  share = Amount.of_value(own.number, other.unit)
  is_share = own.number.abs().is_below(ratio.of(1))
    and (not other.number.abs().is_below(ratio.of(1)) or share == other)
  if is_share { share } else { Amount { number: own.number, unit: other.unit } }
}

pub data Halves { words: Amount, figures: Amount }

// Returns what each half says, given the number that the digits stand for.
pub fn halves(pair: Pair, number: Ratio) -> Halves {
  (words, figures) = (pair.words.amount, Amount { number, unit: pair.figure.unit })
  Halves {
    words: with_unit(words, figures, pair.shared_unit),
    figures: with_unit(figures, words, pair.shared_unit),
  }
}

// Judges the pair as if its digits had this reading.
pub fn judge(pair: Pair, reading: Reading) -> Verdict {
  claim (result is :ambiguous) == (reading is :ambiguous(_))

  var comparison = Comparison {
    words: pair.words.amount.value(),
    words_rounding: pair.words_place.rounding,
    figures: reading,
    figures_rounding: pair.figure_place.rounding,
  }

  if reading is :clear(number) {
    Halves { words, figures } = halves(pair, number)
    if not words.unit.is_like(figures.unit) { return :disagree }
    comparison.words = words.value()
    comparison.figures = :clear(figures.value())
  }

  comparison.verdict()
}

// Words with a misspelt scale have no value to agree with.
pub fn passes(pair: Pair) -> Bool {
  not pair.words.is_misspelt and judge(pair, pair.figure.reading) is :agree
}
