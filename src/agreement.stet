// Decides whether two statements of an amount agree.
import ./ratio { Ratio }
import ./separators { Reading }

// Where the true amount lies: on either side of the stated one, nearer to zero, or above it.
pub type Direction = about | nearly | over

// How far the true amount may be from the stated one, as a share of the stated one.
pub type Margin = share(Ratio) | unlimited

pub data Rounding { direction: Direction, margin: Margin }

// The numerator of `a` over the two fractions' common denominator. The rules below are about two
// such numerators, and hold over any common denominator.
spec fn scaled(a: Ratio, b: Ratio) -> Int { a.top.value() * b.bottom.value() }

pub spec fn size_of(n: Int) -> Int { max(n, -n) }

// |actual - stated| <= share * |stated|
spec fn is_near(actual: Int, stated: Int, margin: Margin) -> Bool {
  :share(share) = margin else return true
  size_of(actual - stated) * share.bottom.value() <= size_of(stated) * share.top.value()
}

spec fn is_on_side(actual: Int, stated: Int, direction: Direction) -> Bool {
  match direction {
    :about => true
    :nearly => size_of(actual) <= size_of(stated)
    :over => actual >= stated
  }
}

spec fn fits(actual: Int, stated: Int, rounding: Rounding?) -> Bool {
  some(rule) = rounding else return true
  is_on_side(actual, stated, rule.direction) and is_near(actual, stated, rule.margin)
}

// Unqualified amounts have to match exactly. Otherwise each qualifier has to hold of the other
// half's number.
pub spec fn agree(
  words: Int,
  words_rounding: Rounding?,
  figures: Int,
  figures_rounding: Rounding?,
) -> Bool {
  if words_rounding is none and figures_rounding is none { return words == figures }
  fits(figures, words, words_rounding) and fits(words, figures, figures_rounding)
}

proof fn fits_at_any_scale(actual: Int, stated: Int, rounding: Rounding?, factor: Int) {
  require factor > 0
  claim fits(actual * factor, stated * factor, rounding) == fits(actual, stated, rounding)

  prove size_of(actual * factor - stated * factor) == size_of(actual - stated) * factor
}

// The choice of a common denominator doesn't matter.
pub proof fn agree_at_any_scale(
  words: Int,
  words_rounding: Rounding?,
  figures: Int,
  figures_rounding: Rounding?,
  factor: Int,
) {
  require factor > 0
  claim agree(words * factor, words_rounding, figures * factor, figures_rounding)
    == agree(words, words_rounding, figures, figures_rounding)

  // Once for each half's qualifier.
  fits_at_any_scale(figures, words, words_rounding, factor)
  fits_at_any_scale(words, figures, figures_rounding, factor)
}

// The stated amount itself always fits, since the "over" in "over eighteen (18)" covers both.
fn Rounding.allows(self, stated: Ratio, actual: Ratio) -> Bool {
  claim result == fits(scaled(actual, stated), scaled(stated, actual), self)

  (said, found) = (stated.top.mul(actual.bottom), actual.top.mul(stated.bottom))
  is_right_side = match @direction {
    :about => true
    :nearly => found.abs().compare(said.abs()) <= 0
    :over => found.compare(said) >= 0
  }

  is_right_side and match @margin {
    :unlimited => true
    :share(share) => found.sub(said).abs().mul(share.bottom).compare(said.abs().mul(share.top)) <= 0
  }
}

// The two halves of a pair, in the same unit, each with the rounding that its qualifier allows.
pub data Comparison {
  words: Ratio,
  words_rounding: Rounding?,
  figures: Reading,
  figures_rounding: Rounding?,
}

pub type Verdict = agree | disagree | ambiguous

pub fn Comparison.verdict(self) -> Verdict {
  // Ambiguous separators are always flagged, whatever the words say.
  claim (result is :ambiguous) == (@figures is :ambiguous(_))
  claim if @figures is :clear(figures) {
    (result is :agree)
      == agree(scaled(@words, figures), @words_rounding, scaled(figures, @words), @figures_rounding)
  }

  // "Over" never passes for a smaller value, on either half and with any margin.
  claim if result is :agree and @figures is :clear(figures) {
    (if @words_rounding?.direction == some(:over) {
      scaled(figures, @words) >= scaled(@words, figures)
    })
      and (if @figures_rounding?.direction == some(:over) {
        scaled(@words, figures) >= scaled(figures, @words)
      })
  }

  :clear(figures) = @figures else return :ambiguous
  if @words_rounding is some(rule) and not rule.allows(@words, figures) { return :disagree }
  if @figures_rounding is some(rule) and not rule.allows(figures, @words) { return :disagree }
  is_rounded = @words_rounding is not none or @figures_rounding is not none
  if is_rounded or @words.is_equal_to(figures) { :agree } else { :disagree }
}
