// Decides whether two statements of an amount agree.
import ./ratio { Ratio }
import ./separators { Reading }

// Where the true amount lies: on either side of the stated one, nearer to zero, or above it.
pub type Direction = about | nearly | over

// How far the true amount may be from the stated one, as a share of the stated one.
pub type Margin = share(Ratio) | unlimited

pub data Rounding { direction: Direction, margin: Margin }

// The numerators of two fractions over their common denominator, so that claims can compare them.
spec fn scaled(a: Ratio, b: Ratio) -> Int { a.top.value() * b.bottom.value() }

spec fn size_of(n: Int) -> Int { max(n, -n) }

spec fn is_equal(a: Ratio, b: Ratio) -> Bool { scaled(a, b) == scaled(b, a) }

spec fn is_smaller(a: Ratio, b: Ratio) -> Bool { scaled(a, b) < scaled(b, a) }

// |actual - stated| <= share * |stated|
spec fn is_near(actual: Ratio, stated: Ratio, margin: Margin) -> Bool {
  :share(share) = margin else return true
  gap = size_of(scaled(actual, stated) - scaled(stated, actual))
  gap * share.bottom.value() <= size_of(scaled(stated, actual)) * share.top.value()
}

spec fn is_on_side(actual: Ratio, stated: Ratio, direction: Direction) -> Bool {
  match direction {
    :about => true
    :nearly => size_of(scaled(actual, stated)) <= size_of(scaled(stated, actual))
    :over => not is_smaller(actual, stated)
  }
}

// The stated amount itself always fits, since the "over" in "over eighteen (18)" covers both.
fn Rounding.allows(self, stated: Ratio, actual: Ratio) -> Bool {
  claim result == (is_on_side(actual, stated, @direction) and is_near(actual, stated, @margin))

  (said, found) = (stated.top.mul(actual.bottom), actual.top.mul(stated.bottom))
  is_right_side = match @direction {
    :about => true
    :nearly => found.abs().compare(said.abs()) <= 0
    :over => found.compare(said) >= 0
  }

  is_right_side and match @margin {
    :unlimited => true
    :share(share) => found.sub(said).abs().mul(share.bottom).compare(said.abs().mul(share.top)) <= 0
  }
}

// The two halves of a pair, in the same unit, each with the rounding that its qualifier allows.
pub data Comparison {
  words: Ratio,
  words_rounding: Rounding?,
  figures: Reading,
  figures_rounding: Rounding?,
}

pub type Verdict = agree | disagree | ambiguous

spec fn fits(actual: Ratio, stated: Ratio, rounding: Rounding?) -> Bool {
  some(rule) = rounding else return true
  is_on_side(actual, stated, rule.direction) and is_near(actual, stated, rule.margin)
}

pub fn Comparison.verdict(self) -> Verdict {
  // Ambiguous separators are always flagged, whatever the words say.
  claim (result is :ambiguous) == (@figures is :ambiguous(_))
  claim if @figures is :clear(figures) {
    if @words_rounding is none and @figures_rounding is none {
      // Unqualified amounts have to match exactly.
      (result is :agree) == is_equal(@words, figures)
    } else {
      // Each qualifier has to hold of the other half's number.
      (result is :agree)
        == (fits(figures, @words, @words_rounding) and fits(@words, figures, @figures_rounding))
    }
  }

  // "Over" never passes for a smaller value, on either half and with any margin.
  claim if result is :agree and @figures is :clear(figures) {
    (if @words_rounding?.direction == some(:over) { not is_smaller(figures, @words) })
      and (if @figures_rounding?.direction == some(:over) { not is_smaller(@words, figures) })
  }

  :clear(figures) = @figures else return :ambiguous
  if @words_rounding is some(rule) and not rule.allows(@words, figures) { return :disagree }
  if @figures_rounding is some(rule) and not rule.allows(figures, @words) { return :disagree }
  is_rounded = @words_rounding is not none or @figures_rounding is not none
  is_exact = not @words.is_below(figures) and not figures.is_below(@words)
  if is_rounded or is_exact { :agree } else { :disagree }
}
