// Decides whether two statements of an amount agree.
import big { Integer }
import ./ratio { Ratio }
import ./separators { Reading }

// Where the true amount lies: on either side of the stated one, nearer to zero, or above it.
pub type Direction = about | nearly | over

// How far the true amount may be from the stated one, as a share of the stated one.
pub type Margin = share(Ratio) | unlimited

pub data Rounding { direction: Direction, margin: Margin }

// The numerator of `a` over the two fractions' common denominator. The rules below are about two
// such numerators, and hold over any common denominator.
spec fn scaled(a: Ratio, b: Ratio) -> Int { a.top.value() * b.bottom.value() }

pub spec fn size_of(n: Int) -> Int { max(n, -n) }

// |actual - stated| <= share * |stated|
spec fn is_near(actual: Int, stated: Int, margin: Margin) -> Bool {
  :share(share) = margin else return true
  size_of(actual - stated) * share.bottom.value() <= size_of(stated) * share.top.value()
}

spec fn is_on_side(actual: Int, stated: Int, direction: Direction) -> Bool {
  match direction {
    :about => true
    :nearly => size_of(actual) <= size_of(stated)
    :over => actual >= stated
  }
}

spec fn fits(actual: Int, stated: Int, rounding: Rounding?) -> Bool {
  some(rule) = rounding else return true
  is_on_side(actual, stated, rule.direction) and is_near(actual, stated, rule.margin)
}

// Of the values within `leeway` of a figure, the one that's nearest to the stated amount. But a
// figure that's too small for "over" stands only for itself.
spec fn stands_for(figure: Int, leeway: Int, stated: Int, rounding: Rounding?) -> Int {
  if rounding?.direction == some(:over) and figure < stated { return figure }
  max(figure - leeway, min(stated, figure + leeway))
}

// Unqualified amounts have to match exactly. Otherwise each qualifier has to hold of the other
// half's number. Only the words' qualifier gets the benefit of the figures' leeway.
pub spec fn agree(
  words: Int,
  words_rounding: Rounding?,
  figures: Int,
  figures_rounding: Rounding?,
  leeway: Int,
) -> Bool {
  if words_rounding is none and figures_rounding is none { return words == figures }
  fits(stands_for(figures, leeway, words, words_rounding), words, words_rounding)
    and fits(words, figures, figures_rounding)
}

proof fn fits_at_any_scale(actual: Int, stated: Int, rounding: Rounding?, factor: Int) {
  require factor > 0
  claim fits(actual * factor, stated * factor, rounding) == fits(actual, stated, rounding)

  prove size_of(actual * factor - stated * factor) == size_of(actual - stated) * factor
}

// The choice of a common denominator doesn't matter.
pub proof fn agree_at_any_scale(
  words: Int,
  words_rounding: Rounding?,
  figures: Int,
  figures_rounding: Rounding?,
  leeway: Int,
  factor: Int,
) {
  require factor > 0
  claim agree(words * factor, words_rounding, figures * factor, figures_rounding, leeway * factor)
    == agree(words, words_rounding, figures, figures_rounding, leeway)

  // Once for each half's qualifier.
  fits_at_any_scale(
    stands_for(figures, leeway, words, words_rounding),
    words,
    words_rounding,
    factor,
  )
  fits_at_any_scale(words, figures, figures_rounding, factor)
}

// Qualified words agree with a figure just if a value within its leeway would, and it isn't too
// small for "over". `value` may be any number.
pub proof fn agree_just_if_a_value_would(
  words: Int,
  rounding: Rounding,
  figures: Int,
  leeway: Int,
  value: Int,
) {
  require leeway >= 0

  spec is_too_small = rounding.direction is :over and figures < words
  spec meant = stands_for(figures, leeway, words, rounding)

  claim if size_of(value - figures) <= leeway
      and fits(value, words, rounding)
      and not is_too_small {
    agree(words, rounding, figures, none, leeway)
  }

  claim if agree(words, rounding, figures, none, leeway) {
    size_of(meant - figures) <= leeway and fits(meant, words, rounding) and not is_too_small
  }
}

// The stated amount itself always fits, since the "over" in "over eighteen (18)" covers both.
fn Rounding.allows(self, stated: Integer, actual: Integer) -> Bool {
  claim result == fits(actual.value(), stated.value(), self)

  is_right_side = match @direction {
    :about => true
    :nearly => actual.abs().compare(stated.abs()) <= 0
    :over => actual.compare(stated) >= 0
  }

  is_right_side and match @margin {
    :unlimited => true
    :share(share) =>
      actual.sub(stated).abs().mul(share.bottom).compare(stated.abs().mul(share.top)) <= 0
  }
}

// Returns the likeliest to pass of the values within `leeway` of the figure. "Over" never passes
// for a smaller value, so there a figure isn't moved up.
fn Rounding.best_value(self, stated: Integer, figure: Integer, leeway: Integer) -> Integer {
  (low, high) =
    (figure.sub(leeway), if @direction is :over { copy figure } else { figure.add(leeway) })
  if stated.compare(low) < 0 { low } else if stated.compare(high) > 0 { high } else { stated }
}

// The two halves of a pair, in the same unit, each with the rounding that its qualifier allows.
pub data Comparison {
  words: Ratio,
  words_rounding: Rounding?,
  figures: Reading,
  figures_rounding: Rounding?,
  leeway: Ratio,  // how far the figures may be from the value that they were rounded from
} where not leeway.is_negative()

pub type Verdict = agree | disagree | ambiguous

pub fn Comparison.verdict(self) -> Verdict {
  // Ambiguous separators are always flagged, whatever the words say.
  claim (result is :ambiguous) == (@figures is :ambiguous(_))
  claim if @figures is :clear(figures) {
    (result is :agree) == agree(
      scaled(@words, figures) * @leeway.bottom.value(),
      @words_rounding,
      scaled(figures, @words) * @leeway.bottom.value(),
      @figures_rounding,
      scaled(@leeway, @words) * figures.bottom.value(),
    )
  }

  // "Over" never passes for a smaller value, on either half and with any margin.
  claim if result is :agree and @figures is :clear(figures) {
    (if @words_rounding?.direction == some(:over) {
      scaled(figures, @words) >= scaled(@words, figures)
    })
      and (if @figures_rounding?.direction == some(:over) {
        scaled(@words, figures) >= scaled(figures, @words)
      })
  }

  :clear(figures) = @figures else return :ambiguous
  if @words_rounding is none and @figures_rounding is none {
    return if @words.is_equal_to(figures) { :agree } else { :disagree }
  }

  // These are numerators over a common denominator.
  said = @words.top.mul(figures.bottom).mul(@leeway.bottom)
  shown = figures.top.mul(@words.bottom).mul(@leeway.bottom)
  leeway = @leeway.top.mul(@words.bottom).mul(figures.bottom)
  if @words_rounding is some(rule) and not rule.allows(said, rule.best_value(said, shown, leeway)) {
    return :disagree
  }

  if @figures_rounding is some(rule) and not rule.allows(shown, said) { :disagree } else { :agree }
}
