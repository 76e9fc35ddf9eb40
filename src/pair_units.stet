// What the units of two linked amounts say: whether they can be a pair, and how to read its words.
import ./amount { Amount, Unit, read_unit }
import ./figures { Figure, doubtful_scale }
import ./links { Link }
import ./mentions { Mention }
import ./nouns { is_same_noun }
import ./ratio
import ./read_words { is_denominator }
import ./tokens { Token, key_at, longest_end }
import ./words { Words }

// Says whether the units let the two be one amount, and not a conversion or a share of a total.
pub fn are_comparable(words: Mention, figure: Mention, is_exact: Bool) -> Bool {
  (said, shown) = (words.rough_number(), figure.rough_number())
  match (words.unit(), figure.unit()) {
    // "120 (two thirds)"
    (:plain, :plain | :money(_)) =>
      said.is_whole() or not said.abs().is_below(ratio.of(1)) or shown.is_below(ratio.of(10))
    (:plain, _) | (_, :plain) => true
    (a, b) if a.is_percentage() or b.is_percentage() => a.is_like(b)
    // "$500 (about four hundred euros)"
    (a, b) => a.is_like(b) or is_exact or said == shown
  }
}

// Says whether the figure has an "m" or the like after it that wasn't read as a scale, and isn't a
// noun that the words have too, as it is in "two hundred metres (200 m)".
pub fn drops_letter(tokens: [Token], said: Words, figure: Figure, link: Link) -> Bool {
  letter = key_at(tokens, figure.end)
  if figure.unit is not :plain or doubtful_scale(letter) is none { return false }
  for at in said.end..=link.end {
    if at != figure.end and is_same_noun(key_at(tokens, at), letter) { return false }
  }

  true
}

const of_one_percent: List<Text> = ["of one", "of a", "of 1"]

// Reads the unit that ends "one half (0.5%) of one percent".
fn percentage_after(tokens: [Token], link: Link) -> Unit? {
  (unit, _) = try read_unit(tokens, longest_end(tokens, link.end, of_one_percent) else link.end)
  if unit.is_percentage() { unit } else { none }
}

// Returns the unit that stands apart from a bare half. `shown` is the figure's, which the words
// can't take in "one half (50 bps) of one percent".
pub fn find_shared(tokens: [Token], shown: Unit, link: Link) -> Unit? {
  if link.shared_unit is not none or not shown.is_percentage() { return link.shared_unit }
  unit = try percentage_after(tokens, link)
  if unit == shown { none } else { unit }
}

// Says whether the words from `start` are a bare fraction below one, as "point two" isn't.
fn is_bare_fraction(tokens: [Token], start: Size, said: Words) -> Bool {
  if said.amount.unit is not :plain { return false }
  for at in start..said.end {
    if is_denominator(tokens, at) { return said.amount.number.abs().is_below(ratio.of(1)) }
  }

  false
}

// Left as a bare number, a share could take the figure's unit, and a fifth would pass for 0.2%.
pub fn as_percentage(take share: Amount, shown: Unit, shared: Unit?) -> Amount {
  amount = Amount.of_value(share.number, shared else shown)
  if shared is none { amount } else { Amount { ..amount, unit: :plain } }
}

// Returns the words from `start` as they read beside a figure that's in the unit `shown`.
pub fn words_beside(
  tokens: [Token],
  start: Size,
  take said: Words,
  shown: Unit,
  link: Link,
) -> Words {
  // A fraction is a share in "one fifth (20%)", but not in "one fifth (0.2%) of one percent".
  is_share = shown.is_percentage()
    and link.shared_unit is none
    and is_bare_fraction(tokens, start, said)
    and percentage_after(tokens, link) is none
  if is_share {
    return Words { ..said, amount: as_percentage(said.amount, shown, none) }
  }

  said.take_currency(link.shared_unit else shown)
  said
}
