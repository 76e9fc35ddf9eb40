part of compare

// An amount that's worth so much has that value.
proof fn value_is_worth(half: Amount, value: Ratio, wanted: Fraction) {
  require half.number.equals(wanted.top * parts_in(half.unit), wanted.bottom)
  require value.equals(half.number.top.value(), half.number.bottom.value() * parts_in(half.unit))
  claim value.equals(wanted.top, wanted.bottom)

  below = half.number.bottom.value() * parts_in(half.unit)
  prove value.top.value() * wanted.bottom * below == wanted.top * value.bottom.value() * below
}

// Two values agree just when the same numbers do in other terms, and with the same leeway.
proof fn same_verdict(
  pair: Pair,
  said: Fraction,
  shown: Fraction,
  allowed: Fraction,
  words: Ratio,
  figures: Ratio,
  leeway: Ratio,
) {
  require said.bottom > 0 and shown.bottom > 0 and allowed.bottom > 0
  require words.equals(said.top, said.bottom) and figures.equals(shown.top, shown.bottom)
  require leeway.equals(allowed.top, allowed.bottom)

  spec a = words.top.value() * figures.bottom.value() * leeway.bottom.value()
  spec b = figures.top.value() * words.bottom.value() * leeway.bottom.value()
  spec c = leeway.top.value() * words.bottom.value() * figures.bottom.value()
  spec x = said.top * shown.bottom * allowed.bottom
  spec y = shown.top * said.bottom * allowed.bottom
  spec z = allowed.top * (said.bottom * shown.bottom)

  claim agree(a, pair.words_place.rounding, b, pair.figure_place.rounding, c)
    == agree(x, pair.words_place.rounding, y, pair.figure_place.rounding, z)

  left = said.bottom * shown.bottom * allowed.bottom
  right = words.bottom.value() * figures.bottom.value() * leeway.bottom.value()

  // Scaled up, the two sets of numerators are the same.
  prove a * left == x * right and b * left == y * right and c * left == z * right
  agree_at_any_scale(a, pair.words_place.rounding, b, pair.figure_place.rounding, c, left)
  agree_at_any_scale(x, pair.words_place.rounding, y, pair.figure_place.rounding, z, right)
}

// Two values are in the same order as the same numbers are in other terms.
proof fn same_order(a: Ratio, b: Ratio, x: Fraction, y: Fraction) {
  require x.bottom > 0 and y.bottom > 0 and a.equals(x.top, x.bottom) and b.equals(y.top, y.bottom)

  spec gap = a.top.value() * b.bottom.value() - b.top.value() * a.bottom.value()
  spec other_gap = x.top * y.bottom - y.top * x.bottom

  claim (gap < 0) == (other_gap < 0) and (gap > 0) == (other_gap > 0)
}
