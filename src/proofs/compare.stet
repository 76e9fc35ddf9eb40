part of compare

// An amount that's worth so much has that value.
proof fn value_is_worth(half: Amount, value: Ratio, wanted: Fraction) {
  require half.number.equals(wanted.top * parts_in(half.unit), wanted.bottom)
  require value.equals(half.number.top.value(), half.number.bottom.value() * parts_in(half.unit))
  claim value.equals(wanted.top, wanted.bottom)

  below = half.number.bottom.value() * parts_in(half.unit)
  prove value.top.value() * wanted.bottom * below == wanted.top * value.bottom.value() * below
}

// Two values agree just when the same numbers do in other terms.
proof fn same_verdict(pair: Pair, said: Fraction, shown: Fraction, words: Ratio, figures: Ratio) {
  require said.bottom > 0 and shown.bottom > 0
  require words.equals(said.top, said.bottom) and figures.equals(shown.top, shown.bottom)
  claim agree(
    words.top.value() * figures.bottom.value(),
    pair.words_place.rounding,
    figures.top.value() * words.bottom.value(),
    pair.figure_place.rounding,
    0,
  )
    == agree(
      said.top * shown.bottom,
      pair.words_place.rounding,
      shown.top * said.bottom,
      pair.figure_place.rounding,
      0,
    )

  (a, b) = (words.top.value() * figures.bottom.value(), figures.top.value() * words.bottom.value())
  (c, d) = (said.top * shown.bottom, shown.top * said.bottom)
  (left, right) = (said.bottom * shown.bottom, words.bottom.value() * figures.bottom.value())

  // Scaled up, the two pairs of numerators are the same.
  prove a * left == c * right and b * left == d * right
  agree_at_any_scale(a, pair.words_place.rounding, b, pair.figure_place.rounding, 0, left)
  agree_at_any_scale(c, pair.words_place.rounding, d, pair.figure_place.rounding, 0, right)
}
