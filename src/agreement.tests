fn within(direction: Direction, percent: Int) -> Rounding {
  Rounding { direction, margin: :share(ratio.of(percent).shifted_down(2)) }
}

fn agrees(
  words: Int,
  words_rounding: Rounding?,
  figures: Int,
  figures_rounding: Rounding? = none,
  leeway: Int = 0,
) -> Bool {
  comparison = Comparison {
    words: ratio.of(words),
    words_rounding,
    figures: :clear(ratio.of(figures)),
    figures_rounding,
    leeway: ratio.of(leeway),
  }

  comparison.verdict() is :agree
}

fn passing(stated: Int, rounding: Rounding?, leeway: Int = 0) -> List<Int> {
  var found = List<Int>()
  for actual in stated - 10..=stated + 10 {
    if agrees(stated, rounding, actual, leeway: leeway) { found.push(actual) }
  }

  found
}

test "a margin includes its ends" {
  expect passing(100, none) == [100]
  expect passing(100, within(:about, 2)) == [98, 99, 100, 101, 102]
  expect passing(100, within(:nearly, 2)) == [98, 99, 100]
  expect passing(100, within(:over, 2)) == [100, 101, 102]
}

test "zero and negative amounts" {
  expect passing(0, within(:about, 50)) == [0]
  expect passing(-100, within(:nearly, 2)) == [-100, -99, -98]
  expect passing(-100, within(:over, 2)) == [-100, -99, -98]
}

test "an unlimited margin keeps its direction" {
  over = Rounding { direction: :over, margin: :unlimited }
  expect agrees(100, over, 1_000_000) and not agrees(100, over, 99)
}

test "both qualifiers have to hold" {
  expect agrees(100, within(:nearly, 5), 98, within(:over, 5))
  expect not agrees(100, within(:over, 5), 99, within(:about, 5))
  expect not agrees(100, within(:over, 5), 101, within(:over, 5))
}

test "figures with leeway pass if any value within it does, ends included" {
  expect passing(100, within(:about, 2), 1) == [97, 98, 99, 100, 101, 102, 103]
  expect passing(100, within(:about, 0), 1) == [99, 100, 101]
  expect passing(100, within(:nearly, 2), 1) == [97, 98, 99, 100, 101]
  expect passing(-100, within(:nearly, 2), 1) == [-101, -100, -99, -98, -97]
}

test "leeway lets nothing smaller pass for over, and doesn't loosen an exact amount" {
  expect passing(100, within(:over, 2), 1) == [100, 101, 102, 103]
  expect passing(-100, within(:over, 2), 1) == [-100, -99, -98, -97]
  expect passing(100, none, 1) == [100]
}
