// With "percentages = rounded", a percentage in digits stands for any value within half a unit of
// its last digit.
import ./agreement { Direction }
import ./corrections { Correction }
import ./findings { Finding }
import ./helpers { findings_in, only_finding, spelt }

const line = "\npercentages = rounded"

// All that the report says of a finding.
fn entry(finding: Finding) -> (findings.Kind, Int, Text, Text, List<Correction>) {
  (finding.kind, finding.offset, finding.quote, finding.message, finding.corrections)
}

fn passes(pair: Str, sheet: Str) -> Bool {
  finding = only_finding(pair, sheet)
  expect finding.quote == pair and finding.kind is :agreement | :disagreement
  finding.kind is :agreement
}

// The slow model, which tries each value in turn. `margin` is a percentage, or none for any.
fn has_passing_value(direction: Direction, margin: Int?, stated: Int, low: Int, high: Int) -> Bool {
  for value in low..=high {
    is_on_side = match direction {
      :about => true
      :nearly => value.abs() <= stated.abs()
      :over => value >= stated
    }

    is_near = if margin is some(most) {
      (value - stated).abs() * 100 <= stated.abs() * most
    } else {
      true
    }

    if is_on_side and is_near { return true }
  }

  false
}

type Whole = Int where 2 <= it <= 40
type Percent = Int where 0 <= it <= 12

test "a rounded percentage passes just if one of its values would, and isn't too small for over" (
  some_of: u8,
  whole: Whole,
  direction: Direction,
  margin: Percent?,
  has_decimal: Bool,
  is_negative: Bool,
) {
  part = Int(some_of) % whole + 1
  (minus, dash, sign) = if is_negative { ("minus ", "-", -1) } else { ("", "", 1) }
  sheet = "say so = {direction.name} {margin.map(most => "{most}%") else "any"}"
  words = "say so {minus}{spelt(part)} in {spelt(whole)}"

  // The model counts in steps that divide both the words' share and half a unit of the last digit.
  units_in_all = if has_decimal { 1000 } else { 100 }
  (stated, nearest) = (sign * 2 * part * units_in_all, part * units_in_all / whole)
  reach = nearest * (margin else 0) / 100
  for edge in [nearest - reach, nearest, nearest + reach] {
    for units in max(edge - 2, 0)..=edge + 3 {
      printed = sign * 2 * units * whole
      digits = if has_decimal { "{units / 10}.{units % 10}%" } else { "{units}%" }
      is_too_small = direction is :over and printed < stated
      fits = has_passing_value(direction, margin, stated, printed - whole, printed + whole)
      for pair in ["{words} ({dash}{digits})", "{dash}{digits} ({words})"] {
        expect passes(pair, sheet + line) == (fits and not is_too_small)
        expect passes(pair, sheet) == has_passing_value(direction, margin, stated, printed, printed)
      }
    }
  }
}

test "each way to write a percentage is rounded in its own unit, and no further" {
  for (layout, inside, outside) in [
    ("nearly one in eight (#%)", "13", "14"),
    ("nearly one in eight (#%)", "12.5", "12.6"),
    ("nearly one in sixteen (#%)", "6.3", "6.30"),
    ("nearly fifty percent (#%)", "47", "46"),
    ("nearly fifty (#) percent", "47", "46"),
    ("nearly fifty percent (#)", "47", "46"),
    ("nearly one in eight (#) percent", "13", "14"),
    ("about fifty basis points (# bps)", "53", "54"),
    ("about fifty (#) basis points", "47", "46"),
    ("about half a percent (# bps)", "53", "54"),
    ("about fifty basis points (#%)", "0.53", "0.530"),
    ("about fifty basis points (#%)", "1", "2"),
    ("about ten percentage points (# percentage points)", "11", "12"),
    ("about ten percent (#% per year)", "11", "12"),
    ("about ten percent (the Rate) (#%)", "11", "12"),
    ("#%, or about ten percent", "9", "8"),
    ("about one in five hundred (#%)", "0", "0.0"),
    ("about one thousand percent (# thousand percent)", "1.1", "1.10"),
    ("over about a third (#%)", "35.0", "35.1"),
    ("over nearly two-thirds (#%)", "67", "68"),
  ] {
    expect passes(layout.replace("#", inside), line)
    expect not passes(layout.replace("#", outside), line)
  }
}

test "over never passes for a smaller figure, though it may have been rounded down" {
  over = each("over", "more than", "just over", "over about", "upwards of")
  sheet = each("", "over = any\nabout = any") + "\nupwards of = over" + line
  for (words, figure) in [
    ("a third", "33%"),
    ("a third", "33.3%"),
    ("half a percent", "0%"),
    ("minus two-thirds", "-67%"),
  ] {
    expect not passes("{over} {words} ({figure})", sheet)
    expect not passes("{figure} ({over} {words})", sheet)
  }
}

test "the line changes no report on anything else" {
  text = each(
    "a third (33%)",
    "not more than two-thirds (67%)",
    "It shall not, we say, be nearly two-thirds (67%)",
    "nearly two-thirds (not more than 67%)",
    "nearly two-thirds (about 67%)",
    "about 67% (nearly two-thirds)",
    "two-thirds (about 71%)",
    "nearly half (47 1/4%)",
    "nearly half (94/2%)",
    "nearly fifty percent (0.47)",
    "nearly half (0.47)",
    "about ten (11)",
    "about ten cents (11 cents)",
    "about ten (11) cents",
    "about ten dollars ($11)",
    "about the tenth (11th)",
    "nearly twnety percent (19%)",
    "nearly two-thirds (66,7%)",
    "nearly two-thirds (66.667%)",
  )

  expect findings_in(text, "").any(finding => finding.kind.is_problem())
  expect findings_in(text, line).map(entry) == findings_in(text, "").map(entry)
}

const leads: List<Text> = ["", "about ", "nearly ", "over ", "not over ", "over nearly "]
const shares: List<Text> = ["half", "one in eight", "ten percent", "ten", "point five", "tweny bps"]
const figures: List<Text> = ["47", "50", "13", "11", "9", "0.5", "1", "0", "12,5", "47 1/4"]
const names: List<Text> = ["%", "%", " bps", "", " cents"]
const tails: List<Text> = [". ", " percent ", " of one percent ", " ", ", or "]

fn pick(choices: [Text], n: u8) -> Str { choices[Int(n) % choices.size] }

test "the line only ever turns a disagreement into an agreement" (picks: List<([u8; 6], Bool)>) {
  var text = ""
  for (n, has_words_first) in picks {
    words = pick(leads, n[0]) + pick(shares, n[1])
    figure = (if n[2] % 4 == 3 { "about " } else { "" }) + pick(figures, n[3]) + pick(names, n[4])
    text.add(if has_words_first { "{words} ({figure})" } else { "{figure} ({words})" })
    text.add(pick(tails, n[5]))
  }

  (before, after) = (findings_in(text, ""), findings_in(text, line))
  expect after.size == before.size
  for at, was in before {
    now = after[at]
    expect entry(now) == entry(was)
      or (was.kind is :disagreement and now.kind is :agreement and now.quote == was.quote)
  }
}
