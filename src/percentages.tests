// With "percentages = rounded", a percentage in digits stands for any value within half a unit of
// its last digit.
import server/scenarios { CommandResult, run_command, write_file }
import ./agreement { Direction }
import ./command { report_on, with_tool }
import ./corrections { Correction }
import ./findings { Finding }
import ./helpers { findings_in, only_finding, spelt }

const line = "\npercentages = rounded"

// All that the report says of a finding.
fn entry(finding: Finding) -> (findings.Kind, Int, Text, Text, List<Correction>) {
  (finding.kind, finding.offset, finding.quote, finding.message, finding.corrections)
}

fn passes(pair: Str, sheet: Str) -> Bool {
  finding = only_finding(pair, sheet)
  expect finding.quote == pair and finding.kind is :agreement | :disagreement
  finding.kind is :agreement
}

// The slow model, which tries each value in turn. `margin` is a percentage, or none for any.
fn has_passing_value(direction: Direction, margin: Int?, stated: Int, low: Int, high: Int) -> Bool {
  for value in low..=high {
    is_on_side = match direction {
      :about => true
      :nearly => value.abs() <= stated.abs()
      :over => value >= stated
    }

    is_near = if margin is some(most) {
      (value - stated).abs() * 100 <= stated.abs() * most
    } else {
      true
    }

    if is_on_side and is_near { return true }
  }

  false
}

type Whole = Int where 2 <= it <= 40
type Percent = Int where 0 <= it <= 12

test "a rounded percentage passes just if one of its values would, and isn't too small for over" (
  some_of: u8,
  whole: Whole,
  direction: Direction,
  margin: Percent?,
  has_decimal: Bool,
  is_negative: Bool,
) {
  part = Int(some_of) % whole + 1
  (minus, dash, sign) = if is_negative { ("minus ", "-", -1) } else { ("", "", 1) }
  sheet = "say so = {direction.name} {margin.map(most => "{most}%") else "any"}"
  words = "say so {minus}{spelt(part)} in {spelt(whole)}"

  // The model counts in steps that divide both the words' share and half a unit of the last digit.
  units_in_all = if has_decimal { 1000 } else { 100 }
  (stated, nearest) = (sign * 2 * part * units_in_all, part * units_in_all / whole)
  reach = nearest * (margin else 0) / 100
  for edge in [nearest - reach, nearest, nearest + reach] {
    for units in max(edge - 2, 0)..=edge + 3 {
      printed = sign * 2 * units * whole
      digits = if has_decimal { "{units / 10}.{units % 10}%" } else { "{units}%" }
      is_too_small = direction is :over and printed < stated
      fits = has_passing_value(direction, margin, stated, printed - whole, printed + whole)
      for pair in ["{words} ({dash}{digits})", "{dash}{digits} ({words})"] {
        expect passes(pair, sheet + line) == (fits and not is_too_small)
        expect passes(pair, sheet) == has_passing_value(direction, margin, stated, printed, printed)
      }
    }
  }
}

test "each way to write a percentage is rounded in its own unit, and no further" {
  for (layout, inside, outside) in [
    ("nearly one in eight (#%)", "13", "14"),
    ("nearly one in eight (#%)", "12.5", "12.6"),
    ("nearly one in sixteen (#%)", "6.3", "6.30"),
    ("nearly fifty percent (#%)", "47", "46"),
    ("nearly fifty (#) percent", "47", "46"),
    ("nearly fifty percent (#)", "47", "46"),
    ("nearly one in eight (#) percent", "13", "14"),
    ("about fifty basis points (# bps)", "53", "54"),
    ("about fifty (#) basis points", "47", "46"),
    ("about half a percent (# bps)", "53", "54"),
    ("about fifty basis points (#%)", "0.53", "0.530"),
    ("about fifty basis points (#%)", "1", "2"),
    ("about ten percentage points (# percentage points)", "11", "12"),
    ("about ten percent (#% per year)", "11", "12"),
    ("about ten percent (the Rate) (#%)", "11", "12"),
    ("#%, or about ten percent", "9", "8"),
    ("about one in five hundred (#%)", "0", "0.0"),
    ("about one thousand percent (# thousand percent)", "1.1", "1.10"),
    ("over about a third (#%)", "35.0", "35.1"),
    ("over nearly two-thirds (#%)", "67", "68"),
  ] {
    expect passes(layout.replace("#", inside), line)
    expect not passes(layout.replace("#", outside), line)
  }
}

test "over never passes for a smaller figure, though it may have been rounded down" {
  over = each("over", "more than", "just over", "over about", "upwards of")
  sheet = each("", "over = any\nabout = any") + "\nupwards of = over" + line
  for (words, figure) in [
    ("a third", "33%"),
    ("a third", "33.3%"),
    ("half a percent", "0%"),
    ("minus two-thirds", "-67%"),
  ] {
    expect not passes("{over} {words} ({figure})", sheet)
    expect not passes("{figure} ({over} {words})", sheet)
  }
}

test "the line changes no report on anything else" {
  text = each(
    "a third (33%)",
    "not more than two-thirds (67%)",
    "It shall not, we say, be nearly two-thirds (67%)",
    "nearly two-thirds (not more than 67%)",
    "nearly two-thirds (about 67%)",
    "about 67% (nearly two-thirds)",
    "two-thirds (about 71%)",
    "nearly half (47 1/4%)",
    "nearly half (94/2%)",
    "nearly fifty percent (0.47)",
    "nearly half (0.47)",
    "about ten (11)",
    "about ten cents (11 cents)",
    "about ten (11) cents",
    "about ten dollars ($11)",
    "about the tenth (11th)",
    "nearly twnety percent (19%)",
    "nearly two-thirds (66,7%)",
    "nearly two-thirds (66.667%)",
  )

  expect findings_in(text, "").any(finding => finding.kind.is_problem())
  expect findings_in(text, line).map(entry) == findings_in(text, "").map(entry)
}

const leads: List<Text> = ["", "about ", "nearly ", "over ", "not over ", "over nearly "]
const shares: List<Text> = ["half", "one in eight", "ten percent", "ten", "point five", "tweny bps"]
const figures: List<Text> = ["47", "50", "13", "11", "9", "0.5", "1", "0", "12,5", "47 1/4"]
const names: List<Text> = ["%", "%", " bps", "", " cents"]
const tails: List<Text> = [". ", " percent ", " of one percent ", " ", ", or "]

fn pick(choices: [Text], n: u8) -> Str { choices[Int(n) % choices.size] }

test "the line only ever turns a disagreement into an agreement" (picks: List<([u8; 6], Bool)>) {
  var text = ""
  for (n, has_words_first) in picks {
    words = pick(leads, n[0]) + pick(shares, n[1])
    figure = (if n[2] % 4 == 3 { "about " } else { "" }) + pick(figures, n[3]) + pick(names, n[4])
    text.add(if has_words_first { "{words} ({figure})" } else { "{figure} ({words})" })
    text.add(pick(tails, n[5]))
  }

  (before, after) = (findings_in(text, ""), findings_in(text, line))
  expect after.size == before.size
  for at, was in before {
    now = after[at]
    expect entry(now) == entry(was)
      or (was.kind is :disagreement and now.kind is :agreement and now.quote == was.quote)
  }
}

test "a rounded percentage passes if a value that it stands for would" with scenarios {
  with_tool(() => {
    write_file("sheet", "percentages = rounded\n")
    input = """
      Nearly two-thirds (67%) agreed.
      Of the rest, nearly half (47%) left.
      About one in ten (11%) rent.
      The share is 9% (about one in ten).
      Over a third (37%) own a car.

      """
    expected = """
      <stdin>:1:1: the words and the figures agree
        found: Nearly two-thirds (67%)
      <stdin>:2:14: the words and the figures agree
        found: nearly half (47%)
      <stdin>:3:1: the words and the figures agree
        found: About one in ten (11%)
      <stdin>:4:14: the words and the figures agree
        found: 9% (about one in ten)
      <stdin>:5:1: the words and the figures agree
        found: Over a third (37%)

      """
    expect report_on("--style sheet --all", input) == (0, expected)
  })
}

test "a rounded percentage that still disagrees is reported as before" with scenarios {
  with_tool(() => {
    write_file("sheet", "percentages = rounded\n")
    input = """
      Nearly half (46%) left.
      Nearly half (51%) stayed.
      About one in ten (12%) rent.
      Over a third (38%) own a car.

      """
    expected = """
      <stdin>:1:1: the words say nearly 50% (up to 5% less), but the figures say 46%
        found:                                       Nearly half (46%)
        if the words are right:                      Nearly half (nearly 50%)
        if the figures are right:                    Forty-six percent (46%)
        if the figures are right and "Nearly" stays: Nearly forty-six percent (46%)
      <stdin>:2:1: the words say nearly 50% (up to 5% less), but the figures say 51%
        found:                                       Nearly half (51%)
        if the words are right:                      Nearly half (nearly 50%)
        if the figures are right:                    Fifty-one percent (51%)
        if the figures are right and "Nearly" stays: Nearly fifty-one percent (51%)
      <stdin>:3:1: the words say about 10% (up to 5% either way), but the figures say 12%
        found:                                      About one in ten (12%)
        if the words are right:                     About one in ten (about 10%)
        if the figures are right:                   Twelve percent (12%)
        if the figures are right and "About" stays: About twelve percent (12%)
      <stdin>:4:1: the words say over 33 1/3% (up to 10% more), but the figures say 38%
        found:                                     Over a third (38%)
        if the words are right:                    Over a third (over 33 1/3%)
        if the figures are right:                  Thirty-eight percent (38%)
        if the figures are right and "Over" stays: Over thirty-eight percent (38%)

      """
    expect report_on("--style sheet", input) == (1, expected)
  })
}

test "the last digit says how far a percentage was rounded, and a fraction wasn't" with scenarios {
  with_tool(() => {
    write_file("sheet", "percentages = rounded\n")
    input = """
      It was nearly two-thirds (66.7%).
      It was nearly half (47.0%).
      It was nearly half (47 1/4%).
      Yields rose about fifty basis points (53 bps).

      """
    expected = """
      <stdin>:1:8: the words and the figures agree
        found: nearly two-thirds (66.7%)
      <stdin>:2:8: the words say nearly 50% (up to 5% less), but the figures say 47%
        found:                                       nearly half (47.0%)
        if the words are right:                      nearly half (nearly 50.0%)
        if the figures are right:                    forty-seven percent (47.0%)
        if the figures are right and "nearly" stays: nearly forty-seven percent (47.0%)
      <stdin>:3:8: the words say nearly 50% (up to 5% less), but the figures say 47.25%
        found:                                       nearly half (47 1/4%)
        if the words are right:                      nearly half (nearly 50%)
        if the figures are right:                    forty-seven and one quarter percent (47 1/4%)
        if the figures are right and "nearly" stays: nearly forty-seven and one quarter percent (47 1/4%)
      <stdin>:4:13: the words and the figures agree
        found: about fifty basis points (53 bps)

      """
    expect report_on("--style sheet --all", input) == (1, expected)
  })
}

test "only a percentage beside qualified words is taken to be rounded" with scenarios {
  with_tool(() => {
    write_file("sheet", "percentages = rounded\n")
    input = """
      Only a third (33%) replied.
      The cap is not more than two-thirds (67%).
      Only a third (nearly 33%) voted.
      It costs about ten dollars ($11).

      """
    expected = """
      <stdin>:1:6: the words say 33 1/3%, but the figures say 33%
        found:                    a third (33%)
        if the words are right:   a third (33 1/3%)
        if the figures are right: thirty-three percent (33%)
      <stdin>:2:26: the words say 66 2/3%, but the figures say 67%
        found:                    two-thirds (67%)
        if the words are right:   two-thirds (66 2/3%)
        if the figures are right: sixty-seven percent (67%)
      <stdin>:3:6: the words say 33 1/3%, but the figures say nearly 33% (up to 5% less)
        found:                    a third (nearly 33%)
        if the words are right:   a third (33 1/3%)
        if the figures are right: nearly thirty-three percent (nearly 33%)
      <stdin>:4:10: the words say about $10 (up to 5% either way), but the figures say $11
        found:                                      about ten dollars ($11)
        if the words are right:                     about ten dollars (about $10)
        if the figures are right:                   eleven dollars ($11)
        if the figures are right and "about" stays: about eleven dollars ($11)

      """
    expect report_on("--style sheet", input) == (1, expected)
  })
}

test "rounded percentages go with a sheet's own phrases and margins" with scenarios {
  with_tool(() => {
    write_file("sheet", "about = 0%\nsome = about\nPercentages = Rounded   # survey results\n")
    input = """
      In all, some two-thirds (67%) agreed.
      In all, about a third (33%) refused.
      In all, about a third (34%) left.

      """
    expected = """
      <stdin>:1:9: the words and the figures agree
        found: some two-thirds (67%)
      <stdin>:2:9: the words and the figures agree
        found: about a third (33%)
      <stdin>:3:9: the words say about 33 1/3% (up to 0% either way), but the figures say 34%
        found:                                      about a third (34%)
        if the words are right:                     about a third (about 33 1/3%)
        if the figures are right:                   thirty-four percent (34%)
        if the figures are right and "about" stays: about thirty-four percent (34%)

      """
    expect report_on("--style sheet --all", input) == (1, expected)
  })
}

test "percentages can be said to be exact" with scenarios {
  with_tool(() => {
    write_file("sheet", "percentages = exact\n")
    input = "Nearly two-thirds (67%) agreed.\n"
    expected = """
      <stdin>:1:1: the words say nearly 66 2/3% (up to 5% less), but the figures say 67%
        found:                                       Nearly two-thirds (67%)
        if the words are right:                      Nearly two-thirds (nearly 66 2/3%)
        if the figures are right:                    Sixty-seven percent (67%)
        if the figures are right and "Nearly" stays: Nearly sixty-seven percent (67%)

      """
    expect report_on("--style sheet", input) == (1, expected)
  })
}

test "a bad line for percentages stops the run" with scenarios {
  with_tool(() => {
    for (sheet, message) in [
      (
        "about = 3%\npercentages = whole\n",
        "expected percentages = exact, or: percentages = rounded",
      ),
      ("percentages = rounded\npercentages = exact\n", "this phrase already has a rule"),
    ] {
      write_file("sheet", sheet)
      expect run_command("--style sheet", input: "Nearly two-thirds (67%) agreed.\n")
        == CommandResult { exit_code: 2, stderr: "figures: sheet:2: {message}\n" }
    }
  })
}
