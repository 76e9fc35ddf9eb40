import server/scenarios { write_file }
import ./command { report_on, with_tool }

fn rounding(sheet: Str, phrase: Str) -> Rounding? {
  tokens = tokenize(phrase)
  (found, end) = try parse(sheet).read_qualifier(tokens, 0)
  expect end == tokens.size
  found
}

fn within(direction: Direction, percent: Int) -> Rounding? {
  Rounding { direction, margin: :share(ratio.of(percent).shifted_down(2)) }
}

test "an empty sheet has the built-in rules" {
  expect rounding("", each("About", "approx.", "~")) == within(:about, 5)
  expect rounding("", "just under") == within(:nearly, 5)
  expect rounding("", "more than") == within(:over, 10)
  expect rounding("", "under") is none
}

test "a phrase follows its direction's margin unless it has its own" {
  sheet = "\u{feff}# Ours\r\nSome = about\njust over = 1%  # tight\n\nabout = 2 %\nover = any\nunder = nearly 20%"
  expect rounding(sheet, each("about", "roughly", "some")) == within(:about, 2)
  expect rounding(sheet, "just over") == within(:over, 1)
  expect rounding(sheet, "more than") == some(Rounding { direction: :over, margin: :unlimited })
  expect rounding(sheet, "under") == within(:nearly, 20)
  expect rounding(sheet, "nearly") == within(:nearly, 5)
}

test "no sheet can turn \"over\" around" {
  sheet = each("over = about 5%", "OVER = nearly", "a bit over = about", "more than = nearly any")
  expect parse(sheet) fails InvalidLine { line_number: 1, mistake: :wrong_direction }
}

// These are README.md's phrases and margins.
test "each built-in phrase has its margin, takes a sheet's, and keeps its direction" {
  groups: List<(Direction, Int, Text)> = [
    (:about, 5, "about|approximately|approx.|approx|around|roughly|circa|~|≈"),
    (:nearly, 5, "nearly|almost|just under"),
    (:over, 10, "over|more than|just over|well over"),
  ]

  for (direction, percent, phrases) in groups {
    for phrase in phrases.split('|') {
      expect rounding("", phrase) == within(direction, percent)
      expect rounding("{direction.name} = 0%", phrase) == within(direction, 0)
      expect rounding("{phrase} = 7%", phrase) == within(direction, 7)
      for other in Direction.all.filter(other => other != direction) {
        expect parse("{phrase} = {other.name}") fails InvalidLine { mistake: :wrong_direction, .. }
      }
    }
  }
}

test "mistakes are refused with their line" {
  expect parse(each("about 5%", "= 5%", "about =")) fails InvalidLine { mistake: :no_phrase, .. }
  expect parse("abuot = 5%") fails InvalidLine { mistake: :no_direction, .. }
  expect parse("over = " + each("5", "-5%", "2,5%", "5% or so", "lots")) fails InvalidLine {
    mistake: :bad_margin,
    ..,
  }

  expect parse("over = 1%\n\nOver = 2%") fails InvalidLine { line_number: 3, mistake: :repeated }
}

test "a phrase has one margin with or without a point, unless the sheet gives it two" (
  first: u8,
  second: u8,
) {
  for direction in Direction.all {
    phrases = built_in_phrases(direction).split('|').list()
    for bare in phrases.filter(phrase => phrases.has("{phrase} .")) {
      for (one, other) in [(copy bare, "{bare}."), ("{bare}.", copy bare)] {
        sheet = "{direction.name} = 300%\n{one} = {first}%"
        expect [one, other].all(phrase => rounding(sheet, phrase) == within(direction, first))

        both = "{sheet}\n{other} = {second}%"
        expect rounding(both, one) == within(direction, first)
        expect rounding(both, other) == within(direction, second)
        expect rounding("{sheet}\n{other} = {direction.name}", other) == within(direction, 300)
      }
    }
  }
}

test "percentages are exact unless a line says that they're rounded" {
  expect parse(each("", "about = 3%", "percentages = exact", "# percentages = rounded")).percentages
    is :exact
  sheet =
    each("percentages = rounded", "about = 3%\r\n\tPERCENTAGES=Rounded# surveys\r\nover = any")
  expect parse(sheet).percentages is :rounded
  expect rounding(sheet, "percentages") is none
}

test "any other value for percentages, or a second line for them, is refused" {
  value = each("", "whole", "about", "about 5%", "5%", "rounded up", "rounded = exact", "# rounded")
  expect parse("\npercentages = {value}") fails InvalidLine {
    line_number: 2,
    mistake: :bad_percentages,
  }

  sheet =
    "percentages = {each("exact", "rounded")}\nover = 1%\nPercentages = {each("exact", "rounded")}"
  expect parse(sheet) fails InvalidLine { line_number: 3, mistake: :repeated }
}

test "a rule for approx. covers approx" with scenarios {
  with_tool(() => {
    write_file("sheet.txt", "approx. = 0%\n")
    input = """
      It is approx five hundred (510).
      It is about six hundred (610).

      """
    expected = """
      <stdin>:1:7: the words say approx 500 (up to 0% either way), but the figures say 510
        found:                                       approx five hundred (510)
        if the words are right:                      approx five hundred (approx 500)
        if the figures are right:                    five hundred ten (510)
        if the figures are right and "approx" stays: approx five hundred ten (510)

      """
    expect report_on("--style sheet.txt", input) == (1, expected)
  })
}
