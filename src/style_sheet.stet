// The style sheet, which says which phrases round an amount, and by how much.
import ./agreement { Direction, Margin, Rounding }
import ./figures
import ./ratio
import ./tokens { Token, key_at, phrase_end, tokenize }

data Qualifier { phrase: Text, rounding: Rounding }

// Whether a percentage in digits is taken as it stands, or may have been rounded for print.
pub type Percentages = exact | rounded

pub type StyleSheet { qualifiers: List<Qualifier>, pub readonly percentages: Percentages }
  // No sheet turns "over" around, in any phrase that has it.
  claim every qualifier in @qualifiers {
    keeps_over(qualifier.phrase, qualifier.rounding.direction)
  }

spec fn keeps_over(phrase: Str, direction: Direction) -> Bool {
  direction is :over or not phrase.parts(' ').has("over")
}

pub spec fn has_over(tokens: [Token], start: Int, end: Int) -> Bool {
  any at in start..end { key_at(tokens, at) == "over" }
}

pub table Mistake | message: Str {
  no_phrase       | "expected a phrase, then = and its rule, as in: about = 5%"
  no_direction    | "a new phrase needs about, nearly or over, as in: just over = over 2%"
  bad_margin      | "the margin has to be a clear percentage that isn't negative, or: any"
  wrong_direction | "this phrase can't change its direction"
  repeated        | "this phrase already has a rule"
  bad_percentages | "expected percentages = exact, or: percentages = rounded"
}

pub data InvalidLine { line_number: Int, mistake: Mistake }

// A phrase with no margin of its own has that of its direction's word.
data Rule { direction: Direction, margin: Margin? }

table built_in_phrases(direction: Direction) -> Str {
  :about  => "about|approximately|approx|approx .|around|roughly|circa|~|≈"
  :nearly => "nearly|almost|just under"
  :over   => "over|more than|just over|well over"
}

pub const over_phrases: List<Text> = built_in_phrases(:over).split('|').map(phrase => copy phrase)

// Returns the built-in phrase whose rule this one shares, if it has none of its own.
fn other_spelling(phrase: Str) -> Str? {
  match phrase {
    "approx" => "approx ."
    "approx ." => "approx"
    else => none
  }
}

table default_percent(direction: Direction) -> Int {
  :about  => 5
  :nearly => 5
  :over   => 10
}

// Returns the direction that a style sheet may not change.
fn fixed_direction(phrase: Str) -> Direction? {
  claim if phrase.parts(' ').has("over") { result == some(:over) }

  if phrase.split(' ').has("over") { return :over }
  Direction.all.first_where(direction => built_in_phrases(direction).split('|').has(phrase))
}

fn read_margin(tokens: [Token], at: Size) -> Margin? {
  if key_at(tokens, at) == "any" and tokens.size == at + 1 { return :unlimited }
  figure = try figures.read(tokens, at)
  :clear(percent) = figure.reading else return none
  if figure.unit is not :percent or figure.end < tokens.size or percent.is_negative() {
    return none
  }

  :share(percent.shifted_down(2))
}

// What one line of a sheet says.
type Line = rule(Text, Rule) | percentages(Percentages)

fn read_percentages(tokens: [Token]) -> Percentages? {
  [word] = tokens else return none
  Percentages.from_name(word.key)
}

fn read_line(line: Str) -> Line {
  claim if succeeds and result is :rule(phrase, rule) { keeps_over(phrase, rule.direction) }

  (left, some(right)) = line.cut('=') else fail Mistake.no_phrase
  phrase = tokenize(left).map(token => token.key).join(" ")
  tokens = tokenize(right)
  if phrase == "percentages" {
    return :percentages(read_percentages(tokens) else fail Mistake.bad_percentages)
  }

  if phrase.is_empty() or tokens.is_empty() { fail Mistake.no_phrase }

  (named, fixed) = (Direction.from_name(key_at(tokens, 0)), fixed_direction(phrase))
  direction = named else fixed else fail Mistake.no_direction
  if fixed is some(required) and required != direction { fail Mistake.wrong_direction }

  margin_at = if named is none { 0 } else { 1 }
  if margin_at == tokens.size { return :rule(phrase, Rule { direction, margin: none }) }
  margin = read_margin(tokens, margin_at) else fail Mistake.bad_margin
  :rule(phrase, Rule { direction, margin })
}

// An empty text gives the built-in rules.
pub fn parse(text: Str) -> StyleSheet {
  var rules = Map<Text, Rule>(), percentages: Percentages? = none
  for index, line in text.lines() {
    content = line.cut('#').0
    if tokenize(content).is_empty() { continue }
    said = read_line(content) catch mistake { fail InvalidLine { line_number: index + 1, mistake } }

    match said {
      :rule(phrase, rule) if not rules.has(phrase) => rules[phrase] = rule
      :percentages(chosen) if percentages is none => percentages = chosen
      else => fail InvalidLine { line_number: index + 1, mistake: :repeated }
    }
  }

  for direction in Direction.all {
    invariant every phrase, rule in rules { keeps_over(phrase, rule.direction) }

    for phrase in built_in_phrases(direction).split('|') {
      fixed = fixed_direction(phrase) else panic("a built-in phrase has a direction")
      margin = if other_spelling(phrase) is some(other) { rules.get(other)?.margin } else { none }
      _ = rules.get_or_insert(phrase, Rule { direction: fixed, margin })
    }
  }

  StyleSheet {
    qualifiers: rules.map((phrase, rule) => {
      built_in = Margin.share(ratio.of(default_percent(rule.direction)).shifted_down(2))
      margin = rule.margin else rules.get(rule.direction.name)?.margin else built_in
      Qualifier { phrase, rounding: Rounding { direction: rule.direction, margin } }
    }),
    percentages: percentages else :exact,
  }
}

// Reads the longest qualifier that starts at `at`, and returns where it ends.
pub fn StyleSheet.read_qualifier(self, tokens: [Token], at: Size) -> (Rounding, Size)? {
  claim if result is some((rounding, end)) {
    end > at and (rounding.direction is :over or not has_over(tokens, at, end))
  }

  found = @qualifiers.filter_map(qualifier => {
    (qualifier.rounding, try phrase_end(tokens, at, qualifier.phrase))
  })

  found.max_by(((_, end)) => end)
}
