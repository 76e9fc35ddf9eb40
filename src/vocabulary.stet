// The English words for numbers.

// Each word's position is its value.
pub const below_twenty: List<Text> = [
  "zero", "one", "two", "three", "four", "five", "six", "seven", "eight", "nine", "ten", "eleven",
  "twelve", "thirteen", "fourteen", "fifteen", "sixteen", "seventeen", "eighteen", "nineteen",
]

// Starts at twenty.
pub const tens: List<Text> = [
  "twenty", "thirty", "forty", "fifty", "sixty", "seventy", "eighty", "ninety",
]

const values: Map<Text, Int> = build_values()

fn build_values() -> Map<Text, Int> {
  // A common misspelling mustn't hide a disagreement.
  var found = Map<Text, Int>.of_pairs([("nought", 0), ("nil", 0), ("fourty", 40), ("ninty", 90)])
  for value, word in below_twenty { found[word] = value }
  for index, word in tens { found[word] = (index + 2) * 10 }
  found
}

// Returns the value of a single word from "zero" to "ninety".
pub fn value_of(word: Str) -> Int? { values.get(word) }

pub table Scale | zeros: Size | is_indian: Bool = false {
  hundred       | 2           | false
  thousand      | 3           | false
  lakh          | 5           | true
  million       | 6           | false
  crore         | 7           | true
  billion       | 9           | false
  trillion      | 12          | false
  quadrillion   | 15          | false
  quintillion   | 18          | false
  sextillion    | 21          | false
  septillion    | 24          | false
  octillion     | 27          | false
  nonillion     | 30          | false
  decillion     | 33          | false
}

const scales: Map<Text, Scale> = build_scales()

fn build_scales() -> Map<Text, Scale> {
  var found = Map<Text, Scale>.of_pairs([
    ("lakhs", :lakh),
    ("lac", :lakh),
    ("lacs", :lakh),
    ("crores", :crore),
  ])
  for scale in Scale.all { found[scale.name] = scale }
  found
}

pub fn scale_of(word: Str) -> Scale? { scales.get(word) }

pub fn is_number_word(word: Str) -> Bool {
  value_of(word) is not none or scale_of(word) is not none
}

const number_words: List<Text> = values.keys() + scales.keys()

// Every word is tried for being run together, and its first letters rule out nearly all.
const number_starts: Set<Text> = Set.of(number_words.map(word => copy word[..3]))

fn starts_with_number_word(text: Str) -> Bool {
  number_starts.has(text.first_bytes(3)) and number_words.any(word => text.starts_with(word))
}

// Returns the number words that make up all of a word such as "twentyfive". A slip such as "sixten"
// isn't split.
pub fn split_run_together(word: Str) -> List<Text>? {
  if word.size < 6 or is_number_word(word) or not starts_with_number_word(word) { return none }
  var pieces = List<Text>(), rest = word
  while not rest.is_empty() {
    // The "s" of "lakhsix" starts the next piece.
    fitting = number_words.filter(piece => {
      rest.strip_prefix(piece) is some(after)
        and (after.is_empty() or starts_with_number_word(after))
    })

    piece = try fitting.max_by(each => each.size)
    rest = rest[piece.size..]
    pieces.push(piece)
  }

  if misspelt_small_words(word).is_empty() { pieces } else { none }
}

// Each word's position is its value.
const ordinals: List<Text> = [
  "zeroth", "first", "second", "third", "fourth", "fifth", "sixth", "seventh", "eighth", "ninth",
  "tenth", "eleventh", "twelfth", "thirteenth", "fourteenth", "fifteenth", "sixteenth",
  "seventeenth", "eighteenth", "nineteenth",
]

// Returns the single word for 1st to 20th, 30th, 40th and so on.
pub fn ordinal(n: Int) -> Text {
  require 0 < n < 100 and (n < 20 or n % 10 == 0)

  if n < 20 { ordinals[n] } else { tens[n / 10 - 2].trim_suffix("y") + "ieth" }
}

pub fn value_of_ordinal(word: Str) -> Int? {
  if word.strip_suffix("ieth") is some(stem) { return value_of("{stem}y") }
  ordinals.find_where(known => known == word)
}

// Returns "fifth" for "five", and "hundredth" for "hundred".
pub fn ordinal_of(word: Str) -> Text {
  if word.strip_suffix("y") is some(stem) { return "{stem}ieth" }
  if below_twenty.find_where(known => known == word) is some(n) { ordinals[n] } else { "{word}th" }
}

const cardinals: Map<Text, Text> = Map.of(
  values.keys() + Scale.all.map(scale => copy scale.name),
  word => (ordinal_of(word), copy word),
)

// Returns "five" for "fifth", and "hundred" for "hundredth".
pub fn cardinal_of(word: Str) -> Str? { try cardinals.get(word) }

const number_names: Set<Text> = build_number_names()

fn build_number_names() -> Set<Text> {
  var found = Set<Text>.of(["half", "halves", "quarter", "quarters", "dozen"])
  found.extend(values.keys() + scales.keys() + cardinals.keys())
  for word, _ in cardinals {
    if word is not "first" | "second" { found.add("{word}s") }
  }

  found
}

// Says whether a word is a number, a scale, an ordinal or a fraction.
pub fn names_number(word: Str) -> Bool { number_names.has(word) }

// Says whether one letter was added, dropped or changed, or two were swapped.
fn is_one_slip(word: Str, correct: Str) -> Bool {
  if (word.size - correct.size).abs() > 1 { return false }
  start = word.common_prefix(correct).size
  end = word[start..].common_suffix(correct[start..]).size
  (typed, meant) = (word.bytes[start..word.size - end], correct.bytes[start..correct.size - end])
  (typed.size <= 1 and meant.size <= 1) or (typed.size == 2 and typed.reversed() == meant)
}

pub fn looks_like_scale(word: Str) -> Bool {
  Scale.all.any(scale => not scale.is_indian and is_one_slip(word, scale.name))
}

// Returns the largest scale that the word is one slip from, unless it's a scale itself.
pub fn misspelt_scale(word: Str) -> Scale? {
  var found: Scale? = none
  for name, scale in scales {
    if is_one_slip(word, name) and scale.zeros > (found?.zeros else 0) { found = scale }
  }

  if scales.has(word) { none } else { found }
}

// Says whether a word that's one slip from a scale is as likely to be meant as it stands.
pub fn is_everyday_word(word: Str) -> Bool {
  // "Lac" is so short that "law", "labs" and many more are one slip from it.
  stem = word.trim_suffix("s")
  stem is "core" | "chore" | "crone" | "lake" | "lash" | "lath" | "bullion" | "mullion" | "pillion"
    or (misspelt_scale(word) == some(:lakh)
      and not is_one_slip(word, "lakh")
      and not is_one_slip(word, "lakhs"))
}

pub fn is_slip_in_scale(word: Str) -> Bool {
  misspelt_scale(word) is not none and not is_everyday_word(word)
}

// Words, names and abbreviations that are one slip from a small number word, in the order of those.
const everyday_near_small: Set<Text> = Set.of([
  "aero", "hero", "nero", "zeros",
  "bone", "cone", "done", "gone", "hone", "lone", "none", "ode", "on", "once", "ones", "ore", "owe",
  "tone", "zone",
  "to", "too", "tow", "twos",
  "there", "threes", "threw", "tree",
  "dour", "flour", "for", "foul", "fours", "fur", "hour", "our", "pour", "sour", "tour", "your",
  "dive", "fife", "file", "fine", "fire", "fiver", "fives", "give", "hive", "jive", "live",
  "fix", "mix", "nix", "sax", "sex", "sic", "sim", "sin", "sip", "sir", "sit",
  "even", "seen", "semen", "sevens", "sever", "steven",
  "eights", "fight", "height", "light", "might", "night", "right", "sight", "tight", "weight",
  "dine", "line", "mine", "nice", "nike", "nile", "nina", "nines", "pine", "sine", "tine", "vine",
  "wine",
  "ben", "den", "gen", "hen", "jen", "ken", "len", "men", "pen", "tan", "tea", "ted",
  "tee", "teen", "tel", "tend", "tens", "tent", "tern", "then", "tin", "tn", "ton", "yen", "zen",
  "elevens", "twelves", "shirty", "thirsty", "footy", "foray", "fort", "forte", "forth",
  "forts", "nifty", "silty", "mighty", "weighty", "nicety",
])

const small_words: List<Text> = below_twenty + tens

// Returns the words from "zero" to "ninety" that this one is a slip in, with the least first.
pub fn misspelt_small_words(word: Str) -> List<Text> {
  if values.has(word) { return [] }

  // This runs for every word, so it first checks the ends, of which a slip leaves at least one.
  (first, last) = (word[0], word[word.size - 1])
  near = small_words.filter(correct => {
    (first == correct[0] or last == correct[correct.size - 1]) and is_one_slip(word, correct)
  })

  is_meant = near.is_empty() or everyday_near_small.has(word) or value_of_ordinal(word) is not none
  if is_meant { [] } else { near }
}

// Returns "twelve" for a slip in "twelfth". "First" to "tenth" are too short for one to count.
pub fn misspelt_ordinal(word: Str) -> Str? {
  if is_number_word(word) or cardinals.has(word.trim_suffix("s")) { return none }
  for correct, cardinal in cardinals {
    if value_of(cardinal) is not some(0..=10) and is_one_slip(word, correct) { return cardinal }
  }

  none
}

pub fn looks_like_number(word: Str) -> Bool {
  values.any((known, _) => is_one_slip(word, known))
    or Scale.all.any(scale => is_one_slip(word, scale.name))
}
