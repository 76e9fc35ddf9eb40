// What the words beside an amount say about whether it's stated twice.
import ./amount { read_unit }
import ./tokens { Token }
import ./vocabulary {
  is_everyday_word, looks_like_scale, misspelt_scale, scale_of, value_of, value_of_ordinal,
}

// How many words may stand between two halves, as "of the purchase price" does.
pub const max_noun_words = 4

// Gives a noun, its plural and its abbreviation the same key.
fn noun_key(word: Str) -> Text {
  singular = word.trim_suffix("s").replace("metre", "meter").replace("litre", "liter")
  match singular {
    "yr" | "annum" | "pa" | "a" => "year"  // The "a" is the end of "p.a."
    "hr" => "hour"
    "min" => "minute"
    "km" => "kilometer"
    "m" => "meter"
    "cm" => "centimeter"
    "mm" => "millimeter"
    "kg" => "kilogram"
    "g" => "gram"
    "l" => "liter"
    "ft" | "feet" => "foot"
    else => singular
  }
}

pub fn is_same_noun(a: Str, b: Str) -> Bool { noun_key(a) == noun_key(b) }

pub fn is_time(word: Str) -> Bool {
  noun_key(word) is "minute" | "hour" | "day" | "week" | "month" | "year" and word != "a"
}

// Says whether a word shows that a sentence has moved on from what an amount counts.
pub fn is_function_word(word: Str) -> Bool {
  word is "a" | "an" | "the" | "and" | "or" | "but" | "of" | "to" | "in" | "on" | "at" | "by"
    | "for" | "from" | "with" | "under" | "as" | "than" | "is" | "are" | "was" | "were" | "see"
    | "per" | "times"
}

// Says whether the words could name what an amount counts, as "business days" does.
pub fn is_noun_phrase(words: [Token]) -> Bool {
  1 <= words.size <= 3
    and value_of_ordinal(words[0].key) is none
    and words.all(word => word.kind is :word and not is_function_word(word.key))
}

// Says whether the words after an amount have a piece of a number in them, as in "five thousnad" or
// "one million thousand". The amount that was read is then only a part of what was meant.
// `follows_rupees` says that they come directly after the number in "Rupees Two".
pub fn has_stray_number(words: [Token], follows_rupees: Bool = false) -> Bool {
  first = words.first() else return false
  is_rupees = follows_rupees or read_unit(words, 1) is some((:money(:rupee | :taka), _))
  looks_like_scale(first.key)
    or (misspelt_scale(first.key) is not none and (is_rupees or not is_everyday_word(first.key)))
    or words.any(
      word => scale_of(word.key) is not none
        or value_of(word.key) is not none
        or word.key == "dozen"
    )
}
