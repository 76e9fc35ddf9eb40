// What the words beside an amount say about whether it's stated twice.
import ./tokens { Token }
import ./vocabulary { looks_like_scale, scale_of, value_of, value_of_ordinal }

// Gives a noun, its plural and its abbreviation the same key.
fn noun_key(word: Str) -> Text {
  singular = word.trim_suffix("s").replace("metre", "meter").replace("litre", "liter")
  match singular {
    "yr" | "annum" | "pa" | "a" => "year"  // The "a" is the end of "p.a."
    "hr" => "hour"
    "min" => "minute"
    "km" => "kilometer"
    "m" => "meter"
    "cm" => "centimeter"
    "mm" => "millimeter"
    "kg" => "kilogram"
    "g" => "gram"
    "l" => "liter"
    "ft" | "feet" => "foot"
    else => singular
  }
}

pub fn is_same_noun(a: Str, b: Str) -> Bool { noun_key(a) == noun_key(b) }

pub fn is_time(word: Str) -> Bool {
  noun_key(word) is "minute" | "hour" | "day" | "week" | "month" | "year" and word != "a"
}

// Says whether a word shows that a sentence has moved on from what an amount counts.
pub fn is_function_word(word: Str) -> Bool {
  word is "a" | "an" | "the" | "and" | "or" | "but" | "of" | "to" | "in" | "on" | "at" | "by"
    | "for" | "from" | "with" | "under" | "as" | "than" | "is" | "are" | "was" | "were" | "see"
    | "per" | "times"
}

// Says whether the words could name what an amount counts, as "business days" does.
pub fn is_noun_phrase(words: [Token]) -> Bool {
  1 <= words.size <= 3
    and value_of_ordinal(words[0].key) is none
    and words.all(word => word.kind is :word and not is_function_word(word.key))
}

// Says whether the words after an amount have a piece of a number in them, as in "five thousnad" or
// "one million thousand". The amount that was read is then only a part of what was meant.
pub fn has_stray_number(words: [Token]) -> Bool {
  first = words.first() else return false
  looks_like_scale(first.key)
    or words.any(
      word => scale_of(word.key) is not none
        or value_of(word.key) is not none
        or word.key == "dozen"
    )
}
