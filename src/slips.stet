// Finds a slip in a small number word, as in "one hundred fiften", and the word that was meant.
import ./amount { read_unit, read_unit_after }
import ./figures
import ./tokens { Token, key_at }
import ./vocabulary { cardinal_of, is_slip_in_scale, misspelt_small_words, scale_of, value_of }

fn is_before_scale_or_unit(tokens: [Token], at: Size) -> Bool {
  next = key_at(tokens, at + 1)
  if scale_of(cardinal_of(next) else next) is not none or is_slip_in_scale(next) { return true }

  // The currency belongs to the digits in "Wen USD 500", but not in "fvie dollars 50 cents".
  if figures.read(tokens, at + 1) is some(figure) {
    return figure.unit is :money(_)
      and read_unit(tokens, figure.end) is some((unit, _))
      and unit.is_coin()
  }

  read_unit_after(tokens, at + 1) is not none
}

// "One" to "ten" are so short that a word near one of them is a slip only where a number has to be.
pub fn is_slip(tokens: [Token], at: Size) -> Bool {
  tokens[at].kind is :word
    and misspelt_small_words(tokens[at].key)
      .any(word => value_of(word) is not some(1..=10) or is_before_scale_or_unit(tokens, at))
}

pub fn has_slip(tokens: [Token], start: Size, end: Size) -> Bool {
  for at in start..end {
    if is_slip(tokens, at) { return true }
  }

  false
}

// Returns the tokens with each word that's near a small number word replaced by it.
pub fn as_meant(take tokens: List<Token>) -> List<Token> {
  for at in 0..tokens.size {
    words = misspelt_small_words(tokens[at].key)

    // "Sixy" is "six" in "twenty sixy" and "sixy hundred", and "sixty" in "sixy five".
    is_last_digit =
      value_of(key_at(tokens, at - 1)) is some(20..=90) or is_before_scale_or_unit(tokens, at)
    meant = (if is_last_digit { words.first() } else { words.last() }) else continue
    tokens[at] = Token { ..tokens[at], key: meant, is_misspelt: true }
  }

  tokens
}
