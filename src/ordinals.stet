// Ordinals in words, such as "twenty-first".
import ./misspelt
import ./tokens { Token }
import ./vocabulary { cardinal_of }
import ./words { Words }

// Returns the last word of an ordinal as the plain number word that it's made from.
fn as_cardinal(token: Token) -> Token? { Token { ..token, key: try cardinal_of(token.key) } }

// Reads all of the tokens as one ordinal, whose last word has been through `as_cardinal`.
fn read_cardinal(tokens: [Token]) -> Words? {
  var found = try misspelt.read(tokens, 0)
  is_count = found.amount.number.is_whole() and not found.amount.number.is_negative()
  if found.end < tokens.size or found.amount.unit is not :plain or not is_count { return none }
  found.amount.unit = :ordinal
  found
}

// Reads all of the tokens as one ordinal.
pub fn read_all(tokens: [Token]) -> Words? {
  last = try as_cardinal(try tokens.last())
  read_cardinal(copy tokens[..tokens.size - 1] + [last])
}
