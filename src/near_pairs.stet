// Finds the round brackets that look like the second half of a pair, and weren't compared.
import ./mentions { Mention }
import ./ordinals
import ./tokens { Token, char_at, has_gap, is_kind, is_opening }
import ./vocabulary { names_number }

// The positions of a round bracket's two tokens.
data Bracket { open: Size, close: Size }

// Its quote runs from token `start` up to token `end`, and its bracket opens at `open`.
pub data NearPair { start: Size, open: Size, end: Size }

// Returns the brackets that are closed, in the order in which they open.
fn find_brackets(tokens: [Token]) -> List<Bracket> {
  var brackets = List<Bracket>(), unclosed = List<Size>()
  for at, token in tokens {
    if token.key == "(" {
      unclosed.push(at)
    } else if token.key == ")" and unclosed.pop() is some(open) {
      brackets.push(Bracket { open, close: at })
    }
  }

  brackets.sort_by_int(bracket => bracket.open)
  brackets
}

// Lists where things are in a paragraph, so that no long word or bracket is searched many times.
// `word_starts` has the byte offset of each word, as white space splits them. The others have the
// positions of tokens.
type Index {
  text: Str,
  tokens: [Token],
  word_starts: List<Size>,
  digits: List<Size> = [],
  number_words: List<Size> = [],
}

fn find_word_starts(text: Str, start: Size, end: Size) -> List<Size> {
  var starts = List<Size>(), offset = start, follows_space = true
  for c in text[start..end].chars {
    if follows_space and not c.is_space() { starts.push(offset) }
    follows_space = c.is_space()
    offset += c.utf8_size()
  }

  starts
}

// The "one" of "one2one" isn't a whole word.
fn touches_digits(tokens: [Token], at: Size) -> Bool {
  (is_kind(tokens, at - 1, :digits) and has_gap(tokens, at, :touching))
    or (is_kind(tokens, at + 1, :digits) and has_gap(tokens, at + 1, :touching))
}

fn Index.new(text: Str, tokens: [Token]) -> Index {
  word_starts = find_word_starts(text, tokens[0].start, tokens[tokens.size - 1].end)
  var index = Index { text, tokens, word_starts }
  for at, token in tokens {
    if token.kind is :digits {
      index.digits.push(at)
    } else if names_number(token.key) and not touches_digits(tokens, at) {
      index.number_words.push(at)
    }
  }

  index
}

// Returns the first of the sorted positions that's from `start` up to `end`.
fn first_in(positions: [Size], start: Size, end: Size) -> Size? {
  at = try positions.get(positions.partition_point(earlier => earlier < start))
  if at < end { at } else { none }
}

fn Index.count_words_before(self, offset: Size) -> Size {
  @word_starts.partition_point(start => start < offset)
}

// Returns the first token that's at least partly in this word or a later one.
fn Index.first_token_of(self, word: Size) -> Size {
  @tokens.partition_point(token => token.end <= @word_starts[word])
}

const words_before = 6
const words_inside = 3

// Returns the position after the last token of the bracket's first three words.
fn Index.first_words_end(self, bracket: Bracket) -> Size {
  // Unless white space follows the bracket, its first word is the rest of one that's been counted.
  offset = @tokens[bracket.open].end
  is_apart = char_at(@text, offset).is_space()
  next_word = @count_words_before(offset) + if is_apart { words_inside } else { words_inside - 1 }
  limit = @word_starts.get(next_word) else return bracket.close
  min(@tokens.partition_point(token => token.start < limit), bracket.close)
}

// Finds the earliest token, from `floor` on, that makes the bracket a near pair.
fn Index.find_cause(self, bracket: Bracket, floor: Size) -> Size? {
  Bracket { open, close } = bracket
  has_digit = first_in(@digits, open, close) is not none
  _ = try first_in(if has_digit { @digits } else { @number_words }, open, @first_words_end(bracket))
  start = @first_token_of(max(@count_words_before(@tokens[open].start) - words_before, 0))
  first_in(if has_digit { @number_words } else { @digits }, max(start, floor), open)
}

// Returns where the amount that has this token starts, if it's in one.
fn amount_start(tokens: [Token], found: [Mention], at: Size, floor: Size) -> Size? {
  place = (try found.get(found.partition_point(mention => mention.place.amount_at <= at) - 1)).place
  start = max(place.amount_at, floor)

  // "One hundred and fifth" was only read as far as "hundred".
  if at < place.end or ordinals.read_all(tokens[start..at + 1]) is not none { start } else { none }
}

// Returns the start of the token's word or its amount, past any bracket that opens before them.
fn Index.quote_start(self, found: [Mention], cause: Size, floor: Size) -> Size {
  var start = max(@first_token_of(@count_words_before(@tokens[cause].start + 1) - 1), floor)
  while is_opening(@tokens[start].key) { start += 1 }
  min(start, amount_start(@tokens, found, cause, floor) else cause)
}

// Returns, for each token, where the pairs that start at it or before it have all ended.
fn find_floors(count: Size, paired: [(Size, Size)]) -> List<Size> {
  claim result.size == count
  claim every range in paired {
    every at in range.0..count { result[at] >= range.1 }
  }

  var floors = List<Size>.filled(count, 0)
  for done, (start, end) in paired {
    invariant every range in paired[..done] { range.0 < count and floors[range.0] >= range.1 }

    floors[start] = max(floors[start], end)
  }

  for at in 1..count { floors[at] = max(floors[at], floors[at - 1]) }

  floors
}

// `paired` has the range of tokens of each pair in the paragraph, readable or not.
pub fn find(
  text: Str,
  tokens: [Token],
  found: [Mention],
  paired: [(Size, Size)],
) -> List<NearPair> {
  // No bracket is both a part of a pair and a near pair.
  claim every each in result {
    every range in paired { not (range.0 <= each.open < range.1) }
  }

  brackets = find_brackets(tokens)
  if brackets.is_empty() { return [] }
  floors = find_floors(tokens.size, paired)
  free = brackets.filter(bracket => floors[bracket.open] <= bracket.open)
  if free.is_empty() { return [] }

  index = Index(text, tokens)
  var near = List<NearPair>()
  for bracket in free {
    floor = max(floors[bracket.open], near.last()?.end else 0)
    cause = index.find_cause(bracket, floor) else continue
    start = index.quote_start(found, cause, floor)
    near.push(NearPair { start, open: bracket.open, end: bracket.close + 1 })
  }

  near
}
