// Splits text into words, digits and punctuation, a paragraph at a time.
import unicode
import ./vocabulary { split_run_together }

pub type Kind = word | digits | mark

// What lies between a token and the one before it.
pub type Gap = touching | hyphen | space

// `key` is the token in lower case, with typographic variants made plain. A run of digits keeps its
// separators. `start` and `end` are byte offsets in the text.
pub data Token {
  kind: Kind,
  key: Text,
  gap: Gap,
  start: Size,
  end: Size,
  has_capital: Bool = false,  // it starts with one
  is_misspelt: Bool = false,  // `key` is the number word that was meant
  starts_sum: Bool = false,   // it's a currency that belongs to the number after it
}

// How Markdown may write a dollar sign. It makes one token, whose key is "$".
pub const escaped_dollar = `\$`

// Reads a mark that Markdown has escaped, and returns its key and its size.
fn read_escape(rest: Str) -> (Str, Size)? {
  if rest.starts_with("&amp;") { return ("&", 5) }
  if rest.bytes is ['\\', '$' | '&' | '%' | '(' | ')' | '[' | ']', ..] {
    (rest[1..2], 2)
  } else {
    none
  }
}

// Returns the size of any Markdown at the start of `rest` that only lays out the text: a space that
// mustn't break, the end of a line, or the mark of a quotation.
fn layout_size(rest: Str, starts_line: Bool) -> Size? {
  next = char_at(rest, 1)
  match rest[0] {
    '&' if rest.starts_with("&nbsp;") => 6
    '\\' if next is '\r' | '\n' => 1
    '>' if starts_line and (next.is_space() or next == '>' or unicode.is_letter(next)) => 1
    else => none
  }
}

// Quotes and Markdown's emphasis can stand anywhere in an amount, so they count as space.
fn is_blank(c: Char) -> Bool {
  c.is_space() or c is '*' | '_' | '`' | '"' | '\'' | '‘' | '’' | '“' | '”' or is_invisible(c)
}

fn is_invisible(c: Char) -> Bool { Int(c) > 127 and unicode.is_default_ignorable(c) }

fn is_hyphen(c: Char) -> Bool { c is '-' | '\u{2010}'..='\u{2013}' | '−' }

fn is_group_space(c: Char) -> Bool {
  c is ' ' | '_' | '\u{a0}' | '\u{2007}' | '\u{2009}' | '\u{202f}'
}

// Returns what stands in a key for a character between two digits, if it always joins them.
fn plain_separator(c: Char) -> u8? {
  match c {
    ',' | '，' | '\u{66c}' => ','
    '.' | '．' | '\u{66b}' | '·' => '.'
    '\'' | '’' => '\''
    else => none
  }
}

fn is_vulgar_fraction(c: Char) -> Bool { c is '¼'..='¾' | '⅐'..='⅞' }

// Returns a line break past the end of the text.
pub fn char_at(text: Str, at: Int) -> Char {
  (c, _) = text.bytes.decode_char(at) else return '\n'
  c
}

fn digits_end(text: Str, at: Size) -> Size {
  var end = at
  while char_at(text, end).is_digit() { end += 1 }
  end
}

fn invisible_end(text: Str, at: Size) -> Size {
  var end = at
  while is_invisible(char_at(text, end)) { end += char_at(text, end).utf8_size() }
  end
}

// Text that's copied from a PDF often has a ligature in "five" and "fifty".
fn folded(letters: Str) -> Text {
  if letters.is_ascii() { letters.lower_ascii() } else { unicode.lower(unicode.nfkc(letters)) }
}

fn read_word(text: Str, start: Size, gap: Gap) -> Token {
  var end = start, key = ""
  loop {
    c = char_at(text, end)
    next = end + c.utf8_size()
    if unicode.is_letter(c) {
      key.push_char(c)
    } else if c is '\'' | '’' and unicode.is_letter(char_at(text, next)) {
      key.push('\'')
    } else if not is_invisible(c) {
      break
    }

    end = next
  }

  has_capital = unicode.is_upper(char_at(text, start))
  Token { kind: :word, key: folded(key), gap, start, end, has_capital }
}

// Adds a word, or each of the number words that have run together in it.
fn push_word(edit tokens: List<Token>, text: Str, take word: Token) {
  pieces = split_run_together(word.key) else return tokens.push(word)
  var start = word.start, gap = word.gap
  for key in pieces {
    var end = start, size = 0
    while size < key.size and end < word.end {
      next = end + char_at(text, end).utf8_size()
      size += folded(text[end..next]).size
      end = invisible_end(text, next)
    }

    has_capital = unicode.is_upper(char_at(text, start))
    tokens.push(Token { kind: :word, key, gap, start, end, has_capital })
    start = end
    gap = :touching
  }
}

// The words that a day or a serial number follows.
const labels: Set<Text> = Set.of([
  "january", "february", "march", "april", "may", "june", "july", "august", "september", "october",
  "november", "december", "jan", "feb", "mar", "apr", "jun", "jul", "aug", "sep", "sept", "oct",
  "nov", "dec", "year", "quarter", "month", "week", "day", "section", "clause", "item", "phase",
])

// Says whether the digits from `at` are a group that a space joins to `key`, as in "12 500".
fn continues_after_space(key: Str, text: Str, at: Size, is_labeled: Bool) -> Bool {
  end = digits_end(text, at)
  first_group = key.cut(' ').0

  // In "May 5 100,000", "5 100,000.00" and "1 100/300", the space separates two numbers. But the
  // comma in "5 100,000" may be a decimal one.
  has_own_groups = char_at(text, end) == ','
    and digits_end(text, end + 1) == end + 4
    and (is_labeled or (char_at(text, end + 4) is ',' | '.' and char_at(text, end + 5).is_digit()))
  end == at + 3
    and not has_own_groups
    and char_at(text, end) != '/'
    and first_group.size <= 3
    and not first_group.starts_with("0")
    and first_group.bytes.all(b => b.is_digit())
    and key.last_bytes(3).bytes.all(b => b.is_digit())
}

fn read_digits(text: Str, start: Size, gap: Gap, is_labeled: Bool) -> Token {
  var end = digits_end(text, start)
  var key = copy text[start..end]
  loop {
    at = invisible_end(text, end)
    c = char_at(text, at)
    next = if c.is_digit() { at } else { invisible_end(text, at + c.utf8_size()) }
    if not char_at(text, next).is_digit() { break }
    if plain_separator(c) is some(separator) {
      key.push(separator)
    } else if is_group_space(c) and continues_after_space(key, text, next, is_labeled) {
      key.push(' ')
    } else if not c.is_digit() {
      break
    }

    end = digits_end(text, next)
    key.add(text[next..end])
  }

  Token { kind: :digits, key, gap, start, end }
}

// Adds the token at `start`. A fraction such as ½ makes three, as if it were "1/2".
fn push_next(edit tokens: List<Token>, text: Str, start: Size, gap: Gap) {
  c = char_at(text, start)
  end = start + c.utf8_size()

  // The point in "$.50" starts a number, but the ones in "Rs.50" and "...50" don't.
  follows_text = gap is :touching
    and tokens.last() is some(last)
    and (last.kind is not :mark or last.key is "." | ")")
  if c.is_digit() or (c == '.' and char_at(text, end).is_digit() and not follows_text) {
    tokens.push(read_digits(text, start, gap, labels.has(key_at(tokens, tokens.size - 1))))
  } else if unicode.is_letter(c) {
    push_word(edit tokens, text, read_word(text, start, gap))
  } else if is_vulgar_fraction(c) {
    plain = unicode.nfkc(text[start..end])
    (top, some(bottom)) = plain.cut_text("\u{2044}") else panic("a fraction has a slash")
    tokens.push(Token { kind: :digits, key: top, gap, start, end })
    tokens.push(Token { kind: :mark, key: "/", gap: :touching, start, end })
    tokens.push(Token { kind: :digits, key: bottom, gap: :touching, start, end })
  } else if read_escape(text[start..]) is some((key, size)) {
    tokens.push(Token { kind: :mark, key, gap, start, end: start + size })
  } else {
    key = if is_hyphen(c) { "-" } else if c == '\u{2044}' { "/" } else { text[start..end] }
    tokens.push(Token { kind: :mark, key, gap, start, end })
  }
}

// Says whether the hyphen that ends at `end` joins two tokens, even across a line break.
fn is_joining_hyphen(tokens: [Token], text: Str, end: Size) -> Bool {
  last = tokens.last() else return false
  next = char_at(text, end)

  // "Two-&-a-half"
  is_before_and = next == '&' or read_escape(text[end..]) is some(("&", _))
  if (last.kind is :word and is_before_and) or (last.key == "&" and last.gap is :hyphen) {
    return true
  }

  last.kind is not :mark
    and (next.is_digit() or unicode.is_letter(next) or (last.kind is :word and next is '\r' | '\n'))
}

// Yields the tokens of each paragraph. A blank line ends one.
pub type Paragraphs { text: Str, at: Size }

pub fn paragraphs(text: Str) -> Paragraphs { Paragraphs { text, at: 0 } }

pub Paragraphs is Iterator {
  fn next(edit self) -> List<Token>? {
    var tokens = List<Token>(), gap = Gap.space, line_breaks = 0
    while @at < @text.size and (line_breaks < 2 or tokens.is_empty()) {
      c = char_at(@text, @at)
      end = @at + c.utf8_size()
      blank_size: Size? = if is_blank(c) {
        c.utf8_size()
      } else {
        layout_size(@text[@at..], line_breaks > 0)
      }

      if blank_size is some(size) {
        if c == '\n' { line_breaks += 1 }
        if gap is :touching { gap = :space }
        @at += size
      } else if is_hyphen(c) and gap is :touching and is_joining_hyphen(tokens, @text, end) {
        gap = :hyphen
        @at = end
      } else {
        push_next(edit tokens, @text, @at, gap)
        @at = tokens[tokens.size - 1].end
        gap = :touching
        line_breaks = 0
      }
    }

    if tokens.is_empty() { none } else { tokens }
  }
}

// Returns the tokens of a short text, whatever its paragraphs.
pub fn tokenize(text: Str) -> List<Token> {
  var tokens = List<Token>()
  for paragraph in paragraphs(text) { tokens.extend(paragraph) }
  tokens
}

const quotation_marks = ascii_set(" \t>")

// Puts text on one line that reads the same, with no marks for a quotation or a line break, and
// with "twenty-" joined to the "five" on the next line.
pub fn unwrapped(text: Str) -> Text {
  var joined = ""
  for at, line in text.replace("\r\n", "\n").split('\n').list() {
    if at > 0 {
      if joined.ends_with(`\`) { _ = joined.pop() }
      if not ends_with_joining_hyphen(joined) { joined.push(' ') }
    }

    joined.add(if at == 0 { line } else { line.trim_start_chars(quotation_marks) })
  }

  joined
}

fn ends_with_joining_hyphen(line: Str) -> Bool {
  [.., last, hyphen] = line.last_bytes(8).char_list() else return false
  is_hyphen(hyphen) and (unicode.is_letter(last) or last is '&' | ';')
}

// Returns "" if there's no such token, so that a reader can look to either side freely.
pub fn key_at(tokens: [Token], at: Int) -> Str {
  if tokens.get(at) is some(token) { token.key } else { "" }
}

pub fn is_kind(tokens: [Token], at: Int, kind: Kind) -> Bool {
  tokens.get(at) is some(token) and token.kind == kind
}

pub fn has_gap(tokens: [Token], at: Int, gap: Gap) -> Bool {
  tokens.get(at) is some(token) and token.gap == gap
}

// Says whether the token at `at` has run on from the one before, as in "twentyfive".
pub fn is_inside_word(tokens: [Token], at: Int) -> Bool {
  has_gap(tokens, at, :touching) and is_kind(tokens, at, :word) and is_kind(tokens, at - 1, :word)
}

// Returns the position after `key` if it's at `at`, and otherwise `at`.
pub fn skip(tokens: [Token], at: Size, key: Str) -> Size {
  if key_at(tokens, at) == key { at + 1 } else { at }
}

pub fn is_opening(key: Str) -> Bool { key is "(" | "[" }

pub fn is_closing(key: Str) -> Bool { key is ")" | "]" }

pub fn is_and(key: Str) -> Bool { key is "and" | "&" }

pub fn skip_and(tokens: [Token], at: Size) -> Size {
  if is_and(key_at(tokens, at)) { at + 1 } else { at }
}

// Returns where the phrase ends, if it starts at `at`. A phrase is keys with a space between each.
pub fn phrase_end(tokens: [Token], at: Size, phrase: Str) -> Size? {
  claim if result is some(end) {
    end > at and every inside in at..end { phrase.parts(' ').has(key_at(tokens, inside)) }
  }

  if not phrase.starts_with(key_at(tokens, at)) { return none }
  var end = at
  for key in phrase.split(' ') {
    if key_at(tokens, end) != key { return none }
    end += 1
  }

  end
}

// Returns where the longest of the phrases that start at `at` ends.
pub fn longest_end(tokens: [Token], at: Size, phrases: [Text]) -> Size? {
  // This is tried at nearly every token, and the first letter rules out nearly every phrase.
  letter = try key_at(tokens, at).get(0)
  phrases
    .filter_map(phrase => if phrase[0] == letter { phrase_end(tokens, at, phrase) } else { none })
    .max()
}

// Returns the position after any run of the phrases that starts at `at`.
pub fn skip_all(tokens: [Token], at: Size, phrases: [Text]) -> Size {
  var end = at
  while longest_end(tokens, end, phrases) is some(next) { end = next }
  end
}
