// Decides which neighboring amounts are one amount that's stated twice.
import ./amount { Amount, Unit }
import ./asides { Aside }
import ./figures { Figure }
import ./limits
import ./links
import ./mentions { Mention, Place }
import ./pair_units
import ./tokens { Token, longest_end }
import ./unreadable
import ./words { Words }

// `shared_unit` is one that stands apart from a bare half, as in "five (5) percent".
pub data Pair {
  words: Words,
  words_place: Place,
  figure: Figure,
  figure_place: Place,
  shared_unit: Unit?,
  further: (Size, Size)?,  // the range of tokens of the "per month" in "($5 per month)"
  aside: Aside?,
  end: Size,
}

pub fn Pair.start(self) -> Size { min(@words_place.start, @figure_place.start) }

// The tokens that a pair takes up, readable or not, and the parts that every correction keeps.
pub data Frame { start: Size, end: Size, aside: Aside?, further: (Size, Size)? }

pub fn Pair.frame(self) -> Frame {
  Frame { start: @start(), end: @end, aside: @aside, further: @further }
}

pub fn Pair.has_words_first(self) -> Bool { @words_place.start < @figure_place.start }

pub fn Pair.first_place(self) -> Place {
  if @has_words_first() { @words_place } else { @figure_place }
}

pub spec fn Pair.is_true_to(self, tokens: [Token]) -> Bool {
  @words_place.is_true_to(tokens)
    and @figure_place.is_true_to(tokens)
    and @figure.is_true_to(tokens)
    and (@words.amount.unit is :ordinal) == (@figure.unit is :ordinal)
}

fn pair_of(tokens: [Token], first: Mention, second: Mention, aside: Aside? = none) -> Pair? {
  claim if first.is_true_to(tokens) and second.is_true_to(tokens) and result is some(made) {
    made.is_true_to(tokens)
  }

  (said, shown) = if first.form is :words(_) { (first, second) } else { (second, first) }
  (:words(words), :figures(figure)) = (said.form, shown.form) else return none
  if (words.amount.unit is :ordinal) != (figure.unit is :ordinal) { return none }
  link = try links.find(tokens, first, second, aside)
  is_exact = limits.in_front(first.place).rounding is none and second.place.rounding is none
  if link.shared_unit is none and not pair_units.are_comparable(said, shown, is_exact) {
    return none
  }

  if pair_units.drops_letter(tokens, words, figure, link) { return none }

  Pair {
    words: pair_units.words_beside(tokens, said.place.amount_at, words, figure.unit, link),
    words_place: said.place,
    figure,
    figure_place: shown.place,
    shared_unit: pair_units.find_shared(tokens, figure.unit, link),
    further: link.further,
    aside,
    end: link.end,
  }
}

const share_links: List<Text> = ["in", "out of", "in every", "out of every"]

// Joins the two numbers of "one in five" or "nine out of ten" into one fraction.
fn join_share(tokens: [Token], first: Mention, second: Mention) -> Mention? {
  (:words(part), :words(whole)) = (first.form, second.form) else return none
  if try longest_end(tokens, part.end, share_links) != second.place.amount_at { return none }
  are_counts = [part, whole].all(n => n.amount.unit is :plain and n.amount.number.is_whole())
  is_unreadable = part.is_unreadable or whole.is_unreadable
  is_too_many = not is_unreadable and whole.amount.number.is_below(part.amount.number.abs())
  if not are_counts or is_too_many { return none }

  amount = Amount { number: try part.amount.number.divided_by(whole.amount.number), unit: :plain }
  Mention {
    place: Place { ..first.place, end: whole.end },
    form: :words(Words { amount, name: none, end: whole.end, is_unreadable }),
  }
}

// Pairs the first three mentions, if they're "one in five" and a percentage, in either order.
fn pair_of_share(tokens: [Token], found: [Mention]) -> Pair? {
  claim if (every mention in found { mention.is_true_to(tokens) }) and result is some(made) {
    made.is_true_to(tokens)
  }

  [first, second, third, ..] = found else return none
  var pair = if first.form is :words(_) {
    try pair_of(tokens, try join_share(tokens, first, second), third)
  } else {
    try pair_of(tokens, first, try join_share(tokens, second, third))
  }

  if not (pair.shared_unit else pair.figure.unit).is_percentage() { return none }
  pair.words.amount =
    pair_units.as_percentage(pair.words.amount, pair.figure.unit, pair.shared_unit)
  pair
}

// Pairs the first mention with the one after its aside, and counts the mentions that this covers.
fn pair_across_aside(tokens: [Token], found: [Mention]) -> (Pair, Size)? {
  claim if (every mention in found { mention.is_true_to(tokens) }) and result is some((pair, _)) {
    pair.is_true_to(tokens)
  }

  (aside, index) = try asides.find_between(tokens, found)
  if unreadable.is_before_garbled_half(tokens, found[0]) { return none }
  (try pair_of(tokens, found[0], found[index], aside), index + 1)
}

// No mention is in more than one pair.
pub fn find(tokens: [Token], found: [Mention]) -> List<Pair> {
  claim if every mention in found { mention.is_true_to(tokens) } {
    every pair in result { pair.is_true_to(tokens) }
  }

  claim every pair in result { limits.is_applied_to(pair) }

  var pairs = List<Pair>(), at = 0
  while at + 1 < found.size {
    if pair_of_share(tokens, found[at..]) is some(pair) {
      pairs.push(pair)
      at += 3
    } else if pair_of(tokens, found[at], found[at + 1]) is some(pair) {
      pairs.push(pair)
      at += 2
    } else if pair_across_aside(tokens, found[at..]) is some((pair, count)) {
      pairs.push(pair)
      at += count
    } else {
      at += 1
    }
  }

  pairs.map(pair => limits.apply(pair))
}
