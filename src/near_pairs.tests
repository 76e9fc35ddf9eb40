import ./helpers { findings_in }

fn quotes_in(text: Str) -> List<Text> {
  findings_in(text).filter(finding => finding.kind is :near_pair).map(finding => copy finding.quote)
}

test "a near pair is quoted from its earliest word, or the start of that word's amount" {
  text = each(
    "two steps: (1)",
    "fifth(6)",
    "five a b c d e (f g 6)",
    "five ( f g 6 and (so) on)",
    "mid-twentieth century (1950)",
    "a third of them (40%)",
    "Rupees Five Hundred a b c d e (6 x)",
    "one hundred and fifth a b c d e (6)",
    "Rs. 12 500 a b c d e (in two parts)",
    "A4 (four copies)",
    "§5 (the second)",
  )

  for (before, after) in [("See ", "."), ("(**", "**)"), ("about \"", "\"")] {
    expect quotes_in("{before}{text}{after}") == [text]
  }
}

test "other brackets aren't near pairs" {
  text = each(
    "five a b c d e f (6)",
    "five (a b c 6)",
    "five (a \" c 6)",
    "5 (a b c six)",
    "5 (six a b 7)",
    "5 (6)",
    "five (six)",
    "five\n\n(6)",
    "fifth [6]",
    "fifth (6",
    "someone's tenant one2one seconds (6)",
    "thirty (30) days (Section 4)",
    "five thousnad (5,000) (Section 4)",
    "five dollars (in two parts) ($5)",
  )

  expect quotes_in(text) == []
}

expect quotes_in("two fees (5 for one part (6 copies))") == ["two fees (5 for one part (6 copies))"]

// None of these can be a half of a pair, or join its neighbor in an amount.
table Word | text: Str {
  prose    | "and/or"
  number   | "two-way,"
  digit    | "B2,"
}

type Words = List<Word> where it.size <= 7
type Piece = bracket(Words) | pair | unreadable_pair | blank_line

test "each bracket that fits README.md's description is a near pair, and no other is" (
  pieces: List<(Words, Piece)>,
) {
  var text = "", since_stop = List<(Word, Size)>(), expected = List<Text>()
  for (lead, piece) in pieces {
    for word in lead {
      since_stop.push((word, text.size))
      text.add("{word.text} ")
    }

    :bracket(inner) = piece else {
      text.add(match piece {
        :pair => "five (5) "
        :unreadable_pair => "five thousnad (5,000) "
        else => "\n\n"
      })

      since_stop.clear()
      continue
    }

    cause = since_stop.last_items(6)
      .first_where(((word, _)) => {
        (word is :number and inner.first_items(3).has(:digit))
          or (word is :digit and not inner.has(:digit) and inner.first_items(3).has(:number))
      })?.1

    if inner.is_empty() { since_stop.push((:prose, text.size)) }  // "()" is a word too.
    text.add("(")
    for at, word in inner {
      if at > 0 { text.add(" ") }
      since_stop.push((word, text.size))
      text.add(word.text)
    }

    text.add(")")
    if cause is some(start) {
      expected.push(text[start..])
      since_stop.clear()
    }

    text.add(" ")
  }

  expect quotes_in(text) == expected
}
