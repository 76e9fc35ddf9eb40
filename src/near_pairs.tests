import server/scenarios { CommandResult, run_command, write_file }
import ./command { with_tool }
import ./helpers { findings_in }

fn quotes_in(text: Str) -> List<Text> {
  findings_in(text).filter(finding => finding.kind is :near_pair).map(finding => copy finding.quote)
}

test "a near pair is quoted from its earliest word, or the start of that word's amount" {
  text = each(
    "two steps: (1)",
    "fifth(6)",
    "five a b c d e (f g 6)",
    "five ( f g 6 and (so) on)",
    "mid-twentieth century (1950)",
    "a third of them (40%)",
    "Rupees Five Hundred a b c d e (6 x)",
    "one hundred and fifth a b c d e (6)",
    "Rs. 12 500 a b c d e (in two parts)",
    "A4 (four copies)",
    "§5 (the second)",
  )

  for (before, after) in [("See ", "."), ("(**", "**)"), ("about \"", "\"")] {
    expect quotes_in("{before}{text}{after}") == [text]
  }
}

test "other brackets aren't near pairs" {
  text = each(
    "five a b c d e f (6)",
    "five (a b c 6)",
    "five (a \" c 6)",
    "5 (a b c six)",
    "5 (six a b 7)",
    "5 (6)",
    "five (six)",
    "five\n\n(6)",
    "fifth [6]",
    "fifth (6",
    "someone's tenant one2one seconds (6)",
    "thirty (30) days (Section 4)",
    "five thousnad (5,000) (Section 4)",
    "five dollars (in two parts) ($5)",
  )

  expect quotes_in(text) == []
}

expect quotes_in("two fees (5 for one part (6 copies))") == ["two fees (5 for one part (6 copies))"]

// None of these can be a half of a pair, or join its neighbor in an amount.
table Word | text: Str {
  prose    | "and/or"
  number   | "two-way,"
  digit    | "B2,"
}

type Words = List<Word> where it.size <= 7
type Piece = bracket(Words) | pair | unreadable_pair | blank_line

test "each bracket that fits README.md's description is a near pair, and no other is" (
  pieces: List<(Words, Piece)>,
) {
  var text = "", since_stop = List<(Word, Size)>(), expected = List<Text>()
  for (lead, piece) in pieces {
    for word in lead {
      since_stop.push((word, text.size))
      text.add("{word.text} ")
    }

    :bracket(inner) = piece else {
      text.add(match piece {
        :pair => "five (5) "
        :unreadable_pair => "five thousnad (5,000) "
        else => "\n\n"
      })

      since_stop.clear()
      continue
    }

    cause = since_stop.last_items(6)
      .first_where(((word, _)) => {
        (word is :number and inner.first_items(3).has(:digit))
          or (word is :digit and not inner.has(:digit) and inner.first_items(3).has(:number))
      })?.1

    if inner.is_empty() { since_stop.push((:prose, text.size)) }  // "()" is a word too.
    text.add("(")
    for at, word in inner {
      if at > 0 { text.add(" ") }
      since_stop.push((word, text.size))
      text.add(word.text)
    }

    text.add(")")
    if cause is some(start) {
      expected.push(text[start..])
      since_stop.clear()
    }

    text.add(" ")
  }

  expect quotes_in(text) == expected
}

const loose_ends = """
  Pay one thousand dirhams (AED 6,000) on the fifth (6) day.

  Two thirds of respondents (74%) agreed.

  She left $5,000 (five thousand dollars in cash).

  Give thirty (30) days' notice (Section 4).

  One of the parties must sign and date each page (4 copies).

  """

test "near pairs are counted, but aren't problems, and --all doesn't list them" with scenarios {
  with_tool(() => {
    write_file("lease.md", loose_ends)
    expect run_command("--all lease.md") == CommandResult {
      stdout: "lease.md:7:6: the words and the figures agree\n  found: thirty (30)\n",
      stderr: "figures: 0 problems, 1 pair agrees, 4 near pairs not compared\n",
    }

    write_file("short", "fifth (6)")
    expect run_command("short x").stderr
      .ends_with("0 pairs agree, 1 near pair not compared, 1 file not checked\n")
  })
}

test "--unchecked lists the near pairs" with scenarios {
  with_tool(() => {
    write_file("lease.md", loose_ends)
    expected = """
      lease.md:1:5: the words and the figures weren't compared
        found: one thousand dirhams (AED 6,000)
      lease.md:1:45: the words and the figures weren't compared
        found: fifth (6)
      lease.md:3:1: the words and the figures weren't compared
        found: Two thirds of respondents (74%)
      lease.md:5:10: the words and the figures weren't compared
        found: $5,000 (five thousand dollars in cash)

      """
    expect run_command("--unchecked lease.md") == CommandResult {
      stdout: expected,
      stderr: "figures: 0 problems, 1 pair agrees, 4 near pairs not compared\n",
    }
  })
}

test "a near pair is listed in its place, and its ambiguous digits are still flagged"
    with scenarios {
  with_tool(() => {
    input = "Pay one thousand dirhams (AED 6.000) by the twnety-fifth (5th) day.\n"
    expected = """
      <stdin>:1:5: the words and the figures weren't compared
        found: one thousand dirhams (AED 6.000)
      <stdin>:1:31: ambiguous digit separators in 6.000
        found:                    6.000
        if it means six thousand: 6,000
        if it means six:          6
      <stdin>:1:45: the words can't be read as one amount
        found:                    twnety-fifth (5th)
        if the figures are right: fifth (5th)

      """
    expect run_command("-u", input: input) == CommandResult {
      exit_code: 1,
      stdout: expected,
      stderr: "figures: 2 problems, 0 pairs agree, 1 near pair not compared\n",
    }
  })
}
