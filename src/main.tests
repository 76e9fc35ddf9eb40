// These tests run the real main on a simulated machine.
import server/scenarios { CommandResult, run_command, start_command, write_file }
import ./command { report_on, with_tool }

const lease = "\u{feff}Rent: five (5) payments.\r\nCafé: five thousand\r\n  dollars ($5,500).\r\n"

fn with_samples(scene: fn()) {
  scenarios.run(
    main,
    autostart: false,
    files: [
      ("lease", lease),
      ("news", "Nearly three million (2,950,000) came."),
      ("strict", "nearly = 1%\n"),
      ("backward", "\nover = about 5%\n"),
    ],
    scene,
  )
}

const lease_report = """
  lease:2:7: the words say $5,000, but the figures say $5,500
    found:                    five thousand dollars ($5,500)
    if the words are right:   five thousand dollars ($5,000)
    if the figures are right: five thousand five hundred dollars ($5,500)

  """

test "a disagreement has its position and both wordings" with scenarios {
  with_samples(() => {
    expect run_command("news lease") == CommandResult {
      exit_code: 1,
      stdout: lease_report,
      stderr: "figures: 1 problem, 2 pairs agree\n",
    }
  })
}

test "the style sheet decides what's near enough" with scenarios {
  with_samples(() => {
    expect run_command("news") == CommandResult { stderr: "figures: 0 problems, 1 pair agrees\n" }
    strict = run_command("--style strict news")
    expect strict.exit_code == 1
    expect strict.stdout.starts_with("news:1:1: the words say nearly 3,000,000 (up to 1% less),")
  })
}

test "--all lists the pairs that agree" with scenarios {
  with_samples(() => {
    expect run_command("--all", input: "\u{feff}In 2 (two) days") == CommandResult {
      stdout: "<stdin>:1:4: the words and the figures agree\n  found: 2 (two)\n",
      stderr: "figures: 0 problems, 1 pair agrees\n",
    }
  })
}

test "a bad style sheet stops the run" with scenarios {
  with_samples(() => {
    expect run_command("-s backward news") == CommandResult {
      exit_code: 2,
      stderr: "figures: backward:2: this phrase can't change its direction\n",
    }

    expect run_command("-s x news")
      == CommandResult { exit_code: 2, stderr: "figures: x: no such file or folder\n" }
  })
}

test "a file that can't be read doesn't stop the others" with scenarios {
  with_samples(() => {
    expect run_command("x lease") == CommandResult {
      exit_code: 2,
      stdout: lease_report,
      stderr: "figures: x: no such file or folder\n"
        + "figures: 1 problem, 1 pair agrees, 1 file not checked\n",
    }
  })
}

test "other encodings are refused, and not passed" with scenarios {
  input: [u8; 2] = each([0xa3, '5'], ['5', 0])
  with_samples(() => {
    result = run_command("", input: input)
    expect result.exit_code == 2
    expect result.stderr.starts_with("figures: <stdin>: not plain text in UTF-8\n")
  })
}

test "a document can't send escapes to the terminal" with scenarios {
  with_samples(() => {
    result = run_command("", input: "five (6 \u{1b})")
    expect result.exit_code == 1 and not result.stdout.has(0x1b)
  })
}

test "a reader that goes away ends the tool with 141" with scenarios {
  with_samples(() => {
    process = start_command("lease")
    process.close_output()
    expect process.wait_for_exit(1m) == 141
  })
}

// `column` is that of the finding, or 0 if there's none.
table Line   | text: Str                    | column: Int {
  blank      | ""                           | 0
  prose      | "Nothing to see."            | 0
  agrees     | "né five (5)."               | 4
  disagrees  | "日本: five (6)."            | 5
  ambiguous  | "😀 1.500."                  | 3
  unreadable | "Pay five thousnad (5,000)." | 5
  near       | "é fifth (6)."               | 3
}

type Lines = List<Line> where it.size <= 8

test "any documents get their positions, their summary and their exit code" (
  first: Lines,
  second: Lines,
  lists_all: Bool,
  lists_unchecked: Bool,
) with scenarios {
  with_tool(() => {
    var places = List<Text>(), problems = 0, agreements = 0, near_pairs = 0
    for (name, lines) in [("a", first), ("b", second)] {
      write_file(name, lines.map(line => "{line.text}\r\n").join(""))
      for at, line in lines {
        if line.column == 0 { continue }
        if line is :agrees {
          agreements += 1
        } else if line is :near {
          near_pairs += 1
        } else {
          problems += 1
        }

        is_listed = if line is :near { lists_unchecked } else { lists_all or line is not :agrees }
        if is_listed { places.push("{name}:{at + 1}:{line.column}:") }
      }
    }

    rest = if lists_unchecked { "-u a b" } else { "a b" }
    result = run_command(if lists_all { "--all {rest}" } else { rest })
    headings = result.stdout.lines().filter(line => not line.starts_with(" "))
    expect headings.map(heading => copy heading.cut(' ').0) == places
    expect result.exit_code == if problems > 0 { 1 } else { 0 }
    var counts: List<Int> = [problems, agreements]
    if near_pairs > 0 { counts.push(near_pairs) }
    expect result.stderr.words().filter_map(word => word.to_int()) == counts
  })
}

test "a cap is exact to the end of its sentence" with scenarios {
  with_tool(() => {
    input = """
      In no event shall the fee under Section 4.2, with tax, be more than five hundred dollars ($550). Sales were over three million (3,100,000).
      The term SHALL NOT, unless both sides agree,
      run for over thirty (31) days.
      The fund did not meet its goal, but raised over two million (2,100,000).

      """
    expected = """
      <stdin>:1:69: the words say $500, but the figures say $550
        found:                    five hundred dollars ($550)
        if the words are right:   five hundred dollars ($500)
        if the figures are right: five hundred fifty dollars ($550)
      <stdin>:1:109: the words and the figures agree
        found: over three million (3,100,000)
      <stdin>:3:14: the words say 30, but the figures say 31
        found:                    thirty (31)
        if the words are right:   thirty (30)
        if the figures are right: thirty-one (31)
      <stdin>:4:44: the words and the figures agree
        found: over two million (2,100,000)

      """
    expect report_on("--all", input) == (1, expected)
  })
}

test "a rule for approx. covers approx" with scenarios {
  with_tool(() => {
    write_file("sheet.txt", "approx. = 0%\n")
    input = """
      It is approx five hundred (510).
      It is about six hundred (610).

      """
    expected = """
      <stdin>:1:7: the words say approx 500 (up to 0% either way), but the figures say 510
        found:                                       approx five hundred (510)
        if the words are right:                      approx five hundred (approx 500)
        if the figures are right:                    five hundred ten (510)
        if the figures are right and "approx" stays: approx five hundred ten (510)

      """
    expect report_on("--style sheet.txt", input) == (1, expected)
  })
}

test "a rounded percentage passes if a value that it stands for would" with scenarios {
  with_tool(() => {
    write_file("sheet", "percentages = rounded\n")
    input = """
      Nearly two-thirds (67%) agreed.
      Of the rest, nearly half (47%) left.
      About one in ten (11%) rent.
      The share is 9% (about one in ten).
      Over a third (37%) own a car.

      """
    expected = """
      <stdin>:1:1: the words and the figures agree
        found: Nearly two-thirds (67%)
      <stdin>:2:14: the words and the figures agree
        found: nearly half (47%)
      <stdin>:3:1: the words and the figures agree
        found: About one in ten (11%)
      <stdin>:4:14: the words and the figures agree
        found: 9% (about one in ten)
      <stdin>:5:1: the words and the figures agree
        found: Over a third (37%)

      """
    expect report_on("--style sheet --all", input) == (0, expected)
  })
}

test "a rounded percentage that still disagrees is reported as before" with scenarios {
  with_tool(() => {
    write_file("sheet", "percentages = rounded\n")
    input = """
      Nearly half (46%) left.
      Nearly half (51%) stayed.
      About one in ten (12%) rent.
      Over a third (38%) own a car.

      """
    expected = """
      <stdin>:1:1: the words say nearly 50% (up to 5% less), but the figures say 46%
        found:                                       Nearly half (46%)
        if the words are right:                      Nearly half (nearly 50%)
        if the figures are right:                    Forty-six percent (46%)
        if the figures are right and "Nearly" stays: Nearly forty-six percent (46%)
      <stdin>:2:1: the words say nearly 50% (up to 5% less), but the figures say 51%
        found:                                       Nearly half (51%)
        if the words are right:                      Nearly half (nearly 50%)
        if the figures are right:                    Fifty-one percent (51%)
        if the figures are right and "Nearly" stays: Nearly fifty-one percent (51%)
      <stdin>:3:1: the words say about 10% (up to 5% either way), but the figures say 12%
        found:                                      About one in ten (12%)
        if the words are right:                     About one in ten (about 10%)
        if the figures are right:                   Twelve percent (12%)
        if the figures are right and "About" stays: About twelve percent (12%)
      <stdin>:4:1: the words say over 33 1/3% (up to 10% more), but the figures say 38%
        found:                                     Over a third (38%)
        if the words are right:                    Over a third (over 33 1/3%)
        if the figures are right:                  Thirty-eight percent (38%)
        if the figures are right and "Over" stays: Over thirty-eight percent (38%)

      """
    expect report_on("--style sheet", input) == (1, expected)
  })
}

test "the last digit says how far a percentage was rounded, and a fraction wasn't" with scenarios {
  with_tool(() => {
    write_file("sheet", "percentages = rounded\n")
    input = """
      It was nearly two-thirds (66.7%).
      It was nearly half (47.0%).
      It was nearly half (47 1/4%).
      Yields rose about fifty basis points (53 bps).

      """
    expected = """
      <stdin>:1:8: the words and the figures agree
        found: nearly two-thirds (66.7%)
      <stdin>:2:8: the words say nearly 50% (up to 5% less), but the figures say 47%
        found:                                       nearly half (47.0%)
        if the words are right:                      nearly half (nearly 50.0%)
        if the figures are right:                    forty-seven percent (47.0%)
        if the figures are right and "nearly" stays: nearly forty-seven percent (47.0%)
      <stdin>:3:8: the words say nearly 50% (up to 5% less), but the figures say 47.25%
        found:                                       nearly half (47 1/4%)
        if the words are right:                      nearly half (nearly 50%)
        if the figures are right:                    forty-seven and one quarter percent (47 1/4%)
        if the figures are right and "nearly" stays: nearly forty-seven and one quarter percent (47 1/4%)
      <stdin>:4:13: the words and the figures agree
        found: about fifty basis points (53 bps)

      """
    expect report_on("--style sheet --all", input) == (1, expected)
  })
}

test "only a percentage beside qualified words is taken to be rounded" with scenarios {
  with_tool(() => {
    write_file("sheet", "percentages = rounded\n")
    input = """
      Only a third (33%) replied.
      The cap is not more than two-thirds (67%).
      Only a third (nearly 33%) voted.
      It costs about ten dollars ($11).

      """
    expected = """
      <stdin>:1:6: the words say 33 1/3%, but the figures say 33%
        found:                    a third (33%)
        if the words are right:   a third (33 1/3%)
        if the figures are right: thirty-three percent (33%)
      <stdin>:2:26: the words say 66 2/3%, but the figures say 67%
        found:                    two-thirds (67%)
        if the words are right:   two-thirds (66 2/3%)
        if the figures are right: sixty-seven percent (67%)
      <stdin>:3:6: the words say 33 1/3%, but the figures say nearly 33% (up to 5% less)
        found:                    a third (nearly 33%)
        if the words are right:   a third (33 1/3%)
        if the figures are right: nearly thirty-three percent (nearly 33%)
      <stdin>:4:10: the words say about $10 (up to 5% either way), but the figures say $11
        found:                                      about ten dollars ($11)
        if the words are right:                     about ten dollars (about $10)
        if the figures are right:                   eleven dollars ($11)
        if the figures are right and "about" stays: about eleven dollars ($11)

      """
    expect report_on("--style sheet", input) == (1, expected)
  })
}

test "rounded percentages go with a sheet's own phrases and margins" with scenarios {
  with_tool(() => {
    write_file("sheet", "about = 0%\nsome = about\nPercentages = Rounded   # survey results\n")
    input = """
      In all, some two-thirds (67%) agreed.
      In all, about a third (33%) refused.
      In all, about a third (34%) left.

      """
    expected = """
      <stdin>:1:9: the words and the figures agree
        found: some two-thirds (67%)
      <stdin>:2:9: the words and the figures agree
        found: about a third (33%)
      <stdin>:3:9: the words say about 33 1/3% (up to 0% either way), but the figures say 34%
        found:                                      about a third (34%)
        if the words are right:                     about a third (about 33 1/3%)
        if the figures are right:                   thirty-four percent (34%)
        if the figures are right and "about" stays: about thirty-four percent (34%)

      """
    expect report_on("--style sheet --all", input) == (1, expected)
  })
}

test "percentages can be said to be exact" with scenarios {
  with_tool(() => {
    write_file("sheet", "percentages = exact\n")
    input = "Nearly two-thirds (67%) agreed.\n"
    expected = """
      <stdin>:1:1: the words say nearly 66 2/3% (up to 5% less), but the figures say 67%
        found:                                       Nearly two-thirds (67%)
        if the words are right:                      Nearly two-thirds (nearly 66 2/3%)
        if the figures are right:                    Sixty-seven percent (67%)
        if the figures are right and "Nearly" stays: Nearly sixty-seven percent (67%)

      """
    expect report_on("--style sheet", input) == (1, expected)
  })
}

test "a bad line for percentages stops the run" with scenarios {
  with_tool(() => {
    for (sheet, message) in [
      (
        "about = 3%\npercentages = whole\n",
        "expected percentages = exact, or: percentages = rounded",
      ),
      ("percentages = rounded\npercentages = exact\n", "this phrase already has a rule"),
    ] {
      write_file("sheet", sheet)
      expect run_command("--style sheet", input: "Nearly two-thirds (67%) agreed.\n")
        == CommandResult { exit_code: 2, stderr: "figures: sheet:2: {message}\n" }
    }
  })
}

test "over keeps its side with two words before its amount" with scenarios {
  with_tool(() => {
    input = """
      We saw over an estimated five hundred (about 490).

      We saw more than some five hundred (about 490).

      We saw over an estimated five hundred (about 510).

      Over the year nearly half (48%) left.

      The count is over. We saw five hundred (about 490).

      """
    expected = """
      <stdin>:1:26: the words say 500, but the figures say 490
        found:                    five hundred (about 490)
        if the words are right:   five hundred (about 500)
        if the figures are right: four hundred ninety (about 490)
      <stdin>:3:23: the words say 500, but the figures say 490
        found:                    five hundred (about 490)
        if the words are right:   five hundred (about 500)
        if the figures are right: four hundred ninety (about 490)
      <stdin>:5:26: the words and the figures agree
        found: five hundred (about 510)
      <stdin>:7:15: the words and the figures agree
        found: nearly half (48%)
      <stdin>:9:27: the words and the figures agree
        found: five hundred (about 490)

      """
    expect report_on("--all", input) == (1, expected)
  })
}
