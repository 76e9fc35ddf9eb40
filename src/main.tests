// These tests run the real main on a simulated machine.
import server/scenarios { CommandResult, run_command, start_command, write_file }
import ./command { with_tool }

const lease = "\u{feff}Rent: five (5) payments.\r\nCafé: five thousand\r\n  dollars ($5,500).\r\n"

fn with_samples(scene: fn()) {
  scenarios.run(
    main,
    autostart: false,
    files: [
      ("lease", lease),
      ("news", "Nearly three million (2,950,000) came."),
      ("strict", "nearly = 1%\n"),
      ("backward", "\nover = about 5%\n"),
    ],
    scene,
  )
}

const lease_report = """
  lease:2:7: the words say $5,000, but the figures say $5,500
    found:                    five thousand dollars ($5,500)
    if the words are right:   five thousand dollars ($5,000)
    if the figures are right: five thousand five hundred dollars ($5,500)

  """

test "a disagreement has its position and both wordings" with scenarios {
  with_samples(() => {
    expect run_command("news lease") == CommandResult {
      exit_code: 1,
      stdout: lease_report,
      stderr: "figures: 1 problem, 2 pairs agree\n",
    }
  })
}

test "the style sheet decides what's near enough" with scenarios {
  with_samples(() => {
    expect run_command("news") == CommandResult { stderr: "figures: 0 problems, 1 pair agrees\n" }
    strict = run_command("--style strict news")
    expect strict.exit_code == 1
    expect strict.stdout.starts_with("news:1:1: the words say nearly 3,000,000 (up to 1% less),")
  })
}

test "--all lists the pairs that agree" with scenarios {
  with_samples(() => {
    expect run_command("--all", input: "\u{feff}In 2 (two) days") == CommandResult {
      stdout: "<stdin>:1:4: the words and the figures agree\n  found: 2 (two)\n",
      stderr: "figures: 0 problems, 1 pair agrees\n",
    }
  })
}

test "a bad style sheet stops the run" with scenarios {
  with_samples(() => {
    expect run_command("-s backward news") == CommandResult {
      exit_code: 2,
      stderr: "figures: backward:2: this phrase can't change its direction\n",
    }

    expect run_command("-s x news")
      == CommandResult { exit_code: 2, stderr: "figures: x: no such file or folder\n" }
  })
}

test "a file that can't be read doesn't stop the others" with scenarios {
  with_samples(() => {
    expect run_command("x lease") == CommandResult {
      exit_code: 2,
      stdout: lease_report,
      stderr: "figures: x: no such file or folder\n"
        + "figures: 1 problem, 1 pair agrees, 1 file not checked\n",
    }
  })
}

test "other encodings are refused, and not passed" with scenarios {
  input: [u8; 2] = each([0xa3, '5'], ['5', 0])
  with_samples(() => {
    result = run_command("", input: input)
    expect result.exit_code == 2
    expect result.stderr.starts_with("figures: <stdin>: not plain text in UTF-8\n")
  })
}

test "a document can't send escapes to the terminal" with scenarios {
  with_samples(() => {
    result = run_command("", input: "five (6 \u{1b})")
    expect result.exit_code == 1 and not result.stdout.has(0x1b)
  })
}

test "a reader that goes away ends the tool with 141" with scenarios {
  with_samples(() => {
    process = start_command("lease")
    process.close_output()
    expect process.wait_for_exit(1m) == 141
  })
}

// `column` is that of the finding, or 0 if there's none.
table Line   | text: Str                    | column: Int {
  blank      | ""                           | 0
  prose      | "Nothing to see."            | 0
  agrees     | "né five (5)."               | 4
  disagrees  | "日本: five (6)."            | 5
  ambiguous  | "😀 1.500."                  | 3
  unreadable | "Pay five thousnad (5,000)." | 5
  near       | "é fifth (6)."               | 3
}

type Lines = List<Line> where it.size <= 8

test "any documents get their positions, their summary and their exit code" (
  first: Lines,
  second: Lines,
  lists_all: Bool,
  lists_unchecked: Bool,
) with scenarios {
  with_tool(() => {
    var places = List<Text>(), problems = 0, agreements = 0, near_pairs = 0
    for (name, lines) in [("a", first), ("b", second)] {
      write_file(name, lines.map(line => "{line.text}\r\n").join(""))
      for at, line in lines {
        if line.column == 0 { continue }
        if line is :agrees {
          agreements += 1
        } else if line is :near {
          near_pairs += 1
        } else {
          problems += 1
        }

        is_listed = if line is :near { lists_unchecked } else { lists_all or line is not :agrees }
        if is_listed { places.push("{name}:{at + 1}:{line.column}:") }
      }
    }

    rest = if lists_unchecked { "-u a b" } else { "a b" }
    result = run_command(if lists_all { "--all {rest}" } else { rest })
    headings = result.stdout.lines().filter(line => not line.starts_with(" "))
    expect headings.map(heading => copy heading.cut(' ').0) == places
    expect result.exit_code == if problems > 0 { 1 } else { 0 }
    var counts: List<Int> = [problems, agreements]
    if near_pairs > 0 { counts.push(near_pairs) }
    expect result.stderr.words().filter_map(word => word.to_int()) == counts
  })
}

test "a position counts characters, after a byte-order mark and CR LF" with scenarios {
  with_tool(() => {
    write_file("lease.md", "\u{feff}Rent\r\nCafé: twenty-\r\nfive dollars ($26).\r\n")
    expected = """
      lease.md:2:7: the words say $25, but the figures say $26
        found:                    twenty-five dollars ($26)
        if the words are right:   twenty-five dollars ($25)
        if the figures are right: twenty-six dollars ($26)

      """
    result = run_command("missing.md lease.md")
    expect (result.exit_code, result.stdout) == (2, expected)
    expect result.stderr.contains("missing.md")
  })
}
