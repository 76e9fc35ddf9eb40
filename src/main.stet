// figures [--style SHEET] [--all] [--unchecked] [FILE...]
//
// Exits with 0 if all is well, 1 if it reports a problem, and 2 if it couldn't do all of its job.
import cli
import io
import system
import ./findings { Finding }
import ./report
import ./style_sheet { StyleSheet }

// Checks that amounts written in both digits and words agree. With no file, it reads standard
// input.
data Options {
  files: List<cli.File>,
  style: cli.File?,  // a style sheet, with lines such as: nearly = 2%
  all: Bool,         // list the pairs that agree, too
  unchecked: Bool,   // list the near pairs, whose words and figures weren't compared
}

Options is cli.Cli {
  files as "FILE", style as "-s --style SHEET", all as "-a --all", unchecked as "-u --unchecked"
}

// Holds the message for the user.
type Unreadable { message: Text }

fn name_of(file: cli.File?) -> Str {
  if file is some(named) { named.text() } else { "<stdin>" }
}

fn read_text(file: cli.File?) -> Text {
  bytes = io.reader_or_stdin(file?.path()).read_all() catch e {
    fail Unreadable { message: "{e.unquoted()}" }
  }

  // UTF-16 can pass for UTF-8 that's full of NULs, and no amount would be found in it.
  text = if bytes.has(0) { none } else { bytes.utf8() }
  (text else fail Unreadable { message: "{name_of(file)}: not plain text in UTF-8" }).trim_prefix(
    "\u{feff}"
  )
}

fn read_style_sheet(file: cli.File?) -> StyleSheet {
  text = if file is none { "" } else { read_text(file) }
  style_sheet.parse(text) catch e {
    fail Unreadable { message: "{name_of(file)}:{e.line_number}: {e.mistake.message}" }
  }
}

type Tally { agreements: Int = 0, problems: Int = 0, near_pairs: Int = 0, unread_files: Int = 0 }

spec fn is_problem(finding: Finding) -> Bool {
  finding.kind is :disagreement | :ambiguity | :unreadable
}

spec fn has_problem(found: [Finding]) -> Bool {
  any finding in found { is_problem(finding) }
}

fn Tally.count(edit self, found: [Finding]) {
  claim @problems >= old @problems and @unread_files == old @unread_files
  claim (@problems > old @problems) == has_problem(found)
  claim @near_pairs == old @near_pairs + found.count(finding => finding.kind is :near_pair)

  @agreements += found.count(finding => finding.kind is :agreement)
  @problems += found.count(finding => finding.kind.is_problem())
  @near_pairs += found.count(finding => finding.kind is :near_pair)
}

fn print_all(entries: [Text]) fails io.Error {
  claim if succeeds { io.printed() == entries.flat_map(entry => entry.bytes) }

  io.with_stdout(add => for entry in entries { add(entry) })
}

// Which entries are listed beside the problems.
data Listing { agreements: Bool, near_pairs: Bool }

spec fn is_wanted(finding: Finding, listing: Listing) -> Bool {
  is_problem(finding)
    or (listing.agreements and finding.kind is :agreement)
    or (listing.near_pairs and finding.kind is :near_pair)
}

fn Listing.includes(self, kind: findings.Kind) -> Bool {
  match kind {
    :agreement => @agreements
    :near_pair => @near_pairs
    :disagreement | :ambiguity | :unreadable => true
  }
}

fn print_report(name: Str, text: Str, take found: List<Finding>, listing: Listing) fails io.Error {
  // The entries that are printed are just those of every problem, and of the rest that are asked
  // for, in the order in which they were found.
  claim if succeeds {
    any report.render(_, document, listed) returned entries {
      document == text
        and print_all(entries) returned _
        and listed == (old found).filter(finding => is_wanted(finding, listing))
    }
  }

  found.retain(finding => listing.includes(finding.kind))
  print_all(report.render(name, text, found))
}

fn Tally.summary(self) -> Text {
  problems = @problems.with_noun("problem", "problems")
  var summary = "{problems}, {@agreements.with_noun("pair agrees", "pairs agree")}"
  if @near_pairs > 0 {
    summary.add(", {@near_pairs.with_noun("near pair", "near pairs")} not compared")
  }

  if @unread_files > 0 {
    summary.add(", {@unread_files.with_noun("file", "files")} not checked")
  }

  summary
}

// Prints the message on standard error, and returns the code.
fn say(exit_code: u8, message: Str) -> u8 {
  io.report(exit_code, "figures: {system.unquoted_line(message)}")
}

spec fn found_problem() -> Bool {
  any findings.check(_, _) returned found { has_problem(found) }
}

// Returns the exit code.
fn check_files(files: [cli.File?], sheet: StyleSheet, listing: Listing) -> u8 {
  // It's 2 if a file can't be read or the report is lost, and otherwise 1 just if there's a
  // problem.
  claim result
    == if read_text failed _ or print_report failed _ { 2 } else if found_problem() { 1 } else { 0 }

  // Each file is read and checked, and what's found in it is printed.
  claim if result != 2 {
    every file in files { read_text(file) returned _ }
  }

  claim after read_text(_) returned text { findings.check(text, _) called }
  claim after findings.check(text, _) returned found { print_report(_, text, found, _) called }

  var tally = Tally {}
  for file in files {
    invariant tally.problems >= 0 and (tally.problems > 0) == found_problem()

    text = read_text(file) catch e {
      _ = say(2, e.message)
      tally.unread_files += 1
      continue
    }

    found = findings.check(text, sheet)
    tally.count(found)
    print_report(name_of(file), text, found, listing) catch e {
      return say(2, "the report is incomplete: {e}")
    }
  }

  say(if tally.unread_files > 0 { 2 } else if tally.problems > 0 { 1 } else { 0 }, tally.summary())
}

fn main() -> u8 {
  claim every check_files(_, _, _) returned exit_code { result == exit_code }

  options = cli.read<Options>("figures") catch e { return cli.report(e) }
  sheet = read_style_sheet(options.style) catch e { return say(2, e.message) }
  var files: List<cli.File?> = options.files.map(file => some(file))
  if files.is_empty() { files.push(none) }
  check_files(files, sheet, Listing { agreements: options.all, near_pairs: options.unchecked })
}
