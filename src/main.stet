// figures [--style SHEET] [--all] [FILE...]
//
// Exits with 0 if all is well, 1 if it reports a problem, and 2 if it couldn't do all of its job.
import cli
import io
import system
import ./findings
import ./report
import ./style_sheet { StyleSheet }

// Checks that amounts written in both digits and words agree. With no file, it reads standard
// input.
data Options {
  files: List<cli.File>,
  style: cli.File?,  // a style sheet, with lines such as: nearly = 2%
  all: Bool,         // list the pairs that agree, too
}

Options is cli.Cli {
  files as "FILE", style as "-s --style SHEET", all as "-a --all"
}

// Holds the message for the user.
type Unreadable { message: Text }

fn name_of(file: cli.File?) -> Str {
  if file is some(named) { named.text() } else { "<stdin>" }
}

fn read_text(file: cli.File?) -> Text {
  bytes = io.reader_or_stdin(file?.path()).read_all() catch e {
    fail Unreadable { message: "{e.unquoted()}" }
  }

  // UTF-16 can pass for UTF-8 that's full of NULs, and no amount would be found in it.
  text = if bytes.has(0) { none } else { bytes.utf8() }
  (text else fail Unreadable { message: "{name_of(file)}: not plain text in UTF-8" }).trim_prefix(
    "\u{feff}"
  )
}

fn read_style_sheet(file: cli.File?) -> StyleSheet {
  text = if file is none { "" } else { read_text(file) }
  style_sheet.parse(text) catch e {
    fail Unreadable { message: "{name_of(file)}:{e.line_number}: {e.mistake.message}" }
  }
}

type Tally { agreements: Int = 0, problems: Int = 0, unread_files: Int = 0 }

// Returns the report on one document.
fn Tally.check(edit self, file: cli.File?, sheet: StyleSheet, lists_all: Bool) -> Text {
  text = read_text(file)
  var found = findings.check(text, sheet)
  agreements = found.count(finding => finding.kind is :agreement)
  @agreements += agreements
  @problems += found.size - agreements
  if not lists_all { found.retain(finding => finding.kind is not :agreement) }
  report.render(name_of(file), text, found)
}

fn Tally.summary(self) -> Text {
  problems = @problems.with_noun("problem", "problems")
  summary = "{problems}, {@agreements.with_noun("pair agrees", "pairs agree")}"
  if @unread_files == 0 { return summary }
  "{summary}, {@unread_files.with_noun("file", "files")} not checked"
}

// Prints the message on standard error, and returns the code.
fn say(exit_code: u8, message: Str) -> u8 {
  io.report(exit_code, "figures: {system.unquoted_line(message)}")
}

fn main() -> u8 {
  options = cli.read<Options>("figures") catch e { return cli.report(e) }
  sheet = read_style_sheet(options.style) catch e { return say(2, e.message) }
  var files: List<cli.File?> = options.files.map(file => some(file)), tally = Tally {}
  if files.is_empty() { files.push(none) }

  for file in files {
    output = tally.check(file, sheet, options.all) catch e {
      _ = say(2, e.message)
      tally.unread_files += 1
      continue
    }

    io.with_stdout(add => add(output)) catch e { return say(2, "the report is incomplete: {e}") }
  }

  say(if tally.unread_files > 0 { 2 } else if tally.problems > 0 { 1 } else { 0 }, tally.summary())
}
