// Runs the command on a bench's files, and checks what it prints.
import server/scenarios { CommandResult, run_command }
import /src/bench { Bench }
import /src/main { with_bench }

pub const arguments = "--profile profile.csv --log log.csv --meter meter.csv"

pub const printing = "{arguments} --print-profile"

// The lines under one of the report's titles.
pub fn section_in(report: Str, title: Str) -> List<Text> {
  part = report.split_text("\n\n").first_where(each => each.starts_with("{title}\n"))
    else panic("the report has that section")
  part.lines()[1..].map(line => copy line)
}

const saved_reports = embed "../reports/"

// The excerpt has the lines that a test is about, each under its section's title. They're checked
// first, and then the whole report is compared with the one of this name in reports/.
pub fn expect_printed(run: CommandResult, name: Str, excerpt: Str) {
  var section = List<Text>()
  for line in excerpt.lines() {
    if line.starts_with(" ") {
      expect section.has(line)
    } else {
      section = section_in(run.stdout, line)
    }
  }

  (_, saved) = saved_reports.first_where(file => file.0 == "{name}.txt") else panic("it's saved")
  expect run == CommandResult { exit_code: 0, stdout: saved.utf8() else panic("it's text") }
}

pub fn expect_report(bench: Bench, name: Str, excerpt: Str) {
  with_bench(bench, () => expect_printed(run_command(arguments), name, excerpt))
}

pub fn expect_varying_report(bench: Bench, list: Str, name: Str, excerpt: Str) {
  with_bench(bench, () => expect_printed(run_command("{arguments} --varies {list}"), name, excerpt))
}

// A run that prints these rows under the header, and leaves these lines of Wrong estimates.
pub fn printed_profile(rows: [Str], left: [Str] = []) -> CommandResult {
  CommandResult {
    exit_code: 0,
    stdout: "component,state,power_mw\n" + rows.map(row => "{row}\n").join(""),
    stderr: left.map(line => "not corrected: {line}\n").join(""),
  }
}

pub fn expect_profile(bench: Bench, rows: [Str], left: [Str] = [], options: Str = "") {
  with_bench(bench, () => {
    expect run_command("{printing}{options}") == printed_profile(rows, left)
  })
}
