// The command: reads the files, and prints the report or the corrected profile.
import cli
import io
import system
import ./align
import ./analysis { Settings }
import ./corrections
import ./findings { Tolerance }
import ./meter { Meter, Recording }
import ./phone_log { LogReader, PhoneLog }
import ./profile { Profile }
import ./report { Report }
import ./sheet { BadRow }
import ./varies { Varies }

// Checks a phone's battery estimates against a power meter's recording.
data Options {
  profile: cli.File,  // the phone's estimates: component,state,power_mw
  log: cli.File,  // the phone's state changes: time_s,component,state
  meter: cli.File,  // the meter's samples: time_s,power_mw
  max_step: Step?,  // a longer time between samples is a gap (default: 1.5 times the usual)
  marker_rise: Milliwatts = 500,  // the least that a marker adds to the power, in mW
  max_drift: Ppm = 1000,  // the most that the clocks may drift apart, in parts per million
  settle: Delay = 10ms,  // how long the power may take to follow a logged change
  tolerance: Tolerance = 10,  // how far off an estimate may be before it's wrong, in percent
  min_drain: Milliwatts = 20,  // the least unexplained power to report, in mW
  varies: List<Text>,  // how far components' power may stray, in percent, as in screen=30,cpu=25
  print_profile: Bool,  // print the corrected profile in place of the report
}

type Milliwatts = Int where 1 <= it <= 1_000_000_000
type Ppm = Int where 0 <= it <= 100_000
type Delay = Duration where 0s <= it <= 24h, "must be from 0s to 24h"
type Step = Duration where 0s < it <= 24h, "must be above 0s and at most 24h"

Options is cli.Cli {
  profile as "--profile FILE",
  log as "--log FILE",
  meter as "--meter FILE",
  varies as "--varies LIST"
}

fn Options.settings(self, take varying: Varies) -> Settings {
  Settings {
    markers: align.Limits { min_jump: @marker_rise * 1000, max_drift: F64(@max_drift) / 1e6 },
    settle: @settle.micros(),
    tolerance: @tolerance,
    min_power: @min_drain * 1000,
    varies: varying,
  }
}

table explain(reason: align.NotAligned) -> Str {
  :too_few_markers => "it needs at least two markers"
  :no_match        => "its markers aren't in the recording (see --marker-rise and --max-drift)"
  :ambiguous       => "its markers fit in more than one way (raise --marker-rise, or space them unevenly)"
  :unconfirmed     => "its markers only fit pulses that may be other activity (see --marker-rise)"
}

data Failure { exit_code: u8, message: Text }

fn bad_input(file: cli.File, reason: Str) -> Failure {
  Failure { exit_code: 2, message: "{file}: {reason}" }
}

fn read_rows(file: cli.File, columns: [Str], handle: fn([Str]) fails BadRow) {
  sheet.each_row(file.path(), columns, handle) catch e {
    fail match e {
      sheet.BadLine(line) => bad_input(file, "line {line.number}: {line.reason}")
      io.Error(error) => Failure { exit_code: 2, message: "{error.unquoted()}" }
    }
  }
}

fn read_profile(file: cli.File) -> Profile {
  var estimates = Profile()
  read_rows(file, profile.columns, cells => estimates.add_row(cells))
  estimates
}

fn read_varies(options: Options, estimates: Profile) -> Varies {
  if options.varies.is_empty() { return Map() }
  varies.parse(options.varies.join(","), estimates) catch e {
    fail Failure { exit_code: 2, message: "--varies: '{e.item}' {e.reason}" }
  }
}

fn read_log(file: cli.File, estimates: Profile) -> PhoneLog {
  var reader = LogReader(estimates)
  read_rows(file, phone_log.columns, cells => reader.add_row(estimates, cells))
  reader.finish() else fail bad_input(file, "the log covers no time")
}

fn read_meter(options: Options) -> Meter {
  var recording = Recording()
  read_rows(options.meter, meter.columns, cells => recording.add(meter.parse_sample(cells)))
  recording.finish(options.max_step.map(step => step.micros()))
    else fail bad_input(options.meter, "there are fewer than two samples")
}

fn print_profile(report: Report) {
  // What's printed is the report's own profile, with its corrections.
  claim if succeeds {
    any corrections.apply(given, rows) returned corrected {
      identical(given, report.estimates)
        and identical(rows, report.analysis.findings)
        and any Profile.text(shown) returned text {
          identical(shown, corrected) and io.printed() == text.bytes
        }
    }
  }

  corrected = corrections.apply(report.estimates, report.analysis.findings)
  io.write_stdout(corrected.text()) catch e {
    fail Failure { exit_code: 3, message: "the profile is incomplete: {e}" }
  }

  // If these lines are lost, only the exit code is left to say that something wasn't corrected.
  for line in report.not_corrected(corrected) {
    if Stderr.write(line) is not :done {
      fail Failure { exit_code: 3, message: "the list of what wasn't corrected is incomplete" }
    }
  }
}

fn run(options: Options) {
  // What's printed is the report, of the analysis of the recording that was read.
  claim before Report.text(shown, shown_meter) {
    shown.analysis.is_accounted_for(shown_meter)
      and (any read_meter(_) returned recorded { identical(recorded, shown_meter) })
      and any analysis.analyze(_, _, _, _) returned results { identical(results, shown.analysis) }
  }

  claim if succeeds and not options.print_profile {
    any Report.text(_, _) returned text { io.printed() == text.bytes }
  }

  claim if succeeds and options.print_profile {
    any Profile.text(_) returned text { io.printed() == text.bytes }
  }

  estimates = read_profile(options.profile)
  settings = options.settings(read_varies(options, estimates))
  log = read_log(options.log, estimates)
  recorded = read_meter(options)
  results = analysis.analyze(estimates, log, recorded, settings) catch e {
    message: Text = match e {
      align.NotAligned(reason) => "the log can't be aligned: {explain(reason)}"
      analysis.NothingSteady(_) => "no state lasts long enough for this meter to measure it"
    }

    fail Failure { exit_code: 1, message }
  }

  report = Report { estimates, analysis: results }
  if options.print_profile { return print_profile(report) }

  text = report.text(recorded)
  io.with_stdout(add => add(text)) catch e {
    fail Failure { exit_code: 3, message: "the report is incomplete: {e}" }
  }
}

fn main() -> u8 {
  options = cli.read<Options>("meterfit") catch e { return cli.report(e) }
  run(options) catch e {
    return io.report(e.exit_code, "meterfit: {system.unquoted_line(e.message)}")
  }

  0
}
