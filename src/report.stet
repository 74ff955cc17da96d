// Words the results for a terminal.
import printf
import unicode
import ./analysis { Analysis, Lingering }
import ./corrections
import ./findings { Finding }
import ./ledger { Ledger }
import ./measurements { least_count }
import ./meter { Meter }
import ./model { baseline }
import ./profile { Profile, marker_off }
import ./units { Span, milliwatts, seconds }

pub data Report { estimates: Profile, analysis: Analysis }

pub fn Report.text(self, meter: Meter) -> Text {
  // This only repeats the code, but it ties the claims on the sections to what's printed.
  claim result == @sections(meter).join("\n")

  @sections(meter).join("\n")
}

fn Report.sections(self, meter: Meter) -> List<Text> {
  claim result.has(section("Costs", @costs()))
  claim result.has(section("Energy", table_lines("lr", @energy_rows())))
  claim result.has(section("Recording", @recording(meter)))

  var sections: List<Text> = [
    section("Wrong estimates", @wrong_estimates()),
    section("Costs", @costs()),
  ]

  if not @analysis.varies.is_empty() { sections.push(section("Varying power", @varying())) }
  sections.push(section("Lingering power", @lingering()))
  sections.push(section("Unexplained drain", @unexplained(power => power > 0)))
  dips = @unexplained(power => power <= 0)
  if not dips.is_empty() {
    sections.push(section("Less power than the log accounts for", dips))
  }

  sections.push(section("Energy", table_lines("lr", @energy_rows())))
  sections.push(section("Alignment", @alignment()))
  sections.push(section("Recording", @recording(meter)))
  sections
}

fn section(title: Str, lines: [Text]) -> Text {
  var text = "{title}\n"
  for line in lines { text.add("  {printf.replace_control_chars(line)}\n") }
  if lines.is_empty() { text.add("  None found.\n") }
  text
}

// Lines up rows under a header. `layout` has an l or an r for each column, for left or right.
fn table_lines(layout: Str, rows: [List<Text>]) -> List<Text> {
  alignments = layout.bytes.map(side => if side == 'r' { unicode.Align.right } else { :left })
  unicode.format_table(rows, alignments).lines().map(line => copy line)
}

fn Report.name(self, states: [Int]) -> Text {
  names = states.map(state => if state == baseline { "baseline" } else { @estimates.label(state) })
  names.join(" + ")
}

// A pool has too many states to list, so it goes by their components.
fn Report.title(self, finding: Finding) -> Text {
  if not finding.is_pool { return @name(finding.states) }
  names = finding.states.map(state => {
    if state == baseline {
      "baseline"
    } else {
      @estimates.components[@estimates.states[state].component]
    }
  })

  "{Set.of(names).keys().join(" + ")} (mean)"
}

fn Report.list(self, states: [Int]) -> Text {
  states.map(state => @estimates.label(state)).join(", ")
}

// The energy that the phone's estimate leaves out, in joules.
fn missed_joules(finding: Finding, estimate: Int) -> F64 {
  F64(finding.corrected - estimate) * F64(finding.time) / 1e12
}

// A line of Wrong estimates. `row` is its finding's position, or none for a tail.
data Mistake { joules: F64, line: Text, row: Int? }

fn Report.wrong_estimates(self) -> List<Text> { @mistakes().map(mistake => mistake.line) }

// A line for each wrong estimate that this profile doesn't put right.
pub fn Report.not_corrected(self, corrected: Profile) -> List<Text> {
  // No line of Wrong estimates is passed over in silence.
  claim if @mistakes() returns mistakes {
    every mistake in mistakes {
      result.has(not_corrected_line(mistake))
        or (mistake.row is some(at) and corrections.puts_right(corrected, @analysis.findings[at]))
    }
  }

  @mistakes()
    .filter(mistake => not @is_put_right(mistake, corrected))
    .map(mistake => not_corrected_line(mistake))
}

fn not_corrected_line(mistake: Mistake) -> Text {
  "not corrected: {printf.replace_control_chars(mistake.line)}\n"
}

fn Report.is_put_right(self, mistake: Mistake, corrected: Profile) -> Bool {
  mistake.row is some(at) and corrections.puts_right(corrected, @analysis.findings[at])
}

// The ones that matter most to the battery come first.
fn Report.mistakes(self) -> List<Mistake> {
  var wrong = List<Mistake>()
  for at, finding in @analysis.findings {
    if finding.verdict is :too_low | :too_high and finding.estimate is some(estimate) {
      missed = missed_joules(finding, estimate)
      powers = "draws {milliwatts(finding.corrected)} mW, not {milliwatts(estimate)}"
      effect = "{missed.abs().to_fixed(3)} J too {if missed > 0.0 { "little" } else { "much" }}"
      line = "{@title(finding)} {powers}: the phone counts {effect}."
      wrong.push(Mistake { joules: missed.abs(), line, row: at })
    }
  }

  for stages in @analysis.lingering.chunks_by(stage => stage.after) {
    missed = stages.sum(stage => F64(stage.power) * F64(stage.time)) / 1e12
    length = tenths(stages[stages.size - 1].lags.end)
    effect = "the phone counts {missed.to_fixed(3)} J too little"
    line = "{@ended_states(stages[0])} lingers for {length} s: {effect}."
    wrong.push(Mistake { joules: missed, line, row: none })
  }

  wrong.sorted_by(mistake => -mistake.joules)
}

fn Report.cost_rows(self) -> List<List<Text>> {
  // Under the header, each finding has a row with its own time, cost and verdict.
  claim result.size == 1 + @analysis.findings.size
  claim every at, finding in @analysis.findings {
    row = result[1 + at]
    row.size == 6
      and row[0] == @title(finding)
      and row[1] == seconds(finding.time)
      and row[3] == milliwatts(finding.corrected)
      and row[5] == finding.verdict.words
  }

  var rows: List<List<Text>> = [
    ["State", "Time s", "Estimate mW", "Corrected mW", "± mW", "Verdict"],
  ]
  for finding in @analysis.findings {
    rows.push([
      @title(finding),
      seconds(finding.time),
      finding.estimate.map(power => milliwatts(power)) else "-",
      milliwatts(finding.corrected),
      finding.margin.map(power => milliwatts(power)) else "?",
      finding.verdict.words,
    ])
  }

  rows
}

fn Report.costs(self) -> List<Text> {
  claim table_lines("lrrrrl", @cost_rows()).is_prefix_of(result)

  var lines = table_lines("lrrrrl", @cost_rows())
  fitted = @analysis.solution.model
  rests = fitted.rests.filter(state => state != marker_off)
  if not rests.is_empty() {
    lines.push("The baseline is the phone at rest: {@list(rests)}.")
    lines.push("Other rows take the phone's estimates for those resting states as right.")
  }

  if fitted.groups.any(group => group.size > 1) {
    lines.push("States joined by + can't be told apart in this run, so they share one cost.")
  }

  if @analysis.findings.any(finding => finding.is_pool) {
    lines.push("A mean covers states that are tied together in too many combinations to list.")
  }

  unmeasured = findings.unmeasured_states(@estimates, fitted)
  if not unmeasured.is_empty() {
    lines.push("Not measured, being unused, unrecorded or too brief: {@list(unmeasured)}.")
  }

  for finding in @analysis.findings {
    cost = finding.other_cost else continue
    lingers = if cost.lingers { " and linger" } else { "" }
    other = "may instead draw {milliwatts(cost.power)} mW{lingers}"
    lines.push("{@title(finding)} {other}. Use it again after a longer pause.")
  }

  for finding in @analysis.findings {
    if not finding.is_excused { continue }
    lines.push("{@title(finding)} may be right, if the baseline's error is in its resting state.")
  }

  lines
}

fn Report.varying(self) -> List<Text> {
  var rows: List<List<Text>> = [
    ["State", "Measurements", "Lowest mW", "Highest mW", "Allowed ± mW"],
  ]
  var varying = Set<Int>()
  for finding in @analysis.findings {
    (some(allowance), some(excesses)) = (finding.allowance, finding.excesses) else continue
    varying.extend(finding.states.map(state => @estimates.states[state].component))
    rows.push([
      @title(finding),
      "{excesses.size}",
      excesses.min().map(excess => milliwatts(finding.corrected + excess)) else "-",
      excesses.max().map(excess => milliwatts(finding.corrected + excess)) else "-",
      milliwatts(allowance),
    ])
  }

  var lines: List<Text> = if rows.size == 1 { [] } else { table_lines("lrrrr", rows) }
  for finding in @analysis.findings {
    if finding.excesses is some(excesses) and excesses.size < least_count {
      lines.push("{@title(finding)} needs at least {least_count} measurements.")
    }
  }

  for component, name in @estimates.components {
    if @analysis.varies.has(component) and not varying.has(component) {
      lines.push("{name} has no measured state that can vary.")
    }
  }

  lines
}

fn Report.ended_states(self, stage: Lingering) -> Text { @name(stage.after.map(step => step.0)) }

fn Report.lingering(self) -> List<Text> {
  var rows: List<List<Text>> = [["After", "While", "Times", "Lasting s", "Extra mW", "± mW"]]
  for stage in @analysis.lingering {
    rows.push([
      @ended_states(stage),
      @name(stage.after.map(step => step.1)),
      "{stage.count}",
      lags(stage),
      milliwatts(stage.power),
      stage.margin.map(power => milliwatts(power)) else "?",
    ])
  }

  if rows.size == 1 { [] } else { table_lines("llrrrr", rows) }
}

// A tail's steps are only known to about the length of a slice.
fn tenths(time: Int) -> Text { (F64(time) / 1e6).to_fixed(1) }

fn lags(stage: Lingering) -> Text { "{tenths(stage.lags.start)} to {tenths(stage.lags.end)}" }

fn Report.unexplained(self, is_wanted: fn(Int) -> Bool) -> List<Text> {
  clocks = @analysis.alignment.clocks
  var rows: List<List<Text>> = [["Phone's clock s", "Meter's clock s", "Measured s", "mW", "µJ"]]
  for at, period in @analysis.unexplained {
    if not is_wanted(period.power) { continue }
    Span { start, end } = period.span
    rows.push([
      "{seconds(clocks.phone_time(start))} to {seconds(clocks.phone_time(end))}",
      "{seconds(start)} to {seconds(end)}",
      seconds(period.time),
      milliwatts(period.power),
      signed(@analysis.ledger.periods[at]),
    ])
  }

  if rows.size == 1 { [] } else { table_lines("rrrrr", rows) }
}

fn plain(energy: i128) -> Text {
  claim result == decimal_with_commas(energy)

  energy.text().with_commas()
}

spec fn with_sign(energy: Int) -> [u8] {
  if energy > 0 { ['+'] + decimal_with_commas(energy) } else { decimal_with_commas(energy) }
}

fn signed(energy: i128) -> Text {
  claim result == with_sign(energy)

  if energy > 0 { "+{plain(energy)}" } else { plain(energy) }
}

spec fn shows(row: [Text], label: [u8], figure: [u8]) -> Bool {
  row.size == 2 and row[0] == label and row[1] == figure
}

// Whether these are the ledger's figures, digit for digit: all of its shares and no other amounts.
spec fn shows_ledger(rows: [List<Text>], ledger: Ledger) -> Bool {
  end = 2 + ledger.shares.size
  rows.size == end + 5
    and shows(rows[1], "Attributed", decimal_with_commas(ledger.attributed))
    and (every at, share in ledger.shares {
      rows[2 + at].size == 2 and rows[2 + at][1] == decimal_with_commas(share)
    })
    and shows(rows[end], "Remainder", with_sign(ledger.remainder))
    and shows(rows[end + 1], "  before or after the log", with_sign(ledger.outside_log))
    and shows(rows[end + 2], "  in unexplained periods", with_sign(ledger.in_periods))
    and shows(rows[end + 3], "  scattered", with_sign(ledger.scattered))
    and shows(rows[end + 4], "Meter's total", decimal_with_commas(ledger.total))
}

// Each share is what its source adds to the baseline, so that nothing is counted twice.
fn Report.energy_rows(self) -> List<List<Text>> {
  claim if @analysis.has_all_shares() { shows_ledger(result, @analysis.ledger) }

  ledger = @analysis.ledger
  var rows: List<List<Text>> = [["", "µJ"], ["Attributed", plain(ledger.attributed)]]
  for at, finding in @analysis.findings {
    rows.push(["  {@title(finding)}", plain(ledger.shares[at])])
  }

  for at, stage in @analysis.lingering {
    share = ledger.shares[@analysis.findings.size + at]
    rows.push(["  {lags(stage)} s after {@ended_states(stage)}", plain(share)])
  }

  rows.push(["Remainder", signed(ledger.remainder)])
  rows.push(["  before or after the log", signed(ledger.outside_log)])
  rows.push(["  in unexplained periods", signed(ledger.in_periods)])
  rows.push(["  scattered", signed(ledger.scattered)])
  rows.push(["Meter's total", plain(ledger.total)])
  rows
}

fn Report.alignment(self) -> List<Text> {
  aligned = @analysis.alignment
  start = @analysis.timeline.span().start
  drift = aligned.clocks.drift * 1e6
  var lines: List<Text> = [
    "Found {aligned.found.size} of {aligned.marker_count} markers, to within {seconds(aligned.worst_error)} s.",
    "The log runs from {seconds(start)} to {seconds(@analysis.timeline.span().end)} s on the meter's clock.",
  ]

  pace = if drift > 0.0 { "fast" } else { "slow" }
  lines.push(
    if drift == 0.0 {
      "The markers show no drift between the clocks."
    } else {
      "The meter's clock runs {drift.abs().to_fixed(1)} ppm {pace}."
    }
  )

  marked = aligned.found[aligned.found.size - 1].end - aligned.found[0].start
  if 2 * marked < @analysis.timeline.span().length() {
    lines.push("Warning: those markers span under half of the log, so the rest may be misaligned.")
  }

  lines
}

fn gap_line(gap: Span) -> Text {
  "Gap from {seconds(gap.start)} to {seconds(gap.end)} s on the meter's clock, excluded."
}

fn Report.recording(self, meter: Meter) -> List<Text> {
  // After the first line, there's one for each gap and no others.
  claim if meter.gaps() returns gaps {
    meter.has_gaps(gaps)
      and result.size == 1 + gaps.size
      and every at, gap in gaps { result[1 + at] == gap_line(gap) }
  }

  measured = seconds(meter.measure(meter.span()).time)
  lines: List<Text> = [
    "The meter measured {measured} s, and the costs rest on {seconds(@analysis.fitted_time)} s of that.",
  ]

  lines + meter.gaps().map(gap => gap_line(gap))
}
