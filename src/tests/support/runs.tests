// Analyzes a bench, and reads the results back in its own units: milliwatts, and the phone's clock.
import /src/align
import /src/analysis { Analysis, Settings }
import /src/bench { Bench }
import /src/model { baseline }
import /src/units
import /src/varies

pub data Run { bench: Bench, results: Analysis }

pub fn Run.new(take bench: Bench, settings: Settings = Settings {}) -> Run {
  Run { results: analysis.analyze(bench.profile(), bench.log(), bench.meter(), settings), bench }
}

// With this list for --varies, and a --marker-rise that no state's variation reaches.
pub fn Run.varying(take bench: Bench, list: Str = "screen=30,cpu=25") -> Run {
  markers = align.Limits { min_jump: 1_200_000 }
  settings = Settings { markers, varies: varies.parse(list, bench.profile()) }
  Run(bench, settings)
}

pub fn whole_seconds(time: Int) -> Int { units.nearest(F64(time) / 1e6) }

pub fn whole_milliwatts(power: Int) -> Int { units.nearest(F64(power) / 1000.0) }

pub fn Run.name(self, states: [Int]) -> Text {
  estimates = @bench.profile()
  states.map(state => if state == baseline { "base" } else { estimates.label(state) }).join(" + ")
}

// Each group's states, and exactly what it adds.
pub fn Run.added_powers(self) -> List<Text> {
  solved = @results.solution
  List.filled_by(solved.model.groups.size, at => {
    "{@name(solved.model.groups[at])} {F64(solved.costs[at]) / 1000.0}"
  })
}

// The rows' corrected costs, leaving out the marker's.
pub fn Run.costs(self) -> List<Int> {
  rows = @results.findings.filter(row => row.estimate is not none)
  rows.map(row => whole_milliwatts(row.corrected))
}

// Each row's estimate, corrected cost and verdict.
pub fn Run.verdicts(self) -> List<Text> {
  @results.findings.map(row => {
    estimate = row.estimate.map(power => "{power / 1000}") else "-"
    "{estimate} {whole_milliwatts(row.corrected)} {row.verdict.name}"
  })
}

pub fn Run.blames_nothing(self) -> Bool {
  @results.findings.all(row => row.verdict is not :too_low | :too_high)
}

pub fn Run.finds_all_right(self) -> Bool {
  @results.findings.all(row => row.verdict is :right | :no_estimate)
}

// Of the row at this position, in tenths of a milliwatt.
pub fn Run.margin(self, row: Int) -> Int? {
  @results.findings[row].margin.map(each => whole_milliwatts(10 * each))
}

// The mean excess in each measurement of the row at this position.
pub fn Run.excesses(self, row: Int) -> List<Int>? {
  @results.findings[row].excesses.map(all => all.map(each => whole_milliwatts(each)))
}

// Each unexplained period's start and end in milliseconds, and its power.
pub fn Run.periods(self) -> List<(Int, Int, Int)> {
  clocks = @results.alignment.clocks
  @results.unexplained.map(each => {
    (start, end) = (clocks.phone_time(each.span.start), clocks.phone_time(each.span.end))
    (start / 1000, end / 1000, whole_milliwatts(each.power))
  })
}

// The same, to the second. A slow meter misses a second beside a logged change.
pub fn Run.rough_periods(self) -> List<(Int, Int, Int)> {
  @periods().map(((start, end, power)) => {
    (whole_seconds(1000 * start), whole_seconds(1000 * end), power)
  })
}

// Each stage that lingers: what it follows, its end in milliseconds and its exact power.
pub fn Run.tails(self) -> List<Text> {
  @results.lingering.map(stage => {
    after = @name(stage.after.map(step => step.0))
    "{after} {stage.lags.end / 1000} {F64(stage.power) / 1000.0}"
  })
}

// Each stage's end to the second, and its power.
pub fn Run.rough_tails(self) -> List<(Int, Int)> {
  @results.lingering.map(stage => (whole_seconds(stage.lags.end), whole_milliwatts(stage.power)))
}

pub fn Run.lists_nothing(self) -> Bool {
  @results.unexplained.is_empty() and @results.lingering.is_empty()
}
