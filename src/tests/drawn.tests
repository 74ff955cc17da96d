// Phones of many shapes, each drawn from a seed, and what the analysis has to find in them.
import random
import /src/align
import /src/analysis { Settings }
import /src/bench { Bench, Listed }
import /src/findings { Finding, Verdict }
import /src/model { baseline }
import /src/profile
import ./support/runs { Run, whole_milliwatts }

// A phone is laid out in beats, so that even a slow meter has ten samples between logged changes.
fn Bench.beat(self) -> Int { max(1000, 10 * @period) }

// It has three components of two to four states, which may step straight from one to another. Its
// meter takes 1 to 50 samples a second, with up to 20 mW of noise, two gaps and a drifting clock.
// Each estimate is one of these percentages of the truth.
fn phone(seed: Int, percentages: [Int] = [100, 100, 70, 150]) -> Bench {
  var rng = random.new(seed)
  var bench = Bench {
    length: 0,
    period: [20, 50, 70, 100, 250, 1000][rng.below(6)],
    seed,
    noise: [0.0, 0.0, 2.0, 10.0, 20.0][rng.below(5)],
    drift: F64(rng.between(-300, 300) * rng.below(2)) / 1e6,
  }

  beat = bench.beat()
  (bench.length, bench.lead_in) = (120 * beat, 2 * beat)
  bench.mark(beat, 2 * beat)
  bench.mark(117 * beat, 119 * beat)
  for name in ["cpu", "screen", "radio"] {
    (rest, count) = ([0, 10, 30][rng.below(3)], rng.between(1, 3))
    bench.state(name, "rest", rest, rest)
    for level in 1..=count {
      actual = rest + 200 * level - rng.between(0, 140)
      estimate = actual * percentages[rng.below(percentages.size)] / 100
      bench.state(name, "level{level}", estimate, actual)
    }

    var start = rng.between(4, 60)
    for _ in 0..rng.between(1, 5) {
      end = start + rng.between(2, 6)
      bench.use(name, "level{rng.between(1, count)}", start * beat, end * beat)
      start = end + rng.below(2) * rng.between(1, 5)
    }
  }

  for _ in 0..rng.below(3) {
    start = rng.between(4 * beat, 113 * beat)
    bench.gaps.push((start, start + rng.between(bench.period, 3 * beat / 2)))
  }

  bench
}

// In milliseconds, counting only what the meter measured.
fn Bench.measured(self, start: Int, end: Int) -> Int {
  var time = 0
  for sample in -@lead_in..@length + @lead_in by @period {
    is_lost = @gaps.any(((from, to)) => sample + @period >= from and sample < to)
    if not is_lost {
      time += max(min(sample + @period, end) - max(sample, start), 0)
    }
  }

  time
}

fn Bench.changes(self) -> List<Int> {
  @log().timeline.stretches[1..].map(stretch => stretch.span.start / 1000)
}

// A steady drain.
data Lock { start: Int, end: Int, power: Int }

// A state's uses, and what it draws after each one until `length` is up or it's used again.
data Tail { uses: List<(Int, Int)>, length: Int, power: Int }

// When the tail is drawn.
fn Tail.spans(self) -> List<(Int, Int)> {
  List.filled_by(@uses.size, at => {
    end = @uses[at].1
    (end, min(end + @length, @uses.get(at + 1)?.0 else end + @length))
  })
}

// A run, and the drain and the tail that were added to its phone, if there are any.
data Trial { run: Run, lock: Lock?, tail: Tail? }

fn Trial.new(take bench: Bench, lock: Lock?, take tail: Tail? = none) -> Trial {
  if lock is some(drain) { bench.draw(drain.start, drain.end, drain.power) }
  if tail is some(lingering) {
    for (start, end) in lingering.spans() { bench.draw(start, end, lingering.power) }
  }

  Trial { run: Run(bench), lock, tail }
}

fn Trial.true_cost(self, finding: Finding) -> Int {
  estimates = @run.bench.profile()
  states = finding.states.filter(state => state != baseline).map(state => estimates.states[state])
  var total = 0
  for at, name in estimates.components {
    if states.first_where(state => state.component == at) is some(state) {
      total += @run.bench.actual(name, state.name)
    } else if finding.states.has(baseline) {
      total += @run.bench.actual(name, "rest")
    }
  }

  1000 * total
}

// Only a state that's mostly within the drain, and isn't switched during it, may go unjudged.
fn Trial.owes_verdict(self, finding: Finding) -> Bool {
  lock = @lock else return true
  if finding.states == [baseline] { return true }
  uses = @run.bench.log().timeline
    .spans_where(mix => finding.states.all(state => mix.has(state)))
    .map(span => (span.start / 1000, span.end / 1000))
  clear = 4 * max(@run.bench.period, 100)
  is_switched = uses.flat_map(((start, end)) => [start, end]).any(time => {
    min(@run.bench.measured(lock.start, time), @run.bench.measured(time, lock.end)) >= clear
  })

  within =
    uses.sum(((start, end)) => @run.bench.measured(max(start, lock.start), min(end, lock.end)))
  is_switched or 3000 * within < finding.time
}

fn verdict_on(estimate: Int, cost: Int) -> Verdict {
  allowance = max(estimate / 10, 1000)
  if cost > estimate + allowance { return :too_low }
  if cost < estimate - allowance { :too_high } else { :right }
}

// What's wrong with a finding. A cost is a difference of means, over its own samples and those of
// the states around it, so it may be off by several times the standard error of one such mean.
fn Trial.faults_in(self, finding: Finding) -> List<Text> {
  samples = min(finding.time / 1000, 3 * @run.bench.beat()) / @run.bench.period
  error = (1000.0 * @run.bench.noise / F64(samples).sqrt()).to_int_clamped() + 20
  truth = @true_cost(finding)
  var faults = List<Text>()
  if (finding.corrected - truth).abs() > 7 * error { faults.push("its cost is {truth}") }
  estimate = finding.estimate else return faults
  if estimate == truth and finding.verdict is :too_low | :too_high {
    faults.push("its estimate is right")
  }

  if not @owes_verdict(finding) { return faults }
  margin = finding.margin else return faults + ["it needs a margin"]

  // Uses with a tail aren't laid out in beats, so they may overlap a state more closely than others
  // do. And the tail's end is only timed to a slice or so, which leaves some scatter around it.
  if margin > error * (if @tail is none { 12 } else { 24 }) {
    faults.push("its margin is too wide")
  }

  expected = verdict_on(estimate, truth - 2 * margin - 7 * error)
  if expected == verdict_on(estimate, truth + 2 * margin + 7 * error)
      and finding.verdict != expected {
    faults.push("it should be {expected}")
  }

  faults
}

// The drain is one period, or one more for each long gap in it, with its own times and energy.
fn Trial.lists_the_drain(self) -> Bool {
  periods = @run.results.unexplained
  lock = @lock else return periods.is_empty()
  long_gaps = @run.bench.gaps.count(((start, end)) => {
    end - start + 2 * @run.bench.period >= 1000 and start < lock.end and end > lock.start
  })

  if not 1 <= periods.size <= 1 + long_gaps { return false }

  // Noise that's near --min-drain can carry a period on for several slices.
  slice = max(@run.bench.period, 100)
  slack = slice * if @run.bench.noise < 10.0 { 4 } else { 16 }
  edges = [(lock.start, periods[0].span.start), (lock.end, periods[periods.size - 1].span.end)]
  is_timed = edges.all(((edge, seen)) => {
    time = @run.results.alignment.clocks.phone_time(seen) / 1000
    @run.bench.measured(min(edge, time), max(edge, time)) <= slack
  })

  time = @run.bench.measured(lock.start, lock.end)
  missed = (periods.sum(each => each.power * each.time) / 1_000_000 - lock.power * time).abs()
  is_timed and F64(missed) <= F64(4 * slice * lock.power) + @run.bench.noise * F64(time + slack)
}

// The tail is one stage, with its own power and time. That leaves out any in which a sensor is
// logged.
fn Trial.lists_the_tail(self) -> Bool {
  tail = @tail else return @run.results.lingering.is_empty()
  [stage] = @run.results.lingering else return false
  sensors = @run.bench.sensor_states()
  idle = @run.bench.log().timeline.spans_where(mix => not mix.any(state => sensors.has(state)))
  time = tail.spans().sum(((start, end)) => {
    idle.sum(span => @run.bench.measured(max(start, span.start / 1000), min(end, span.end / 1000)))
  })

  slack = 2 * max(@run.bench.period, 100) * tail.uses.size
  F64((stage.power - 1000 * tail.power).abs()) <= 20.0 + 2000.0 * @run.bench.noise
    and (stage.time / 1000 - time).abs() <= slack
}

fn Trial.faults(self) -> List<Text> {
  var faults = List<Text>()
  for finding in @run.results.findings {
    if finding.states.has(profile.marker_on) { continue }
    faults += @faults_in(finding).map(fault => "{finding}: {fault}")
  }

  if not @lists_the_tail() { faults.push("{@run.results.lingering} isn't what lingers") }
  if not @lists_the_drain() { faults.push("{@run.results.unexplained} isn't the drain") }
  faults
}

// The seeds are fixed, since noise and the rare misses that README.md counts would fail a few in
// every thousand of those that a search drew.
const seeds = 200

test "a phone of any shape gets its true costs and verdicts" {
  set_time_limit(120s)
  expect Trial(phone(each(0..seeds)), none).faults() == []
}

// A resting estimate of zero is believed, so those stay right. The others are all off the same way,
// since errors that cancel don't show in the baseline.
test "wrong resting estimates get no right estimate called wrong, if the baseline shows them" {
  set_time_limit(120s)
  var bench = Bench { ..phone(each(0..seeds), [100]), noise: 0.0 }
  percentage = each(0, 40, 180)
  for edit listed in bench.listed {
    if listed.state == "rest" { listed.actual = listed.actual * percentage / 100 }
  }

  rows = Run(bench).results.findings
  expect rows[0].states == [baseline]
  expect rows[1..].all(row => row.verdict is not :too_low | :too_high)
}

// Some active states get an estimate that's no higher than their rest's, and come before it in the
// profile if they're as low.
fn misordered(bench: Bench) -> Bench {
  var rng = random.new(bench.seed + (5 << 40)), listed = List<Listed>()
  for each in bench.listed {
    is_low = each.state != "rest" and rng.below(2) == 0
    estimate = bench.actual(each.component, "rest") * rng.below(2) / 2
    listed.push(if is_low { Listed { ..each, estimate } } else { each })
  }

  Bench { ..bench, listed, is_profile_reversed: true }
}

test "the state that draws the least is the resting one, whatever the others' estimates" {
  set_time_limit(120s)
  bench = misordered(phone(each(0..seeds), [100]))
  trial = Trial(bench, each(none, bench.lock(:anywhere)))

  // If a state only occurs with another component's, the meter can't say which of them is dearer.
  if Run(phone(bench.seed, [100])).results.findings.any(row => row.states.size > 1) {
    right = trial.run.results.findings.filter(row => {
      not row.states.has(baseline) and row.estimate == trial.true_cost(row)
    })

    expect right.all(row => row.verdict is not :too_low | :too_high)
    return
  }

  estimates = bench.profile()
  expect trial.run.results.solution.model.rests[1..].all(
    rest => estimates.states[rest].name == "rest"
  )
  expect trial.faults() == []
}

// Where one of a drain's edges is. Near a change is from four samples to a beat away, and at one is
// within three samples.
type Placing = anywhere | near_a_change | at_a_change

// Whether the meter measured this long between a time and every logged change.
fn Bench.is_clear(self, time: Int, length: Int) -> Bool {
  near = @changes().filter(change => (change - time).abs() < 5 * @beat())
  time == 0
    or time == @length
    or near.all(change => @measured(min(time, change), max(time, change)) >= length)
}

// The drain is within the limits in docs/LIMITS.md. It's well above the noise, and one edge is
// clear of the logged changes or is an end of the log.
fn Bench.lock(self, placing: Placing) -> Lock {
  var rng = random.new(@seed + (1 << 40))
  (beat, changes) = (@beat(), @changes())
  loop {
    one = [0, @length][..].get(rng.below(8)) else rng.between(3 * beat, 116 * beat)
    change = changes[rng.between(2, changes.size - 3)]
    other = match placing {
      :anywhere => rng.between(3 * beat, 116 * beat)
      :near_a_change => change + [-1, 1][rng.below(2)] * rng.between(0, beat)
      :at_a_change => change + rng.below(2) * rng.between(-3 * @period, 3 * @period)
    }

    (start, end) = (min(one, other), max(one, other))
    is_placed = @is_clear(one, max(700, 4 * @period))
      and (placing == :at_a_change or @is_clear(other, max(250, 4 * @period)))
    if not is_placed or end - start > 100 * beat or @measured(start, end) < 2 * beat { continue }
    least = max(30, (5.0 * @noise).to_int_clamped())
    return Lock { start, end, power: rng.between(least, [least + 30, 400][rng.below(2)]) }
  }
}

// In milliseconds, how long the meter measured the phone at rest between two times.
fn Bench.rested(self, start: Int, end: Int) -> Int {
  rests = @profile().cheapest_states(_ => true)
  @log().timeline
    .spans_where(mix => mix == rests)
    .sum(span => @measured(max(start, span.start / 1000), min(end, span.end / 1000)))
}

// A drain from one logged change to another, with some rest in it and outside it.
fn Bench.logged_lock(self) -> Lock {
  var rng = random.new(@seed + (4 << 40))
  (beat, changes) = (@beat(), @changes())
  loop {
    (start, end) = (changes[rng.below(changes.size)], changes[rng.below(changes.size)])
    if not 0 < end - start <= 100 * beat { continue }
    if min(@rested(start, end), @rested(0, start) + @rested(end, @length)) < beat { continue }
    least = max(30, (5.0 * @noise).to_int_clamped())
    return Lock { start, end, power: rng.between(least, [least + 30, 400][rng.below(2)]) }
  }
}

fn faults_with_lock(bench: Bench, placing: Placing) -> List<Text> {
  Trial(bench, bench.lock(placing)).faults()
}

test "a steady drain changes no cost or verdict on a phone of any shape" {
  set_time_limit(120s)
  expect faults_with_lock(phone(each(0..seeds)), each(:anywhere, :near_a_change)) == []
}

// Only the estimates can then say which change the edge fell on.
test "a steady drain with an edge at a logged change gets no right estimate called wrong" {
  set_time_limit(120s)
  expect faults_with_lock(phone(each(0..seeds), [100]), :at_a_change) == []
}

test "a steady drain between any two logged changes changes no verdict, if it's seen at rest" {
  set_time_limit(120s)
  bench = phone(each(0..seeds), [100])
  expect Trial(bench, bench.logged_lock()).faults() == []
}

// A screen that's used three to ten times, and a lock in some or all of its pauses. Each edge is
// within 60 ms of the screen's change. The screen's estimate may be wrong if one use has no lock
// beside it, since the meter can then tell.
fn standby_phone(seed: Int) -> (Bench, List<Lock>) {
  var rng = random.new(seed), locks = List<Lock>(), start = 30_000
  var bench = Bench { length: 0, period: [50, 100, 1000][rng.below(3)], seed }
  (power, chance, jitter) = (rng.between(50, 250), rng.between(1, 4), 60 * rng.below(2))
  var was_locked = false, has_free_use = false
  for left in reverse 0..rng.between(3, 10) {
    end = start + rng.between(6000, 12_000)
    bench.use("screen", "on", start, end)
    start = end + rng.between(10_000, 40_000)
    is_locked = left > 0 and rng.below(4) < chance
    if is_locked {
      (from, to) = (end + rng.between(-jitter, jitter), start + rng.between(-jitter, jitter))
      locks.push(Lock { start: from, end: to, power })
      bench.draw(from, to, power)
    }

    has_free_use = has_free_use or not (was_locked or is_locked)
    was_locked = is_locked
  }

  bench.length = start + 10_000
  bench.mark(3000, 7000)
  bench.mark(start, start + 6000)
  bench.state("cpu", "rest", 30, 30)
  bench.state("screen", "rest", 0, 0)
  bench.state("screen", "on", if has_free_use { [300, 200, 420][rng.below(3)] } else { 300 }, 300)
  (bench, locks)
}

test "each lock in a standby test is a drain of its own, and none moves a cost" {
  set_time_limit(120s)
  (bench, locks) = standby_phone(each(0..seeds))
  results = Run(bench).results
  expect results.findings.map(row => whole_milliwatts(row.corrected)) == [30, 2000, 300]
  expect results.lingering.is_empty() and results.unexplained.size == locks.size
  slack = 3 * max(bench.period, 100)
  for at, period in results.unexplained {
    expect (period.power - 1000 * locks[at].power).abs() <= 1000
    expect (period.span.start - bench.meter_time(locks[at].start)).abs() <= 1000 * slack
    expect (period.span.end - bench.meter_time(locks[at].end)).abs() <= 1000 * slack
  }
}

// Adds a modem that steps down from high to low three to five times, and then rests. The tail that
// follows each step may take it above high. Either estimate may put the two in the wrong order.
fn Bench.add_step_down(edit self) -> Tail {
  var rng = random.new(@seed + (6 << 40)), uses = List<(Int, Int)>()
  (beat, least) = (@beat(), max(40, (5.0 * @noise).to_int_clamped()))
  (low, length) = (rng.between(100, 300), rng.between(2 * beat, 8 * beat))
  high = low + rng.between(least, 400)
  estimates = [(low, low), (low, 20), (low, high), (high, high), (2 * high, high)][rng.below(5)]
  @state("modem", "rest", 10, 10)
  @state("modem", "low", estimates.0, low)
  @state("modem", "high", estimates.1, high)
  var start = rng.between(3 * beat, 20 * beat)
  for _ in 0..rng.between(3, 5) {
    step = start + rng.between(beat, 3 * beat)
    end = step + length + rng.between(beat, 3 * beat)
    @use("modem", "high", start, step)
    @use("modem", "low", step, end)
    uses.push((start, step))
    start = end + rng.between(beat, 5 * beat)
  }

  Tail { uses, length, power: rng.between(least, 400) }
}

test "a step to a state that draws less has its tail, whatever their estimates" {
  set_time_limit(120s)
  var bench = phone(each(0..seeds), [100])
  tail = bench.add_step_down()
  expect Trial(bench, none, tail).faults() == []
}

// How long a burst's pauses may be: two samples, as long as the tail, or half as long again.
type Pace = back_to_back | within_the_tail | uneven

// Adds two to ten uses of a modem whose estimate is right. They may start with the log, or go on
// until it ends. A GPS may be used with it.
fn Bench.add_burst(edit self, pace: Pace) -> Tail {
  var rng = random.new(@seed + (2 << 40))
  (beat, least) = (@beat(), max(40, (5.0 * @noise).to_int_clamped()))
  (length, power) = (rng.between(2 * beat, 6 * beat), rng.between(least, 400))
  longest_pause = match pace {
    :back_to_back => 2 * @period
    :within_the_tail => length
    :uneven => length * 3 / 2
  }

  var uses = List<(Int, Int)>(), end = 0
  for at in 0..rng.between(2, 10) {
    start = if at == 0 { 0 } else { end + rng.between(1, longest_pause) }
    end = start + rng.between(beat, 2 * beat)
    uses.push((start, end))
  }

  shift = [0, @length - end - rng.between(2 * beat, length)][..].get(rng.below(6))
    else rng.between(3 * beat, 114 * beat - end - length)
  uses = uses.map(((from, to)) => (from + shift, to + shift))
  cost = power + rng.below(4) * 150
  for (name, adds) in [("modem", cost), ("gps", 60)][..rng.between(1, 2)] {
    @state(name, "rest", 10, 10)
    @state(name, "on", 10 + adds, 10 + adds)
    for (from, to) in uses { @use(name, "on", from, to) }
  }

  Tail { uses, length, power }
}

test "a tail changes no cost or verdict, however closely the uses follow each other" {
  set_time_limit(120s)
  var bench = phone(each(0..seeds), [100])
  tail = bench.add_burst(each(Pace.all))
  expect Trial(bench, none, tail).faults() == []
}

test "a lock that's taken with a burst's first use changes no cost or verdict" {
  set_time_limit(120s)
  var bench = phone(each(0..seeds), [100])
  tail = bench.add_burst(:within_the_tail)
  end = min(tail.uses[tail.uses.size - 1].1 + tail.length, bench.length)
  expect Trial(bench, Lock { start: tail.uses[0].0, end, power: tail.power }).faults() == []
}

// How a worker's uses go with a modem's, and which of the two has the tail.
type Script = in_the_tail | later_in_the_tail | with_its_own_tail

// Adds three to five uses of a modem, each followed by the same work. If the work's estimate may be
// wrong, there's one more use of it, well after those.
fn Bench.add_work(edit self, script: Script, is_estimate_right: Bool) -> Tail {
  var rng = random.new(@seed + (7 << 40)), uses = List<(Int, Int)>(), work = List<(Int, Int)>()
  (beat, least) = (@beat(), max(40, (5.0 * @noise).to_int_clamped()))
  (cost, power) = (rng.between(100, 900), rng.between(least, 400))
  delay = if script == :later_in_the_tail { rng.between(beat, 3 * beat) } else { 0 }
  (busy, left) = (rng.between(beat, 4 * beat), rng.between(beat, 4 * beat))
  estimate = if is_estimate_right { cost } else { [cost / 2, cost + power][rng.below(2)] }
  has_own_tail = script == :with_its_own_tail
  @state("modem", "rest", 10, 10)
  @state("modem", "on", 500, 500)
  @state("worker", "rest", 10, 10)
  @state(
    "worker",
    "on",
    estimate,
    if has_own_tail and not is_estimate_right { cost + power } else { cost },
  )
  var start = rng.between(3 * beat, 10 * beat)
  for _ in 0..rng.between(3, 5) {
    end = start + rng.between(beat, 3 * beat)
    uses.push((start, end))
    work.push((end + delay, end + delay + busy))
    start = end + delay + busy + left + rng.between(2 * beat, 5 * beat)
  }

  if not is_estimate_right { work.push((105 * beat, 105 * beat + busy)) }
  for (from, to) in uses { @use("modem", "on", from, to) }
  for (from, to) in work { @use("worker", "on", from, to) }
  if has_own_tail { return Tail { uses: work, length: left, power } }
  Tail { uses, length: delay + busy + left, power }
}

test "a tail goes to the right state, if the estimate or another use of the work in it says which" {
  set_time_limit(120s)
  var bench = phone(each(0..seeds / 2), [100])
  tail = bench.add_work(each(Script.all), is_estimate_right: each(true, false))
  expect Trial(bench, none, tail).faults() == []
}

// Adds two or three sensors that run together, and returns when they really do. The log has each
// within half a second of the one before it, so the first and the third may be further apart.
fn Bench.add_sensors(edit self) -> List<(Int, Int)> {
  var rng = random.new(@seed + (3 << 40)), uses = List<(Int, Int)>()
  var start = rng.between(5, 50) * @beat() + 7 * @beat() / 2
  for _ in 0..rng.between(2, 4) {
    end = start + rng.between(3, 5) * @beat()
    uses.push((start, end))
    start = end + rng.between(8, 10) * @beat()
  }

  var logged = copy uses
  reach = [50, 500][rng.below(2)]
  for at in 0..rng.between(2, 3) {
    // All of their power comes and goes with the first.
    @state("sensor{at}", "rest", 0, 0)
    @state("sensor{at}", "on", if at == 0 { 300 } else { 0 }, if at == 0 { 300 } else { 0 })
    for (from, to) in logged { @use("sensor{at}", "on", from, to) }
    logged = logged.map(((from, to)) => {
      (from + rng.between(-reach, reach), to + rng.between(-reach, reach))
    })
  }

  uses
}

fn Bench.sensor_states(self) -> List<Int> {
  List.filled_by(3, at => @profile().find("sensor{at}", "on")).filter_map(state => state)
}

test "states that run together share one true cost and any tail, however they're logged" {
  set_time_limit(120s)
  var bench = phone(each(0..seeds), [100])
  uses = bench.add_sensors()
  tail: Tail? = each(none, Tail { uses, length: 4 * bench.beat(), power: 200 })
  trial = Trial(bench, none, tail)
  states = bench.sensor_states()
  rows = trial.run.results.findings.filter(row => row.states.any(state => states.has(state)))
  expect rows.size == 1 and states.all(state => rows[0].states.has(state))
  together = bench.log().timeline.spans_where(mix => states.all(state => mix.has(state)))
  time = together.sum(span => bench.measured(span.start / 1000, span.end / 1000))
  expect (rows[0].time / 1000 - time).abs() <= 2 * bench.period * uses.size
  expect trial.run.results.lingering.all(stage => stage.after.map(step => step.0) == states)
  expect trial.faults() == []
}

// How the recording differs from one that shows every marker.
type Mishap = nothing | weak_markers | only_the_middle | another_run

// Five minutes in which a processor and a radio keep making pulses about as wide as the markers.
fn busy_phone(seed: Int, marker_power: Int) -> Bench {
  var rng = random.new(seed)
  var bench = Bench { length: 300_000, period: [50, 100][rng.below(2)], seed, noise: 5.0 }
  for start in [1000, 4000, 293_000, 297_000] {
    from = start + rng.below(900)
    to = from + rng.between(700, 1500)
    bench.use("marker", "on", from, to)
    bench.draw(from, to, marker_power)
  }

  for (name, power, longest_pause) in [("cpu", 600, 4000), ("radio", 800, 30_000)] {
    bench.state(name, "rest", 10, 10)
    bench.state(name, "on", power * [50, 100, 300][rng.below(3)] / 100, power)
    var start = 8000
    while start < 288_000 {
      end = start + rng.between(300, 2000)
      bench.use(name, "on", start, end)
      start = end + rng.between(500, longest_pause)
    }
  }

  bench
}

test "a busy phone gets a report just if its markers are in the recording" {
  set_time_limit(120s)
  (seed, mishap) = (each(0..60), each(Mishap.all))
  bench = busy_phone(seed, 1500)
  recorded = match mishap {
    :nothing => bench.meter()
    :weak_markers => busy_phone(seed, 300).meter()
    :only_the_middle => Bench { ..bench, gaps: [(-2000, 8000), (290_000, 303_000)] }.meter()
    :another_run => busy_phone(seed + 1000, 0).meter()
  }

  start: Int? = analysis.analyze(bench.profile(), bench.log(), recorded, Settings {}).timeline
      .span().start catch align.NotAligned(_) {
    none
  }

  if mishap == :nothing {
    expect start is some(time) and (time - bench.meter_time(0)).abs() <= 1000 * bench.period
  } else {
    expect start is none
  }
}
