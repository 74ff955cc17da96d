// A simulated phone on a meter, whose true costs the tests know. Times are in milliseconds on the
// phone's clock, and powers are in milliwatts.
import random
import ./meter { Meter, Recording, Sample }
import ./phone_log { LogReader, PhoneLog }
import ./profile { Profile }

pub data Listed { component: Text, state: Text, estimate: Int, actual: Int }
data Use { component: Text, state: Text, start: Int, end: Int }
data Extra { start: Int, end: Int, power: Int }

pub data Bench {
  length: Int,  // of the log
  period: Int = 50,
  noise: F64 = 0.0,  // the standard deviation of each sample
  seed: Int = 0,
  offset: Int = 7000,  // how far ahead the meter's clock starts
  drift: F64 = 0.0,
  lead_in: Int = 2000,  // how long the meter runs before and after the log
  gaps: List<(Int, Int)> = [],
  listed: List<Listed> = [],
  is_profile_reversed: Bool = false,
  uses: List<Use> = [],
  extras: List<Extra> = [],
}

// A phone with a marker near each end of its log.
pub fn Bench.new(length: Int) -> Bench {
  var bench = Bench { length }
  bench.mark(1000, 1700)
  bench.mark(length - 2300, length - 1000)
  bench
}

// Lists a state. Its component is in the first of its states whenever it isn't in use.
pub fn Bench.state(edit self, component: Str, state: Str, estimate: Int, actual: Int) {
  @listed.push(Listed { component, state, estimate, actual })
}

// Lists a component that draws nothing when it's off, and whose estimates are right.
pub fn Bench.switched(edit self, component: Str, power: Int, off: Str = "off", on: Str = "on") {
  @state(component, off, 0, 0)
  @state(component, on, power, power)
}

// A component's uses have to be added in order.
pub fn Bench.use(edit self, component: Str, state: Str, start: Int, end: Int) {
  @uses.push(Use { component, state, start, end })
}

// Draws power that the log doesn't mention.
pub fn Bench.draw(edit self, start: Int, end: Int, power: Int) {
  @extras.push(Extra { start, end, power })
}

// Draws each of these powers for a second, one after the other.
pub fn Bench.vary(edit self, start: Int, powers: [Int]) {
  for at, power in powers { @draw(start + 1000 * at, start + 1000 * (at + 1), power) }
}

// A use that starts at this second, and draws `excess` and each of `swings` for a second.
pub fn Bench.use_varying(
  edit self,
  component: Str,
  state: Str,
  second: Int,
  excess: Int,
  swings: [Int],
) {
  @use(component, state, 1000 * second, 1000 * (second + swings.size))
  @vary(1000 * second, swings.map(swing => excess + swing))
}

pub fn Bench.mark(edit self, start: Int, end: Int) {
  @use("marker", "on", start, end)
  @draw(start, end, 2000)
}

fn Bench.profile_rows(self) -> List<Listed> {
  if @is_profile_reversed { @listed.reversed() } else { @listed }
}

pub fn Bench.profile(self) -> Profile {
  var estimates = Profile()
  for each in @profile_rows() {
    estimates.add(each.component, each.state, each.estimate * 1000)
  }

  estimates
}

fn Bench.unused_state(self, component: Str) -> Text {
  @listed.first_where(each => each.component == component)?.state else "off"
}

fn Bench.log_rows(self) -> List<(Int, Text, Text)> {
  var rows = @profile().components.map(component => (0, component, @unused_state(component)))
  for each in @uses {
    rows.push((each.start, each.component, each.state))
    rows.push((each.end, each.component, @unused_state(each.component)))
  }

  rows.push((@length, "marker", "off"))
  rows.sorted_by(row => row.0)
}

pub fn Bench.log(self) -> PhoneLog {
  estimates = @profile()
  var reader = LogReader(estimates)
  for (time, component, state) in @log_rows() {
    reader.add(estimates, time * 1000, estimates.find(component, state) else panic("it's listed"))
  }

  reader.finish() else panic("the log has a length")
}

pub fn Bench.actual(self, component: Str, state: Str) -> Int {
  @listed.first_where(each => each.component == component and each.state == state)?.actual else 0
}

// In microseconds.
pub fn Bench.meter_time(self, time: Int) -> Int {
  (time + @offset) * 1000 + (F64(time * 1000) * @drift).round().to_int_clamped()
}

pub fn Bench.meter(self) -> Meter {
  unused = @profile().components.sum(name => @actual(name, @unused_state(name)))
  var loads = copy @extras
  for each in @uses {
    before = @actual(each.component, @unused_state(each.component))
    power = @actual(each.component, each.state) - before
    loads.push(Extra { start: each.start, end: each.end, power })
  }

  var recording = Recording(), rng = random.new(@seed)
  for time in -@lead_in..=@length + @lead_in by @period {
    var power = unused * 1000 + (rng.normal() * @noise * 1000.0).to_int_clamped()
    for load in loads {
      if load.start <= time < load.end { power += load.power * 1000 }
    }

    if not @gaps.any(((start, end)) => start <= time < end) {
      recording.add(Sample { time: @meter_time(time), power })
    }
  }

  recording.finish() else panic("the meter ran")
}

// The three files, by name.
pub fn Bench.files(self) -> List<(Text, Text)> {
  listed = @profile_rows().map(each => "{each.component},{each.state},{each.estimate}\n")
  rows = @log_rows().map(((time, component, state)) => "{time}e-3,{component},{state}\n")
  samples =
    @meter().samples.map(each => "{each.time}e-6,{each.power else panic("none is lost")}e-3\n")
  [
    ("profile.csv", "component,state,power_mw\n" + listed.join("")),
    ("log.csv", "time_s,component,state\n" + rows.join("")),
    ("meter.csv", "time_s,power_mw\n" + samples.join("")),
  ]
}
