// Phones that the tests of several subjects start from.
import /src/bench { Bench }

// A minute in which the screen and the processor are used, partly at the same time.
pub fn screen_and_cpu() -> Bench {
  var bench = Bench(60_000)
  bench.state("screen", "off", 0, 0)
  bench.state("screen", "on", 300, 420)
  bench.state("cpu", "idle", 20, 20)
  bench.state("cpu", "busy", 600, 600)
  bench.use("screen", "on", 5000, 20_000)
  bench.use("screen", "on", 40_000, 45_000)
  bench.use("cpu", "busy", 15_000, 25_000)
  bench.use("cpu", "busy", 48_000, 52_000)
  bench
}

// What each of its groups really adds.
pub const screen_and_cpu_costs: List<Text> = [
  "base 20", "marker on 2000", "screen on 420", "cpu busy 580",
]

// The radio's uses end at these times, and its tail is cut short by the next use.
pub fn with_radio(take bench: Bench, ends: [Int], tail_length: Int) -> Bench {
  bench.state("radio", "idle", 10, 10)
  bench.state("radio", "active", 700, 700)
  for at, end in ends {
    bench.use("radio", "active", end - 1000, end)
    bench.draw(end, min(end + tail_length, (ends.get(at + 1) else Int.max_value()) - 1000), 350)
  }

  bench
}

// Two minutes with a screen that draws 300 mW for five seconds from each of these times.
pub fn screen_at(starts: [Int], estimate: Int) -> Bench {
  var bench = Bench { ..Bench(120_000), period: 100 }
  bench.state("cpu", "idle", 30, 30)
  bench.state("screen", "off", 0, 0)
  bench.state("screen", "on", estimate, 300)
  for start in starts { bench.use("screen", "on", start, start + 5000) }
  bench
}

// The screen draws more than the phone thinks, and the radio and the GPS are only used together.
// Power lingers after them, and something unlogged draws power for three seconds.
pub fn untidy_phone() -> Bench {
  var bench = Bench { ..Bench(40_000), period: 100, gaps: [(8100, 9000)] }
  bench.state("screen", "off", 0, 0)
  bench.state("screen", "on", 300, 420)
  bench.state("screen", "dim", 100, 100)
  bench.state("radio", "idle", 20, 20)
  bench.state("radio", "active", 600, 600)
  bench.state("gps", "off", 0, 0)
  bench.state("gps", "on", 50, 60)
  bench.use("screen", "on", 5000, 15_000)
  bench.draw(17_000, 19_000, 250)
  bench.draw(26_000, 28_000, 250)
  bench.draw(30_000, 33_000, 150)
  for (component, state) in [("radio", "active"), ("gps", "on")] {
    bench.use(component, state, 12_000, 17_000)
    bench.use(component, state, 24_000, 26_000)
  }

  bench
}

// A phone that a script drives, on a meter with one sample a second. So far it only has its markers
// and an idle processor, which is expected to draw 30 mW.
pub fn scripted_phone(length: Int = 110_000, idle: Int = 30, second_marker: Int? = none) -> Bench {
  var bench = Bench { length, period: 1000, offset: 2000 }
  start = second_marker else length - 11_000
  bench.mark(3000, 7000)
  bench.mark(start, start + 6000)
  bench.state("cpu", "idle", 30, idle)
  bench
}

// A script that tries one component after another. Its estimates are right.
pub fn screen_then_gps() -> Bench {
  var bench = scripted_phone()
  bench.switched("screen", 300)
  bench.switched("gps", 60)
  for start in [11_000, 26_000, 36_000] { bench.use("screen", "on", start, start + 6000) }
  for start in [52_000, 66_000] { bench.use("gps", "on", start, start + 6000) }
  bench
}

// A screen that draws 420 mW where the phone expects 300, and a marker at 3 s and at this time.
pub fn bright_screen(second_marker: Int = 99_000) -> Bench {
  var bench = scripted_phone(second_marker: second_marker)
  bench.state("screen", "off", 0, 0)
  bench.state("screen", "on", 300, 420)
  for (start, end) in [(22_000, 28_000), (40_000, 47_000), (61_000, 69_000)] {
    bench.use("screen", "on", start, end)
  }

  bench
}

// A script that sends requests of four seconds each. The radio draws 450 mW more during a request
// than just after it.
pub fn requests(starts: [Int], estimate: Int, screen_power: Int = 300) -> Bench {
  var bench = scripted_phone()
  bench.state("screen", "off", 0, 0)
  bench.state("screen", "on", 300, screen_power)
  bench.state("radio", "idle", 0, 0)
  bench.state("radio", "active", estimate, 450)
  for start in [11_000, 26_000] { bench.use("screen", "on", start, start + 6000) }
  for start in starts { bench.use("radio", "active", start, start + 4000) }
  bench
}

// The phone expects 30 mW of its processor at rest, 200 when it's slow and 900 when it's fast, and
// 100 of its screen. These are what they really draw.
pub fn two_speeds(idle: Int, slow: Int, fast: Int, screen: Int) -> Bench {
  var bench = scripted_phone(idle: idle)
  bench.state("cpu", "slow", 200, slow)
  bench.state("cpu", "fast", 900, fast)
  bench.state("screen", "off", 0, 0)
  bench.state("screen", "on", 100, screen)
  for start in [11_000, 53_000] {
    bench.use("screen", "on", start, start + 7000)
    bench.use("cpu", "slow", start + 13_000, start + 20_000)
    bench.use("cpu", "fast", start + 27_000, start + 34_000)
  }

  bench
}

// Two processors that sleep together, and otherwise go once through each pair of their six speeds.
// That's too many combinations to list, so they get one mean cost.
pub data Processors {
  start: Int,
  length: Int = 1000,  // of each pair's use
  pause: Int = 0,
  asleep: Int = 5,
  estimate: Int = 100,  // for each step in speed
  actual: Int = 150,
}

pub fn Processors.add_to(self, edit bench: Bench) {
  for cpu in ["little", "big"] {
    bench.state(cpu, "speed0", @asleep, @asleep)
    for speed in 1..=6 {
      bench.state(cpu, "speed{speed}", @estimate * speed, @actual * speed)
    }
  }

  for at in 0..36 {
    start = @start + (@length + @pause) * at
    bench.use("little", "speed{1 + at / 6}", start, start + @length)
    bench.use("big", "speed{1 + at % 6}", start, start + @length)
  }
}
