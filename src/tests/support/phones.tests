// Phones that the tests of several subjects start from.
import /src/bench { Bench }

// A phone that a script drives, on a meter with one sample a second. So far it only has its markers
// and an idle processor, which is expected to draw 30 mW.
pub fn scripted_phone(length: Int = 110_000, idle: Int = 30, second_marker: Int? = none) -> Bench {
  var bench = Bench { length, period: 1000, offset: 2000 }
  start = second_marker else length - 11_000
  bench.mark(3000, 7000)
  bench.mark(start, start + 6000)
  bench.state("cpu", "idle", 30, idle)
  bench
}

// Two processors that sleep together, and otherwise go once through each pair of their six speeds.
// That's too many combinations to list, so they get one mean cost.
pub data Processors {
  start: Int,
  length: Int = 1000,  // of each pair's use
  pause: Int = 0,
  asleep: Int = 5,
  estimate: Int = 100,  // for each step in speed
  actual: Int = 150,
}

pub fn Processors.add_to(self, edit bench: Bench) {
  for cpu in ["little", "big"] {
    bench.state(cpu, "speed0", @asleep, @asleep)
    for speed in 1..=6 {
      bench.state(cpu, "speed{speed}", @estimate * speed, @actual * speed)
    }
  }

  for at in 0..36 {
    start = @start + (@length + @pause) * at
    bench.use("little", "speed{1 + at / 6}", start, start + @length)
    bench.use("big", "speed{1 + at % 6}", start, start + @length)
  }
}
