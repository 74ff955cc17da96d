// Phones whose states vary with their work. Times are in seconds, and powers are in milliwatts.
import random
import /src/bench { Bench }
import ./support/phones { Processors }
import ./support/runs { Run, whole_milliwatts, whole_seconds }

// The screen is allowed 90 mW either way, and a busy processor 150. The others are steady.
fn phone() -> Bench {
  var bench = Bench { length: 300_000, period: each(100, 1000), offset: 2000 }
  bench.mark(3000, 7000)
  bench.mark(289_000, 295_000)
  for (name, rest, power) in [
    ("cpu", 30, 630),
    ("screen", 0, 300),
    ("radio", 0, 700),
    ("gps", 0, 60),
  ] {
    bench.state(name, "off", rest, rest)
    bench.state(name, "on", power, power)
  }

  bench
}

fn Bench.on(edit self, name: Str, start: Int, end: Int, excess: Int = 0) {
  @use(name, "on", 1000 * start, 1000 * end)
  @add(start, end, excess)
}

fn Bench.add(edit self, start: Int, end: Int, power: Int) { @draw(1000 * start, 1000 * end, power) }

// Uses the screen for 20 s in every 40, from 20 s on.
fn Bench.screen(edit self, excesses: [Int]) {
  for at, excess in excesses { @on("screen", 20 + 40 * at, 40 + 40 * at, excess) }
}

test "a varying state costs its mean, though its uses are at the ends of the allowance" {
  var bench = phone()
  bench.screen(each([90, -90, 90, -90], [-30, -30, -30, 90], [30, 30, 30, -90]))
  run = Run.varying(bench)
  expect run.costs() == [30, 300] and run.lists_nothing()
}

test "power is listed where it's a drain's worth outside the allowance, and else counts as cost" {
  var bench = phone()
  bench.screen([0, 0, 0, 0])
  bench.add(25, 28, 105)
  bench.add(30, 33, -105)
  bench.add(65, 68, 120)
  bench.add(105, 108, -120)
  run = Run.varying(bench)
  expect run.costs() == [30, 300] and run.rough_periods() == [(65, 68, 120), (105, 108, -120)]
}

test "the allowances of rows that are active together add up" {
  var bench = phone()
  bench.screen([0, 0, 0, 0])
  for start in [24, 64, 200] { bench.on("cpu", start, start + 14) }
  bench.add(26, 29, 235)
  bench.add(31, 34, -235)
  bench.add(68, 71, 300)
  run = Run.varying(bench)
  expect run.costs() == [30, 630, 300] and run.rough_periods() == [(68, 71, 300)]
}

test "a resting state has no allowance" {
  var bench = phone()
  bench.screen([0, 0, 0, 0])
  bench.add(200, 205, 25)
  expect Run.varying(bench, "cpu=100,screen=100").rough_periods() == [(200, 205, 25)]
}

test "a state with a wide allowance doesn't push one with a narrow allowance out of it" {
  var bench = phone()
  bench.screen([80, 80, 80, -80, -80, -80])
  bench.on("gps", 15, 125)
  run = Run.varying(bench, "screen=30,gps=10")
  expect run.lists_nothing() and run.costs() is [30, 296..=304, 56..=64]
}

test "a mean row takes its states' largest percentage of what it adds" {
  var bench = Bench { ..phone(), period: 100 }
  Processors {
    start: 20_000,
    length: 5000,
    pause: 2000,
    asleep: 0,
    estimate: 50,
    actual: 50,
  }.add_to(edit bench)

  for at in 0..36 { bench.vary(21_000 + 7000 * at, [70, -70]) }
  run = Run.varying(bench, "little=5,big=20")
  row = run.results.findings[2]
  expect row.is_pool and row.allowance == 70_000 and run.excesses(2) == List.filled(36, 0)
  expect run.lists_nothing() and row.verdict == :right
}

test "a steady state's cost owes nothing to its time beside a varying one" {
  var bench = phone()
  bench.screen([80, -80, 0, 0])
  bench.on("gps", 18, 44)
  run = Run.varying(bench)
  expect run.costs() == [30, 300, 60] and run.lists_nothing()
  expect run.results.findings[3].margin is some(margin) and margin < 50  // printed as 0.0
}

type Excess = Int where -45 <= it <= 45
type Excesses = List<Excess> where 1 <= it.size <= 6

test "equal uses get three standard errors as their margin, if there are four" (given: Excesses) {
  var bench = phone()
  bench.screen(given.map(each => Int(each)))
  run = Run.varying(bench, "screen=50")
  count = F64(given.size)
  mean = given.sum(each => F64(each)) / count
  deviation = (given.sum(each => (F64(each) - mean).powi(2)) / (count - 1.0)).sqrt()
  row = run.results.findings[2]
  expect F64(row.corrected).is_near(1000.0 * (300.0 + mean), 1.0) and run.lists_nothing()
  if given.size < 4 {
    expect row.margin is none and row.verdict == :unsure
  } else {
    expect row.margin is some(margin)
      and F64(margin).is_near(3000.0 * deviation / count.sqrt(), 1.0)
  }
}

test "a cost is the mean over time, and a long use is several measurements on either clock" {
  var bench = Bench { ..phone(), period: 100, drift: each(0.0, -0.0009) }
  bench.on("screen", 20, 80, excess: 20)
  bench.add(50, 80, 10)
  bench.on("screen", 100, 159, excess: -30)
  bench.on("screen", 200, 210, excess: 27)
  run = Run.varying(bench)
  expect run.costs() == [30, 300] and run.excesses(2) == [20, 30, -30, 27]
}

test "a steady state that's only used beside a varying one is judged by its measurements" {
  var bench = phone()
  bench.screen([0, 0, 0, 0])
  for at, excess in [-15, 5, 15, -5] { bench.on("gps", 25 + 40 * at, 35 + 40 * at, excess) }
  run = Run.varying(bench)
  expect run.costs() == [30, 300, 60] and run.margin(3) == 194 and run.excesses(0) is none
}

test "measurements that all fall in one use of a varying state get no right estimate blamed" {
  var bench = phone()
  bench.on("screen", 20, 70, excess: 60)
  for at, excess in [-30, 30, -20, 20, 0][..each(1, 5)] {
    bench.on("screen", 100 + 30 * at, 120 + 30 * at, excess)
  }

  for start in 21..69 by 12 { bench.on("gps", start, start + 11) }
  gps = Run.varying(bench).results.findings[3]
  expect gps.excesses is some([_, _, _, _]) and gps.verdict == :unsure
}

test "a state that's mostly in unexplained periods has no margin, however many uses it has" {
  var bench = phone()
  bench.screen([0, 0, 0, 0])
  for start in [22, 62, 102, 142] {
    bench.vary(1000 * start, [900, 1400, 700, 500, -250, -250, -250, -250, -250, -250, 600, 1500])
  }

  expect Run.varying(bench).margin(2) is none
}

test "a baseline that's only measured beside varying states is exact, and has measurements" {
  var bench = phone()
  bench.on("screen", 0, 3)
  bench.on("screen", 7, 150)
  bench.on("cpu", 100, 289)
  bench.on("cpu", 295, 300)
  run = Run.varying(bench, "screen=1,cpu=100")
  expect run.results.findings.map(row => row.corrected) == [30_000, 2_000_000, 630_000, 300_000]
  expect run.excesses(0) == List.filled(10, 0) and run.margin(0) == 0
}

test "a drain that's only in varying time, and within the allowance, counts in the cost" {
  var bench = Bench { ..phone(), period: 100 }
  bench.screen([0, 0, 0, 0])
  bench.add(25, 35, 40)
  run = Run.varying(bench)
  expect run.costs() == [30, 305] and run.lists_nothing()
}

test "a drain through varying uses moves no cost, and stays a drain if they run low" {
  var bench = phone()
  bench.screen([60, -60, -60, 60])
  bench.add(50, 125, 25)
  run = Run.varying(bench)
  expect run.costs() == [30, 300] and run.rough_periods() == [(50, 125, 25)]
  expect run.excesses(2) == [60, -60, -60, 60]
}

test "a drain that's stronger on one side of a use is one period, and leaves that use out" {
  var bench = phone()
  bench.screen([10, 0, -10, 0, 0])
  (start, end) = each((45, 90), (57, 97), (42, 83))
  bench.add(start, end, 40)
  bench.add(70, end, 40)
  run = Run.varying(bench)
  expect run.costs() == [30, 300] and run.excesses(2) == [10, -10, 0, 0]
  expect run.rough_periods() is [(from, to, _)] and (from, to) == (start, end)
}

test "a drain that's last seen before the varying time that ends the log is listed only so far" {
  var bench = Bench { ..phone(), period: 100 }
  bench.screen([10, -10, 10, -10])
  bench.on("screen", 250, 300)
  bench.add(200, each(250, 270, 300), 40)
  run = Run.varying(bench)
  expect run.costs() == [30, 300] and run.rough_periods() == [(200, 250, 40)]
  expect run.excesses(2) == [10, -10, 10, -10]
}

test "a long stretch that's left out takes no margin from the other rows" {
  var bench = phone()
  bench.on("screen", 40, 270)
  bench.add(30, 100, 40)
  run = Run.varying(bench)
  expect run.margin(0) == 0 and run.excesses(2) == []
}

test "a drain that's too strong to hide is followed into a use, which is still measured" {
  var bench = phone()
  bench.screen([0, 0, 0, 0])
  bench.on("gps", 70, 76)
  bench.add(65, 90, 400)
  run = Run.varying(bench)
  expect run.costs() == [30, 300, 60] and run.rough_periods() == [(65, 90, 400)]
  expect run.excesses(2) == [0, 0, 0, 0]
}

test "a drain is followed through time that varies too little to hide it" {
  var bench = Bench { ..phone(), period: 100 }
  bench.screen([10, -10, 0, 10, -10])
  bench.on("gps", 15, 250)
  bench.add(50, 110, 40)
  run = Run.varying(bench, "screen=30,gps=10")
  expect run.costs() == [30, 300, 60] and run.rough_periods() is [(50, 100, _)]
}

test "a drain isn't blamed on a steady state that's only switched while another varies" {
  var bench = phone()
  bench.screen([0, 0, 0, 0, 0, 0])
  for (start, end) in [(30, 44), (110, 150), (190, 230)] { bench.on("gps", start, end) }
  bench.add(85, 250, 40)
  run = Run.varying(bench)
  expect run.costs() == [30, 300, 60] and run.rough_periods() == [(85, 250, 40)]
}

test "a lock that the uses beside it plainly don't have leaves neither out" {
  var bench = phone()
  bench.screen([0, 0, 0, 0])
  for start in [76, 100] {
    bench.vary(1000 * start, [-50, -50, 50, 50][..].map(each => if start == 76 {
      each
    } else {
      -each
    }))
  }

  bench.add(80, 100, 150)
  run = Run.varying(bench)
  expect run.rough_periods() is [(_, _, 150)] and run.excesses(2) is some([_, _, _, _])
}

test "a drain over a steady state's only time without variation isn't taken for its cost" {
  var bench = phone()
  bench.screen([0, 0, 0, 0])
  for (start, end) in [(25, 35), (65, 75), (105, 115), (170, 176)] { bench.on("gps", start, end) }
  bench.add(170, 176, 400)
  run = Run.varying(bench)
  expect run.costs() == [30, 300, 60] and run.rough_periods() is [(170 | 171, 175 | 176, 400)]
}

test "a gap splits a drain that runs through varying time, and moves no cost" {
  var bench = Bench { ..phone(), gaps: [(68_000, 72_000)] }
  bench.screen([10, 0, -20, 10])
  bench.add(50, 90, 40)
  run = Run.varying(bench)
  expect run.rough_periods() is [(50, 67 | 68, 40), (72, 90, 40)]
    and run.excesses(2) is some([_, _, _, _])
  expect run.costs() == [30, 300]
}

test "a stretch of varying time goes on from one row to the next" {
  var bench = phone()
  bench.screen([0, 0, 0, 0, 0])
  for start in [80, 225, 240, 255, 270] { bench.on("cpu", start, start + 10) }
  (end, seen_until, count) = each((95, 95, 5), (65, 60, 4), (85, 60, 4))
  bench.add(50, end, 40)
  run = Run.varying(bench)
  expect run.rough_periods() is [(50, to, 40)] and (to == seen_until or to == seen_until - 1)
  expect run.costs() == [30, 630, 300] and [2, 3].all(row => run.excesses(row)?.size == count)
}

// The same recording could be one lock that runs through the uses, at a cost of 260.
test "locks that fill a varying state's pauses get no right estimate called wrong" {
  var bench = phone()
  bench.screen([5, -5, 5, -5, 5, -5])
  for start in 40..220 by 40 { bench.add(start, start + 20, 40) }
  run = Run.varying(bench)
  expect run.costs() == [30, 300] and run.results.findings[2].verdict == :unsure
  expect run.rough_periods().map(each => each.2) == [40, 40, 40, 40, 40]
}

test "locks in a varying state's pauses are one lock if the estimate fits that, or fits neither" {
  var bench = phone()
  cost = each(300, 200)
  bench.screen([5, -5, 5, -5, 5, -5][..].map(excess => cost - 300 + excess))
  bench.add(30, 230, 40)
  run = Run.varying(bench)
  expect run.costs() == [30, cost] and run.rough_periods() is [(_, _, 40)]
}

// Uses the radio for 4 s, and adds a tail of 6 s.
fn Bench.radio(edit self, starts: [Int], tail: Int) {
  for start in starts {
    @on("radio", start, start + 4)
    @add(start + 4, start + 10, tail)
  }
}

test "a tail under a varying state is listed if it's outside the allowance" {
  var bench = phone()
  bench.screen([0, 0, 0, 0, 0, 0])
  power = each(180, 400)
  bench.radio([22, 62, 102, 142], power)
  for start in [26, 33, 66, 73, 106, 113] { bench.vary(1000 * start, [0, 25, -25, 0]) }
  run = Run.varying(bench)
  expect run.rough_tails() == [(6, power)] and run.rough_periods() == []
}

test "variation that follows each ending isn't a tail, though it steps by twice the allowance" {
  var bench = phone()
  bench.screen([0, 0, 0, 0])
  bench.radio([22, 62, 102, 142], 85)
  for start in [32, 72, 112, 152] { bench.add(start, start + 6, -85) }
  expect Run.varying(bench).lists_nothing()
}

test "a tail that's seen while nothing varies also counts where the allowance hides it" {
  var bench = phone()
  bench.screen([20, -20, 20, -20])
  bench.radio([22, 62, 102, 142, 200, 240], 50)
  run = Run.varying(bench)
  expect run.rough_tails() == [(6, 50)]
    and run.rough_periods() == []
    and run.costs()[..2] == [30, 300]
  expect run.results.lingering[0].count == 6
}

test "a tail that's outside the allowance is found in noise, though the lulls go on at rest" {
  var bench = Bench { ..phone(), period: 100, noise: 5.0, seed: each(0..5) }
  bench.screen([0, 0, 0, 0, 0, 0])
  bench.radio([22, 62, 102], 160)
  run = Run.varying(bench)
  expect run.rough_tails() is [(6, 158..=162)] and run.rough_periods() == []
}

test "a tail is found though a varying state runs low as it starts" {
  var bench = phone()
  bench.screen([0, 0, 0, 0])
  bench.radio([33, 73, 113], 50)
  for start in [24, 64, 104] {
    bench.add(start, start + 3, 80)
    bench.add(start + 13, start + 16, -80)
  }

  for end in [43, 83, 123] { bench.add(end, end + 4, 50) }
  run = Run.varying(bench)
  expect run.rough_tails() == [(10, 50)] and run.rough_periods() == []
}

test "a varying state's own tail is listed, though it's less than that state's allowance" {
  var bench = phone()
  bench.radio([20, 50, 80, 110], 30)
  for start in [21, 51, 81, 111] { bench.vary(1000 * start, [100, -100]) }
  run = Run.varying(bench, "radio=20")
  expect run.rough_tails() == [(6, 30)] and run.rough_periods() == [] and run.costs() == [30, 700]
}

// Uses the radio five times for 6 s, with pauses of 5 s. Extra power lasts until 8 s after that.
fn burst(cost: Int, estimate: Int, extra: Int) -> Bench {
  var bench = Bench { ..phone(), period: 100 }
  bench.state("modem", "off", 0, 0)
  bench.state("modem", "on", estimate, cost - extra)
  for at, excess in [10, -10, 0, 10, -10] { bench.on("modem", 50 + 11 * at, 56 + 11 * at, excess) }
  bench.add(50, 108, extra)
  bench
}

test "the estimate settles a varying state's tie, whether or not the allowance hides the power" {
  extra = each(100, 400)
  tailed = Run.varying(burst(700, 700, extra), "modem=20")
  expect tailed.rough_tails() == [(8, extra)]
    and tailed.rough_periods() == []
    and tailed.costs() == [30, 700]

  locked = Run.varying(burst(700, 700 - extra, extra), "modem=20")
  expect locked.rough_tails() == [] and locked.rough_periods() is [(50 | 56, 108, _)]
  expect locked.results.findings[2].verdict == :right

  unsettled = Run.varying(burst(700, 2000, extra), "modem=20").results.findings[2]
  expect unsettled.other_cost is some(other)
    and whole_milliwatts(other.power) == 700
    and unsettled.margin is none
}

test "a burst's tail is found though the allowance hides its first pause, or its end" {
  var bench = burst(700, 700, 100)
  bench.screen([0])
  (start, end) = each((45, 63), (104, 120))
  bench.on("screen", start, end)
  run = Run.varying(bench, "modem=20,screen=50")
  expect run.rough_tails() is [(_, 100)] and run.rough_periods() == []
  expect run.results.findings[3].verdict is not :too_low | :too_high
}

// Anything may vary by up to its allowance, from second to second or for many seconds at a time.
// Each mix of states is kept at its mean, so the true costs are known exactly.
fn phone_within_allowances(seed: Int) -> (Bench, Text) {
  var rng = random.new(seed), bench = Bench { length: 200_000, period: 1000, offset: 2000 }
  for (start, end) in [(3000, 7000), (189_000, 195_000)] {
    bench.mark(start, end)
    bench.draw(start, end, 18_000)
  }

  var items = List<Text>(), allowed = Map<Int, Int>()
  for name in ["cpu", "screen", "radio"][..rng.between(1, 3)] {
    (percentage, count) = ([1, 10, 30, 100][rng.below(4)], rng.between(1, 2))
    items.push("{name}={percentage}")
    bench.state(name, "off", 10, 10)
    for level in 0..count {
      adds = [60, 300, 900][rng.below(3)] + 20 * level
      bench.state(name, "on{level}", 10 + adds, 10 + adds)
      allowed[bench.listed.size + 1] = adds * percentage / 100
    }

    (longest_use, longest_pause) = ([8, 20, 80][rng.below(3)], [4, 10, 40][rng.below(3)])
    var start = rng.between(8, 40)
    while start < 180 {
      end = min(start + rng.between(3, longest_use), 185)
      bench.use(name, "on{rng.below(count)}", 1000 * start, 1000 * end)
      start = end + rng.between(0, longest_pause)
    }
  }

  timeline = bench.log().timeline
  for mix, states in timeline.mixes {
    // The meter's first and last second in each stretch aren't fitted.
    seconds = timeline.stretches.filter(each => each.mix == mix).flat_map(each => {
      List.filled_by(max(each.span.length() / 1_000_000 - 2, 0), at => {
        each.span.start / 1_000_000 + 1 + at
      })
    })

    allowance = states.sum(state => allowed.get(state) else 0)
    var left = seconds[..]
    while left.size >= 2 {
      half = rng.between(1, [1, left.size / 2][rng.below(2)])
      excess = [allowance, -allowance, rng.between(-allowance, allowance)][rng.below(3)]
      for at, second in left[..2 * half] {
        bench.add(second, second + 1, if at < half { excess } else { -excess })
      }

      left = left[2 * half..]
    }
  }

  (bench, items.join(","))
}

test "power that stays within the allowance is never listed, and the costs are its means" {
  set_time_limit(120s)
  (bench, list) = phone_within_allowances(each(0..1000))
  run = Run.varying(bench, list)
  expect run.lists_nothing()
  for row in run.results.findings {
    expect (row.corrected - (row.estimate else continue)).abs() <= 10
  }
}

// Ten minutes in which a screen, a processor and a radio each stray by up to 25% from second to
// second. The screen's estimate is 200 mW too low, and the processor's 270 too high.
fn ten_minutes(seed: Int) -> Bench {
  var rng = random.new(seed)
  var bench = Bench { length: 600_000, period: 250, noise: 3.0, seed, offset: 2000 }
  for (start, end) in [(3000, 7000), (589_000, 595_000)] {
    bench.mark(start, end)
    bench.draw(start, end, 4000)
  }

  for (name, estimate, actual, longest) in [
    ("screen", 220, 420, 80),
    ("cpu", 900, 630, 15),
    ("radio", 700, 700, 10),
  ] {
    bench.state(name, "off", 10, 10)
    bench.state(name, "on", estimate, actual)
    var start = rng.between(10, 40)
    while start < 570 {
      end = min(start + rng.between(4, longest), 580)
      bench.on(name, start, end)
      reach = (actual - 10) / 4
      bench.vary(1000 * start, List.filled_by(end - start, _ => rng.between(-reach, reach)))
      start = end + rng.between(15, 50)
    }
  }

  bench
}

const with_room = "screen=35,cpu=35,radio=35"

test "a working phone's wrong estimates are reported, with no false periods" {
  set_time_limit(120s)
  run = Run.varying(ten_minutes(each(0..60)), with_room)
  expect run.results.findings[2..].map(row => row.verdict)
    is [:too_low, :too_high, :right | :unsure]
  expect run.lists_nothing()
}

test "a lock on a working phone is one period, and gets no right estimate called wrong" {
  set_time_limit(120s)
  var bench = ten_minutes(each(0..60))
  rests = bench.profile().cheapest_states(_ => true)
  resting =
    bench.log().timeline.spans_where(mix => mix == rests).filter(span => span.length() >= 4_000_000)
  (start, end) = (
    whole_seconds(resting[resting.size / 3].start) + 2,
    whole_seconds(resting[2 * resting.size / 3].end) - 2,
  )
  bench.add(start, end, each(40, 150, 600))
  run = Run.varying(bench, with_room)
  expect run.results.findings[2..].map(row => row.verdict)
    is [:too_low, :too_high, :right | :unsure]
  expect run.rough_periods() is [(from, to, _)]
    and (from, to) == (start, end)
    and run.rough_tails() == []
}
