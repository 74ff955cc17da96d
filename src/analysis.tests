import ./bench { Bench }
import ./tests/support/phones { with_radio }
import ./tests/support/runs { Run }

// Each work's state, with its lags in seconds. Every estimate is right.
fn with_work(works: [(Str, Int, Int)], period: Int = 100) -> Bench {
  ends = [20_000, 67_000, 117_000, 165_000]
  var bench = with_radio(Bench { ..Bench(230_000), period }, ends, 16_000)
  for name in Set.of(works.map(work => work.0)) { bench.switched(name, 900, "idle", "busy") }
  for end in ends {
    for (name, from, to) in works { bench.use(name, "busy", end + 1000 * from, end + 1000 * to) }
  }

  bench
}

test "work keeps its right estimate wherever it is in a tail" {
  set_time_limit(120s)
  (start, length) = (each(0..16), each(4, 8, 18))
  bench = with_work([("cpu", start, start + length)])
  run = Run(bench)
  expect run.finds_all_right() and run.periods().is_empty()
  expect run.tails().size == 1
}

// The sample after a logged change isn't fitted, so the tail has to outlast the work by two.
test "work isn't blamed if the tail ends too soon after it for a slow meter to measure" {
  bench = with_work([("cpu", each(0..8), each(12..=14))], period: 1000)
  expect Run(bench).blames_nothing()
}

test "the work in a tail may be several uses, or several states" {
  bench = with_work(each([("cpu", 0, 4), ("cpu", 7, 11)], [("cpu", 0, 5), ("gpu", 5, 11)]))
  run = Run(bench)
  expect run.finds_all_right() and run.tails() == ["radio active 16000 350"]
}

test "the work in a tail may also have a tail of its own" {
  var bench = with_work([("cpu", 0, 8)])
  for end in [28_000, 75_000, 125_000, 173_000] { bench.draw(end, end + 3000, 120) }
  run = Run(bench)
  expect run.finds_all_right()
  expect run.tails().sorted() == ["cpu busy 3000 120", "radio active 16000 350"]
}
