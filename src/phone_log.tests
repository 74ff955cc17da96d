fn sample_profile() -> Profile {
  var estimates = Profile()
  estimates.add("screen", "on", 300)
  estimates.add("screen", "off", 0)
  estimates
}

fn log_of(rows: [(Int, Str, Str)]) -> PhoneLog {
  estimates = sample_profile()
  var reader = LogReader(estimates)
  for (time, component, name) in rows {
    reader.add(estimates, time, estimates.find(component, name) else panic("it's in the profile"))
  }

  reader.finish() else panic("the rows cover some time")
}

test "repeated states and states that last no time leave no trace" {
  log = log_of([
    (0, "screen", "off"),
    (5, "screen", "on"),
    (5, "screen", "off"),
    (7, "screen", "on"),
    (8, "screen", "on"),
    (9, "screen", "on"),
  ])

  estimates = sample_profile()
  shown = log.timeline.stretches.map(stretch => {
    "{stretch.span.start}-{stretch.span.end} {estimates.label(log.timeline.mixes[stretch.mix][1])}"
  })

  expect shown == ["0-7 screen off", "7-9 screen on"]
}

test "a marker lasts through other changes, and needs an end" {
  rows: List<(Int, Str, Str)> = [
    (0, "marker", "on"),
    (1, "screen", "on"),
    (2, "marker", "off"),
    (5, "marker", "on"),
  ]

  first = Span { start: 0, end: 2 }
  expect log_of(rows + [(6, "screen", "off")]).markers == [first]
  expect log_of(rows + [(6, "marker", "off")]).markers == [first, Span { start: 5, end: 6 }]
}

// A component, one of its two states, and the time since the row before in quarters of a second.
data Row { component: Int where 0 <= it < 3, is_on: Bool, wait: Int where 0 <= it <= 4 }

// This works from the rows alone. The marker is component 0.
test "each component is in the state that its rows give, at every time" (rows: List<Row>) {
  (start, quarter) = (each(-700_000, 0, 1_800_000_000_000_000), each(250_000, 250_001))
  var estimates = sample_profile()
  estimates.add("wifi", "off", 0)
  estimates.add("wifi", "on", 80)
  var reader = LogReader(estimates), timed = List<(Int, Int, Int)>(), now = start
  for row in rows {
    state = estimates.find(
      estimates.components[row.component],
      if row.is_on { "on" } else { "off" },
    ) else panic("it's in the profile")
    now += row.wait * quarter
    reader.add(estimates, now, state)
    timed.push((now, row.component, state))
  }

  timeline = (reader.finish() else return).timeline
  expect timeline.span() == Span { start: timed[0].0, end: now }
  expect Set.of(timeline.stretches.map(stretch => stretch.mix)).size == timeline.mixes.size
  for stretch in timeline.stretches {
    for time in stretch.span.start..stretch.span.end by quarter {
      for component, state in timeline.mixes[stretch.mix] {
        own = timed.filter(row => row.1 == component)
        opening = own.first_where(row => component > 0 and row.0 - timed[0].0 <= 1_000_000)?.2
        expected = own.last_where(row => row.0 <= time)?.2
          else opening
          else estimates.find(estimates.components[component], "off")
        expect state == expected
      }
    }
  }
}
