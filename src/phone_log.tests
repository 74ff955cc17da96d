fn sample_profile() -> Profile {
  var estimates = Profile()
  estimates.add("screen", "on", 300)
  estimates.add("screen", "off", 0)
  estimates
}

fn log_of(rows: [(Int, Str, Str)]) -> PhoneLog {
  estimates = sample_profile()
  var reader = LogReader(estimates)
  for (time, component, name) in rows {
    reader.add(estimates, time, estimates.find(component, name) else panic("it's in the profile"))
  }

  reader.finish() else panic("the rows cover some time")
}

test "repeated states and states that last no time leave no trace" {
  log = log_of([
    (0, "marker", "off"),
    (5, "screen", "on"),
    (5, "screen", "off"),
    (7, "screen", "on"),
    (8, "screen", "on"),
    (9, "screen", "on"),
  ])

  estimates = sample_profile()
  shown = log.timeline.stretches.map(stretch => {
    "{stretch.span.start}-{stretch.span.end} {estimates.label(log.timeline.mixes[stretch.mix][1])}"
  })

  expect shown == ["0-7 screen off", "7-9 screen on"]
}

test "a marker lasts through other changes, and needs an end" {
  rows: List<(Int, Str, Str)> = [
    (0, "marker", "on"),
    (1, "screen", "on"),
    (2, "marker", "off"),
    (5, "marker", "on"),
  ]

  first = Span { start: 0, end: 2 }
  expect log_of(rows + [(6, "screen", "off")]).markers == [first]
  expect log_of(rows + [(6, "marker", "off")]).markers == [first, Span { start: 5, end: 6 }]
}
