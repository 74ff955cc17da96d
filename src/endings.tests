import ./bench { Bench }

test "only a step down is an ending, and its lull lasts until the component changes" {
  var bench = Bench { length: 100 }
  bench.state("radio", "off", 0, 0)
  bench.state("radio", "idle", 20, 20)
  bench.state("radio", "active", 600, 600)
  bench.use("radio", "idle", 10, 20)
  bench.use("radio", "active", 20, 30)
  bench.use("radio", "idle", 30, 50)
  bench.use("marker", "on", 40, 60)
  estimates = bench.profile()
  rests = estimates.cheapest_states(_ => true)
  found = find(bench.log().timeline, rests, step => estimates.is_cheaper(step.to, step.from))
  expect found.map(each => (estimates.label(each.from), each.lulls)) == [
    ("marker on", [Span { start: 60_000, end: 100_000 }]),
    ("radio active", [Span { start: 30_000, end: 50_000 }]),
    ("radio idle", [Span { start: 50_000, end: 100_000 }]),
  ]
}
