import ./bench { Bench }

fn sliced(bench: Bench) -> Sliced {
  cut(Bench { ..bench, offset: 0 }.meter(), bench.log().timeline, 10_000)
}

test "slices stay clear of gaps and of state changes" {
  var bench = Bench { length: 1500, gaps: [(900, 1100)] }
  bench.state("screen", "off", 0, 10)
  bench.state("screen", "on", 0, 300)
  bench.use("screen", "on", 400, 1500)
  shown = sliced(bench).slices.map(slice => {
    "{slice.span.start / 1000}-{slice.span.end / 1000}: {slice.power / 1000.0}"
  })

  expect shown == [
    "50-150: 10",
    "150-250: 10",
    "250-350: 10",
    "450-550: 300",
    "550-650: 300",
    "650-750: 300",
    "750-850: 300",
    "1100-1200: 300",
    "1200-1300: 300",
    "1300-1400: 300",
    "1400-1450: 300",
  ]
}

test "the noise is measured, whatever else the power does" {
  var bench = Bench { ..Bench(200_000), noise: 40.0 }
  bench.draw(50_000, 90_000, 700)

  // A slice has two samples.
  expect sliced(bench).deviation(0).is_near(40_000.0 / 2.0.sqrt(), 2100.0)
}
