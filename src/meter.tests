fn meter_of(samples: [(Int, Int?)], max_step: Int? = none) -> Meter {
  var recording = Recording {}
  for (time, power) in samples { recording.add(Sample { time, power }) }
  recording.finish(max_step) else panic("there are two samples")
}

test "missing rows and lost readings are gaps, but a reading of zero isn't" {
  meter = meter_of([(0, 5), (10, 0), (20, 7), (40, none), (50, 3), (60, 9)])
  expect meter.gaps() == [Span { start: 20, end: 50 }]
  expect meter.measure(meter.span()) == Measured { time: 30, picojoules: 80 }
}

test "a step as long as the limit isn't a gap" {
  samples: List<(Int, Int?)> = [(0, 1), (10, 1), (20, 1), (35, 1), (51, 1), (61, 1)]
  expect meter_of(samples).gaps() == [Span { start: 35, end: 51 }]
  expect meter_of(samples, 16).gaps().is_empty()
}

test "the usual step is the median, and the shorter of two middle ones" {
  expect meter_of([(0, 1), (90, 1), (91, 1), (101, 1)]).period == 10
  expect meter_of([(0, 1), (20, 1), (30, 1)]).gaps() == [Span { start: 0, end: 20 }]
}

test "the longest recording at the highest power doesn't overflow" {
  meter = meter_of([(-10_000_000_000_000_000, 1_000_000_000_000), (10_000_000_000_000_000, 0)])
  expect meter.measure(meter.span()).picojoules == 20_000_000_000_000_000_000_000_000_000
}

type Step = Int where 1 <= it <= 6
type Instant = Int where -5 <= it <= 60

test "a span measures the same as its microseconds, one by one" (
  steps: List<(Step, i16?)>,
  start: Instant,
  end: Instant,
) {
  var samples: List<(Int, Int?)> = [(-1, none)], each_microsecond = List<Int?>()
  for (step, reading) in steps {
    power = reading.map(number => Int(number))
    samples.push((each_microsecond.size, power))
    each_microsecond.grow_by(step, if step > 4 { none } else { power })
  }

  samples.push((each_microsecond.size, 1))
  var expected = Measured { time: 0, picojoules: 0 }
  for at, power in each_microsecond {
    if start <= at < end and power is some(microwatts) {
      expected.time += 1
      expected.picojoules += microwatts
    }
  }

  expect meter_of(samples, 4).measure(Span { start, end }) == expected
}

test "NaN is a lost reading with any sign and in any case, and infinity is refused" {
  sign = each("", "-", "+")
  expect parse_sample(["1", sign + each("nan", "NaN", "NAN")]).power is none
  expect parse_sample(["1", sign + each("inf", "Infinity", "--nan", "nan1")]) fails BadRow { .. }
}
