fn fit_of(pairs: [(Int, Int)], period: Int) -> Clocks {
  best_fit(pairs.map(((phone, meter)) => Sighting { phone, meter }), period, 0.001)
}

test "a drift of 100 ppm is recovered between a Unix clock and one that starts at zero" {
  epoch = 1_800_000_000_000_000
  times: List<Int> = [0, 1_000_000, 500_000_000, 501_000_000]
  clocks = fit_of(times.map(time => (epoch + time, 7 + time + time / 10_000)), 1000)
  expect clocks.meter_time(epoch + 900_000_000) == 900_090_007
  expect clocks.phone_time(900_090_007) == epoch + 900_000_000
}

test "one sample's error between close markers isn't taken for drift" {
  pairs = [(0, 0), (1_000_000, 1_000_000), (20_000_000, 20_008_000), (21_000_000, 21_008_000)]
  clocks = fit_of(pairs, 10_000)
  expect clocks.meter_time(3_600_000_000) == 3_600_004_000
}
