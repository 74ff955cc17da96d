import ./findings { Verdict }

const idle = 2
const busy = 3
const gps_on = 5

fn given() -> Profile {
  var estimates = Profile()
  estimates.add_row(["cpu", "idle", "30"])
  estimates.add_row(["cpu", "busy", "900.00005"])
  estimates.add_row(["gps", "off", "0"])
  estimates.add_row(["gps", "on", "60"])
  estimates
}

fn row_for(take states: List<Int>, verdict: Verdict, corrected: Size) -> Finding {
  Finding {
    states,
    is_pool: false,
    time: units.second,
    estimate: 900_000,
    corrected,
    added: corrected,
    margin: 0,
    verdict,
    other_cost: none,
  }
}

test "a wrong state gets its corrected cost, rounded as the report rounds it" {
  (verdict, cost, shown) = each(
    (Verdict.too_high, 0, "0"),
    (Verdict.too_high, 630_250, "630.2"),
    (Verdict.too_high, 630_350, "630.4"),
    (Verdict.too_low, 1_199_951, "1200"),
    (Verdict.too_low, units.max_power + 50, "1000000000"),
  )
  row = row_for([busy], verdict, cost)
  corrected = apply(given(), [row])
  expect corrected.text() == given().text().replace("900.00005", shown)
  expect units.milliwatts(cost).without_trailing_zeros() == shown
  expect puts_right(corrected, row) and not puts_right(given(), row)
}

test "a state that isn't called wrong keeps its estimate" {
  row = row_for([busy], each(:right, :unsure, :no_estimate), 850_000)
  expect apply(given(), [row]) == given()
}

test "the baseline, a group and a mean aren't put right" {
  row = each(
    row_for([baseline], :too_low, 80_000),
    row_for([baseline, gps_on], :too_low, 200_000),
    row_for([busy, gps_on], :too_high, 500_000),
    Finding { ..row_for([idle, busy, gps_on], :too_high, 500_000), is_pool: true },
  )
  expect apply(given(), [row]) == given() and not puts_right(given(), row)
}

test "a cost that a profile can't hold isn't put right" {
  row = row_for([busy], :too_low, units.max_power + 51)
  expect apply(given(), [row]) == given() and not puts_right(given(), row)
}
