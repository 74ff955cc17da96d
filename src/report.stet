// Words the results for a terminal.
import ./meter { Meter }
import ./phone_log { PhoneLog }
import ./units { seconds }

pub fn recording(meter: Meter, log: PhoneLog) -> Text {
  whole = meter.measure(meter.span())
  var text = "Recording\n"
  text.add("  The meter measured {seconds(whole.time)} s")
  text.add(" and {microjoules(units.whole_microjoules(whole.picojoules))} µJ.\n")
  text.add("  The log covers {seconds(log.timeline.span().length())} s")
  text.add(" and has {log.markers.size.with_noun("marker", "markers")}.\n")
  for gap in meter.gaps() {
    text.add("  Gap from {seconds(gap.start)} to {seconds(gap.end)} s on its clock, excluded.\n")
  }

  text
}

fn microjoules(energy: i128) -> Text { energy.text().with_commas() }
