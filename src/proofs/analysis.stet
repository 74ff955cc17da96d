// Why the times that are added up by mix are those of the log's stretches.
part of analysis

spec fn mix_time(meter: Meter, stretches: [Stretch], mix: Int) -> Int {
  stretches.sum(stretch => if stretch.mix == mix { meter.time_in(stretch.span) } else { 0 })
}

proof fn by_mix_or_stretch(
  meter: Meter,
  timeline: Timeline,
  fitted: Model,
  entry: [Int],
  times: [Int],
) {
  require fitted.groups_by_mix.size <= times.size
  require every mix, time in times { time == mix_time(meter, timeline.stretches, mix) }
  claim fitted.time_of(entry, times) == active_time(meter, timeline, fitted, entry)

  mixes = range_list(0, fitted.groups_by_mix.size)

  prove every stretch in timeline.stretches {
    (if fitted.is_active(entry, stretch.mix) { meter.time_in(stretch.span) } else { 0 })
      == mixes.sum(mix => cell(meter, fitted, entry, mix, stretch))
  } by {
    in_one_mix(meter, fitted, entry, stretch, fitted.groups_by_mix.size)
  }

  sum_by_rows_or_columns(
    mixes,
    timeline.stretches,
    (mix, stretch) => cell(meter, fitted, entry, mix, stretch),
    mix => fitted.time_for(entry, mix, times),
    stretch => if fitted.is_active(entry, stretch.mix) { meter.time_in(stretch.span) } else { 0 },
  )
}

// What a stretch adds to an entry's time by way of one mix.
spec fn cell(meter: Meter, fitted: Model, entry: [Int], mix: Int, stretch: Stretch) -> Int {
  if stretch.mix == mix and fitted.is_active(entry, mix) { meter.time_in(stretch.span) } else { 0 }
}

proof fn in_one_mix(meter: Meter, fitted: Model, entry: [Int], stretch: Stretch, count: Size) {
  claim range_list(0, count).sum(mix => cell(meter, fitted, entry, mix, stretch))
    == if stretch.mix < count { cell(meter, fitted, entry, stretch.mix, stretch) } else { 0 }

  if count > 0 { in_one_mix(meter, fitted, entry, stretch, count - 1) }
}
