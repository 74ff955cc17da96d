// Compares a phone's log and estimates with a meter's recording, from alignment to findings.
import ./align { Alignment }
import ./confirmation { Evidence }
import ./endings { Ending }
import ./findings { Finding, Tolerance }
import ./groups { lists }
import ./ledger { Charge, Ledger }
import ./meter { Meter }
import ./model { Model }
import ./pairing
import ./phone_log { PhoneLog, Stretch, Timeline }
import ./problem { Inputs }
import ./profile { Profile }
import ./slices
import ./solution { Solution }
import ./solver
import ./tail_search
import ./ties { Reach }
import ./units { Span }
import ./varies { Varies }

part proofs/analysis

pub data Settings {
  markers: align.Limits = align.Limits {},
  settle: Int = 10_000,  // how long the power may take to follow the log
  tolerance: Tolerance = 10,
  min_power: Int = 20_000,  // the least drain that's reported
  varies: Varies = Map(),
}

// A period that the logged activity doesn't explain, on the meter's clock.
pub data Unexplained {
  span: Span,
  time: Int,   // how much of the span was measured
  power: Int,  // beyond the fitted costs, or below them if it's negative
}

// A stage of a tail.
pub data Lingering {
  after: List<(Int, Int)>,  // the step from one state to another, and any that go with it
  lags: Span,
  spans: List<Span>,  // those lags in each lull, on the meter's clock
  count: Int,         // of the times that it was measured
  time: Int,
  power: Int,
  margin: Int?,
}

pub data Analysis {
  alignment: Alignment,
  timeline: Timeline,  // the log's, on the meter's clock
  fitted_time: Int,
  solution: Solution,
  findings: List<Finding>,
  varies: Varies,
  lingering: List<Lingering>,
  unexplained: List<Unexplained>,
  ledger: Ledger,  // with a share for each finding, and then each stage that lingers
}

// No reading lies clear of the state changes.
pub data NothingSteady {}

spec fn always_together(timeline: Timeline, a: Int, b: Int) -> Bool {
  every stretch in timeline.stretches {
    model.is_in(timeline.mixes, stretch.mix, a) == model.is_in(timeline.mixes, stretch.mix, b)
  }
}

// How long the meter measured while any of an entry's groups was active.
spec fn active_time(meter: Meter, timeline: Timeline, fitted: Model, entry: [Int]) -> Int {
  timeline.stretches.sum(stretch => if fitted.is_active(entry, stretch.mix) {
    meter.time_in(stretch.span)
  } else {
    0
  })
}

spec fn rounds_to(picojoules: Int, microjoules: Int) -> Bool {
  (microjoules * 1_000_000 - picojoules).abs() <= 500_000
}

pub spec fn Analysis.has_all_shares(self) -> Bool {
  @ledger.shares.size == @findings.size + @lingering.size
}

// Whether each figure in the ledger is the energy of what it stands for.
pub spec fn Analysis.is_accounted_for(self, meter: Meter) -> Bool {
  (total, shares) = (meter.energy_in(meter.span()), @ledger.shares)
  rounds_to(total, @ledger.total)
    and rounds_to(total - meter.energy_in(@timeline.span()), @ledger.outside_log)
    and @has_all_shares()
    and (every at, finding in @findings { rounds_to(finding.added * finding.time, shares[at]) })
    and (every at, stage in @lingering {
      rounds_to(stage.power * stage.time, shares[@findings.size + at])
    })
    and @ledger.periods.size == @unexplained.size
    and every at, period in @unexplained {
      rounds_to(period.power * period.time, @ledger.periods[at])
    }
}

spec fn Lingering.leaves_out_gaps(self, meter: Meter) -> Bool {
  @time == @spans.sum(span => meter.time_in(span))
}

pub fn analyze(estimates: Profile, log: PhoneLog, meter: Meter, settings: Settings) -> Analysis {
  claim if succeeds {
    every finding in result.findings { finding.is_judged(settings.tolerance) }
  }

  claim if succeeds { findings.blames_fairly(result.findings, settings.tolerance) }

  // A row with no margin gets no verdict, so none is called right or wrong on too few measurements.
  claim if succeeds {
    every finding in result.findings { finding.has_margin_only_if_measured() }
  }

  // States that the log only ever has together are in the same rows, unless one is a resting state.
  claim if succeeds {
    every a: Int {
      every b: Int {
        every finding in result.findings {
          rests = result.solution.model.rests
          if always_together(log.timeline, a, b) and not rests.has(a) and not rests.has(b) {
            finding.states.has(a) == finding.states.has(b)
          }
        }
      }
    }
  }

  // So are states whose uses pair off, though they're logged a little apart.
  claim if succeeds {
    every a in 0..estimates.states.size {
      every b in 0..a {
        every finding in result.findings {
          rests = result.solution.model.rests
          are_paired = pairing.pair_off(log.timeline.uses_of(a), log.timeline.uses_of(b))
          if are_paired and not rests.has(a) and not rests.has(b) {
            finding.states.has(a) == finding.states.has(b)
          }
        }
      }
    }
  }

  // No other states are taken for a pair.
  claim if succeeds {
    every pair in result.solution.model.pairs {
      pairing.pair_off(log.timeline.uses_of(pair.one), log.timeline.uses_of(pair.other))
    }
  }

  // The rows are the model's entries, and so leave out no state that was sliced with its pairs.
  claim if succeeds {
    fitted = result.solution.model
    (any slices.cut(_, _, _) returned sliced {
      fitted.lists_all(log.timeline.mixes, sliced.slices)
    })
      and result.findings.size == fitted.entries.size
      and every at, entry in fitted.entries {
        every state: Int {
          result.findings[at].states.has(state) == lists(fitted.groups, entry, state)
        }
      }
  }

  // Each row's time is what the meter measured while the log had its states, and leaves out the
  // gaps.
  claim if succeeds {
    fitted = result.solution.model
    identical(result.timeline, result.alignment.clocks.meter_timeline(log.timeline))
      and result.findings.size == fitted.entries.size
      and fitted.follows_log(log.timeline.mixes)
      and every at, entry in fitted.entries {
        result.findings[at].time == active_time(meter, result.timeline, fitted, entry)
      }
  }

  claim if succeeds { result.is_accounted_for(meter) }

  // Nor does a gap add to the time of a tail or of an unexplained period.
  claim if succeeds {
    (every stage in result.lingering { stage.leaves_out_gaps(meter) })
      and every period in result.unexplained { period.time == meter.time_in(period.span) }
  }

  alignment = align.align(meter, log.markers, settings.markers)
  timeline = alignment.clocks.meter_timeline(log.timeline)
  (min_jump, settle) = (settings.markers.min_jump, settings.settle)
  evidence = Evidence { estimates, timeline, meter, min_jump, settle }
  if not evidence.confirms(alignment.chance) { fail align.NotAligned.unconfirmed }

  guard = max(settle, alignment.worst_error + meter.period / 2)
  sliced = slices.cut(meter, timeline, guard)
  if sliced.slices.is_empty() { fail NothingSteady {} }

  reach = Reach { tolerance: settings.tolerance, min_power: settings.min_power }
  pairs = pairing.find(log.timeline, estimates.states.size)
  inputs = Inputs {
    estimates,
    timeline,
    logged: log.timeline,
    meter,
    varies: settings.varies,
    reach,
  }

  solved = solver.solve(inputs, sliced, pairs) else fail NothingSteady {}
  times = mix_times(meter, timeline)
  found = findings.compare(estimates, solved, times, settings.tolerance)
  prove every entry in solved.model.entries {
    solved.model.time_of(entry, times) == active_time(meter, timeline, solved.model, entry)
  } by {
    by_mix_or_stretch(meter, timeline, solved.model, entry, times)
  }

  all_endings = endings.find(timeline, solved.model.rests, step => {
    tail_search.steps_down(step, estimates, solved.model, solved.powers())
      or solved.tails.any(tail => tail.ending == step)
  })

  lingering = lingering_in(solved, meter, timeline, all_endings, guard)
  charges = found.map(finding => Charge { cost: finding.added, time: finding.time })
    + lingering.map(stage => Charge { cost: stage.power, time: stage.time })
  unexplained = solved.misfits.map(each => {
    Unexplained { span: each.span, time: meter.measure(each.span).time, power: each.power }
  })

  outside_log = meter.measure(meter.span()).picojoules - meter.measure(timeline.span()).picojoules
  Analysis {
    alignment,
    fitted_time: solved.fitted_time,
    findings: found,
    varies: settings.varies,
    ledger: Ledger(
      meter,
      charges,
      outside_log,
      unexplained.map(each => i128(each.power) * each.time),
    ),
    lingering,
    unexplained,
    solution: solved,
    timeline,
  }
}

// How long each mix was active while the meter measured.
fn mix_times(meter: Meter, timeline: Timeline) -> List<Int> {
  claim result.size == timeline.mixes.size
  claim every mix, time in result { time == mix_time(meter, timeline.stretches, mix) }

  var times = List.filled(timeline.mixes.size, 0)
  for stretch in timeline.stretches { times[stretch.mix] += meter.measure(stretch.span).time }

  times
}

fn lingering_in(
  solved: Solution,
  meter: Meter,
  timeline: Timeline,
  all_endings: [Ending],
  guard: Int,
) -> List<Lingering> {
  claim every stage in result { stage.leaves_out_gaps(meter) }

  var lingering = List<Lingering>()
  for at, tail in solved.tails {
    invariant every done in lingering { done.leaves_out_gaps(meter) }

    linked = pairing.linked_to(solved.model.pairs, tail.ending.from)
    together = all_endings.filter(other => {
      delay = if linked.has(other.from) { (linked.size - 1) * pairing.max_delay } else { 0 }
      other.coincides_with(tail.ending, 2 * guard + delay)
    })

    // The time when only some of the linked states are logged stays in the remainder.
    idle = timeline.spans_where(mix => not linked.any(state => mix.has(state)))
    for stage, lags in tail.stages {
      invariant every done in lingering { done.leaves_out_gaps(meter) }

      term = solved.first_term(at) + stage
      spans = tail.ending.spans_at(lags).filter_map(span => span.first_part_in(idle))
      times = spans.map(span => meter.measure(span).time)
      lingering.push(Lingering {
        after: together.map(ending => (ending.from, ending.to)),
        lags,
        spans,
        count: times.count(time => time > 0),
        time: times.sum(),
        power: solved.costs[term],
        margin: solved.margin(term),
      })
    }
  }

  lingering
}
