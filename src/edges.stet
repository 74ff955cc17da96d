// Finds the sharp rises and falls in a recording, among which are the markers' edges.
import ./meter { Meter, Reading }

// The mean power just after a time on the meter's clock, less the mean just before it.
pub data Jump {
  time: Int,
  size: Int,
  // how long the meter had measured nothing, and so how much earlier it may have been
  gap: Int = 0,
}

// Each list is in order of time.
pub data Edges { rises: List<Jump>, falls: List<Jump> }

// Two adjacent windows of `reach` readings each, which slide over a recording and skip its gaps.
type Windows { reach: Int, readings: Deque<Reading> = Deque(), before: Int = 0, after: Int = 0 }

// Returns the jump between the windows, or none until they're both full.
fn Windows.slide(edit self, reading: Reading) -> Jump? {
  @readings.push_back(reading)
  @after += reading.power
  if @readings.size > @reach {
    crossing = @readings[@readings.size - 1 - @reach].power
    @after -= crossing
    @before += crossing
  }

  if @readings.size > 2 * @reach and @readings.pop_front() is some(oldest) {
    @before -= oldest.power
  }

  if @readings.size < 2 * @reach { return none }
  time = @readings[@reach].span.start
  Jump { time, size: (@after - @before) / @reach, gap: time - @readings[@reach - 1].span.end }
}

fn Edges.add(edit self, jump: Jump, max_gap: Int) {
  if jump.gap > max_gap { return }
  if jump.size > 0 { @rises.push(jump) } else { @falls.push(jump) }
}

// The times at which the power, averaged over `reach` readings, jumps by at least `min_jump`. A
// jump across a gap that's longer than `max_gap` can't be timed, and is left out.
pub fn find(meter: Meter, reach: Int, min_jump: Int, max_gap: Int = 0) -> Edges {
  require reach >= 1, min_jump >= 1

  var edges = Edges { rises: [], falls: [] }, windows = Windows { reach }, peak: Jump? = none
  meter.each_reading(meter.span(), reading => {
    jump = windows.slide(reading) else Jump { time: reading.span.start, size: 0 }

    // An edge isn't over until the jump is down to half, so that noise doesn't split it in two.
    if peak is some(top) and 2 * jump.size * top.size.sign() < min_jump {
      edges.add(top, max_gap)
      peak = none
    }

    if jump.size.abs() >= min_jump and jump.size.abs() > (peak?.size else 0).abs() { peak = jump }
  })

  if peak is some(top) { edges.add(top, max_gap) }
  edges
}
