// Finds the sharp rises and falls in a recording, among which are the markers' edges.
import ./meter { Meter, Reading }

// The mean power just after a time on the meter's clock, less the mean just before it.
pub data Jump { time: Int, size: Int }

// Each list is in order of time.
pub data Edges { rises: List<Jump>, falls: List<Jump> }

// Two adjacent windows of `reach` readings each, which slide over a recording.
type Windows { reach: Int, readings: Deque<Reading> = Deque(), before: Int = 0, after: Int = 0 }

// Returns the jump between the windows, or none until they're both full. A gap empties them.
fn Windows.slide(edit self, reading: Reading) -> Jump? {
  if @readings.last() is some(last) and last.span.end != reading.span.start {
    self = Windows { reach: @reach }
  }

  @readings.push_back(reading)
  @after += reading.power
  if @readings.size > @reach {
    crossing = @readings[@readings.size - 1 - @reach].power
    @after -= crossing
    @before += crossing
  }

  if @readings.size > 2 * @reach and @readings.pop_front() is some(oldest) {
    @before -= oldest.power
  }

  if @readings.size < 2 * @reach { return none }
  Jump { time: @readings[@reach].span.start, size: (@after - @before) / @reach }
}

fn Edges.add(edit self, jump: Jump) {
  if jump.size > 0 { @rises.push(jump) } else { @falls.push(jump) }
}

// The times at which the power, averaged over `reach` readings, jumps by at least `min_jump`.
pub fn find(meter: Meter, reach: Int, min_jump: Int) -> Edges {
  require reach >= 1, min_jump >= 1

  var edges = Edges { rises: [], falls: [] }, windows = Windows { reach }, peak: Jump? = none
  meter.each_reading(meter.span(), reading => {
    jump = windows.slide(reading) else Jump { time: reading.span.start, size: 0 }

    // An edge isn't over until the jump is down to half, so that noise doesn't split it in two.
    if peak is some(top) and 2 * jump.size * top.size.sign() < min_jump {
      edges.add(top)
      peak = none
    }

    if jump.size.abs() >= min_jump and jump.size.abs() > (peak?.size else 0).abs() { peak = jump }
  })

  if peak is some(top) { edges.add(top) }
  edges
}
