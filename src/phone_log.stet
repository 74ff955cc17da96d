// The phone's log of state changes, as a timeline.
import ./profile { Profile, marker_component, marker_on }
import ./sheet { BadRow }
import ./units { Span, Time }

// The state of every component at one time, in the order of the profile's components.
pub type Mix = List<Int>

// A span in which no state changes. `mix` is a position in its timeline's `mixes`.
pub data Stretch { span: Span, mix: Int }

// The stretches are in order, and each starts where the one before it ends.
pub data Timeline { stretches: List<Stretch>, mixes: List<Mix> }

pub fn Timeline.span(self) -> Span {
  Span { start: @stretches[0].span.start, end: @stretches[@stretches.size - 1].span.end }
}

pub data PhoneLog { timeline: Timeline, markers: List<Span> }

// The rows that have been read so far.
pub type LogReader {
  current: Mix,
  now: Time? = none,
  stretches: List<Stretch> = [],
  mix_positions: Map<Mix, Int> = Map(),
  logged: Set<Int> = Set(),  // the components that have had a row
}

pub const columns: [Str] = ["time_s", "component", "state"]

// A phone takes a moment to log the states that it starts in. A component's first row counts from
// the log's start if it's no later than this.
const max_opening_delay = units.second

// Until any later first row, a component is in its cheapest state.
pub fn LogReader.new(profile: Profile) -> LogReader {
  LogReader { current: profile.cheapest_states(_ => true) }
}

pub fn LogReader.add_row(edit self, profile: Profile, cells: [Str]) {
  state = profile.find(cells[1], cells[2])
    else fail BadRow { reason: "the profile has no estimate for {cells[1]} {cells[2]}" }
  @add(profile, sheet.time_cell(cells[0]), state)
}

pub fn LogReader.add(edit self, profile: Profile, time: Time, state: Int) {
  start = @now else time
  if time < start {
    fail BadRow { reason: "time_s is earlier than in the row before" }
  }

  if time > start { @hold(Span { start, end: time }) }
  @now = time
  component = profile.states[state].component
  @current[component] = state
  is_opening = time - (@stretches.first()?.span.start else time) <= max_opening_delay
  if is_opening and component != marker_component and not @logged.has(component) {
    @backdate(component, state)
  }

  @logged.add(component)
}

// The component has been in one state so far, so the mixes stay distinct and keep their positions.
fn LogReader.backdate(edit self, component: Int, state: Int) {
  @mix_positions = Map.of_pairs(@mix_positions.map((mix, position) => {
    var backdated = copy mix
    backdated[component] = state
    (backdated, position)
  }))
}

fn LogReader.hold(edit self, span: Span) {
  next_position = @mix_positions.size
  mix = @mix_positions.get_or_insert(@current, next_position)
  if edit @stretches.last() is some(last) and last.mix == mix {
    last.span.end = span.end
  } else {
    @stretches.push(Stretch { span, mix })
  }
}

// The log ends at its last row. Returns none if it covers no time.
pub fn LogReader.finish(take self) -> PhoneLog? {
  if @stretches.is_empty() { return none }
  timeline = Timeline { stretches: take @stretches, mixes: @mix_positions.keys() }
  var markers = timeline.spans_where(mix => mix[marker_component] == marker_on)

  // A pulse that the log cuts short has no known width.
  if @current[marker_component] == marker_on {
    markers.retain(marker => marker.end != timeline.span().end)
  }

  PhoneLog { timeline, markers }
}

// The longest unbroken spans in which the mix passes the test.
pub fn Timeline.spans_where(self, test: fn(Mix) -> Bool) -> List<Span> {
  passes = @mixes.map(mix => test(mix))
  var spans = List<Span>()
  for stretch in @stretches {
    if passes[stretch.mix] { units.append_span(edit spans, stretch.span) }
  }

  spans
}

pub fn Timeline.uses_of(self, state: Int) -> List<Span> { @spans_where(mix => mix.has(state)) }
