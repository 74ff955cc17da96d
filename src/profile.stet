// The phone's own estimates: its components, their states and what it thinks each one draws.
import csv
import ./sheet { BadRow }
import ./units { Cost }

// States and components are known by their positions in the profile's lists.
pub data State {
  component: Int,
  name: Text,
  estimate: Cost?,
  written: Text? = none,  // the estimate as a file gave it, which may be finer than a microwatt
}

// The marker is a component of every profile. The phone has no estimate for its pulses.
pub const marker_component = 0
pub const marker_off = 0
pub const marker_on = 1

pub type Profile { pub readonly components: List<Text>, pub readonly states: List<State> }

pub const columns: [Str] = ["component", "state", "power_mw"]

pub fn Profile.new() -> Profile {
  Profile {
    components: ["marker"],
    states: [
      State { component: marker_component, name: "off", estimate: 0 },
      State { component: marker_component, name: "on", estimate: none },
    ],
  }
}

pub fn Profile.add_row(edit self, cells: [Str]) {
  estimate = Cost.of(sheet.power_cell(cells[2])) else fail BadRow { reason: "power_mw is negative" }
  @add(cells[0], cells[1], estimate, cells[2])
}

pub fn Profile.add(
  edit self,
  component_name: Str,
  name: Str,
  estimate: Cost,
  written: Str? = none,
) {
  if component_name.is_empty() or name.is_empty() { fail BadRow { reason: "a name is blank" } }
  component = @components.find_where(each => each == component_name) else @components.size
  if component == marker_component {
    fail BadRow { reason: "the name marker is reserved for the marker pulses" }
  }

  if @find(component_name, name) is not none {
    fail BadRow { reason: "{component_name} {name} is listed twice" }
  }

  if component == @components.size { @components.push(component_name) }
  @states.push(State { component, name, estimate, written })
}

pub fn Profile.set_estimate(edit self, state: Int, estimate: Cost) {
  @states[state].estimate = estimate
  @states[state].written = none
}

// The profile as a file that can be read back.
pub fn Profile.text(self) -> Text {
  var file = csv.Writer.for_programs(',', line_ending: :lf)
  for row in @rows() { file.write_row(row) }

  // Reading drops one CR from the end of each line, even inside a quoted name.
  file.take_text().replace("\r\n", "\r\r\n")
}

// The header, and then each state but the marker's.
fn Profile.rows(self) -> List<List<Text>> {
  claim result.size == 1 + @states.size - 2
  claim every at in 2..@states.size {
    (row, state) = (result[at - 1], @states[at])
    row.size == 3
      and row[0] == @components[state.component]
      and row[1] == state.name
      and row[2] == state.power_text()
  }

  var rows: List<List<Text>> = [columns.map(column => copy column)]
  for state in @states[marker_on + 1..] {
    rows.push([@components[state.component], state.name, state.power_text()])
  }

  rows
}

fn State.power_text(self) -> Text {
  estimate = @estimate else panic("only a marker's pulse has no estimate")
  units.plain_decimal(@written else units.exact_milliwatts(estimate))
    else panic("an estimate is a number")
}

pub fn Profile.find(self, component_name: Str, name: Str) -> Int? {
  @states.find_where(state => state.name == name and @components[state.component] == component_name)
}

// A state's full name, such as "screen on".
pub fn Profile.label(self, state: Int) -> Text {
  "{@components[@states[state].component]} {@states[state].name}"
}

// Is none if one of them is a marker's pulse.
pub fn Profile.total_estimate(self, states: [Int]) -> Int? {
  var total = 0
  for state in states { total += try @states[state].estimate }
  total
}

// Orders a component's states from the least active to the most, by the phone's estimates.
pub fn Profile.is_cheaper(self, state: Int, other: Int) -> Bool {
  estimate = @states[state].estimate else return false
  other_estimate = @states[other].estimate else return true
  estimate < other_estimate
}

// For each component, the cheapest of its eligible states, or the first of those that tie.
pub fn Profile.cheapest_states(self, is_eligible: fn(Int) -> Bool) -> List<Int> {
  var cheapest = List<Int?>()
  cheapest.grow_by(@components.size, none)
  for at, state in @states {
    if not is_eligible(at) { continue }
    if cheapest[state.component] is some(best) and not @is_cheaper(at, best) { continue }
    cheapest[state.component] = at
  }

  cheapest.map(state => state else panic("each component has an eligible state"))
}

test "the cheapest state is the first of those with the lowest estimate" {
  var profile = Profile()
  profile.add("cpu", "busy", 400)
  profile.add("cpu", "idle", 20)
  profile.add("cpu", "asleep", 20)
  labels = profile.cheapest_states(_ => true).map(state => profile.label(state))
  expect labels == ["marker off", "cpu idle"]
}
