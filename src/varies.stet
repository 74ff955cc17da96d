// The user's word on which components draw more or less with their work, and by how much.
import ./profile { Profile, marker_component }

pub type Percentage = Int where 1 <= it <= 100

// By the component's position in the profile.
pub type Varies = Map<Int, Percentage>

pub data BadItem { item: Text, reason: Text }

// Reads a list such as "screen=30,cpu=25".
pub fn parse(list: Str, estimates: Profile) -> Varies {
  claim if succeeds {
    every component, _ in result { marker_component < component < estimates.components.size }
  }

  var varies = Map<Int, Percentage>()
  for item in list.split(',') {
    (name, some(digits)) = item.cut_last('=')
      else fail BadItem { item, reason: "isn't a component and a percentage, as in screen=30" }
    percentage = percentage_in(digits)
      else fail BadItem { item, reason: "needs a whole percentage from 1 to 100" }
    component = estimates.components.find_where(each => each == name)
      else fail BadItem { item, reason: "names no component of the profile" }
    if component == marker_component {
      fail BadItem { item, reason: "names the marker, which can't vary" }
    }

    if varies.has(component) { fail BadItem { item, reason: "repeats a component" } }
    varies[component] = percentage
  }

  varies
}

fn percentage_in(digits: Str) -> Percentage? { Percentage.of(try digits.parse_digits(10)) }

test percentage_in {
  "1"                    => 1
  "100"                  => 100
  "0"                    => none
  "101"                  => none
  "2.5"                  => none
  "+5"                   => none
  "30%"                  => none
  ""                     => none
  "99999999999999999999" => none
}
