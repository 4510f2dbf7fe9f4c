import ./building { Part }
import ./desk { Repair }
import ./helpers { at, block, complaint, desk_with, hour, join }
import ./report { Symptom }

fn needs(desk: Desk) -> List<Text> {
  access_list(block(), desk).map(access => "{access.home.label()} {access.need.name}")
}

fn needs_for(symptom: Symptom, part: Part) -> List<Text> {
  var desk = desk_with([complaint("3B", symptom), complaint("3B", symptom)])
  join(edit desk, [0, 1], part)
  needs(desk)
}

expect needs_for(:wet_ceiling, :inside(at("4B"))) == ["4B cause", "3B reported"]
expect needs_for(:wet_ceiling, :line(:water, 2)) == ["1B shutoff", "3B reported", "4B above"]
expect needs_for(:wet_ceiling, :line(:heating, 1)) == ["5B vent", "3B reported", "4B above"]
expect needs_for(:leak, :inside(at("3B"))) == ["3B cause"]
expect needs_for(:slow_drain, :line(:water, 2)) == ["1B shutoff", "3B reported"]
expect needs_for(:no_heat, :line(:heating, 1)) == ["5B vent", "3B reported"]
expect needs_for(:no_heat, :source(:heating)) == ["3B reported"]
expect needs_for(:dead_outlet, :line(:wiring, 3)) == ["3B reported"]

test "the valve and the vent follow the model, when a home at the end of a line is moved off it" {
  var building = block()
  var desk = desk_with([complaint("3B", :slow_drain), complaint("3B", :no_heat)])
  join(edit desk, [0], :line(:water, 2))
  join(edit desk, [1], :line(:heating, 1))
  building.homes[at("1B")].stack = 1
  building.homes[at("5B")].riser = none
  expect access_list(building, desk).map(access => "{access.home.label()} {access.need.name}")
    == ["5A vent", "3B reported", "2B shutoff", "3B reported"]
}

test "a finished job needs no access" {
  var desk = desk_with([complaint("1A", :leak)])
  join(edit desk, [0], :inside(at("1A")))
  desk.finish(0, Repair { at: hour(1) })
  expect needs(desk) == []
}

test "a home above a wet ceiling keeps a fitting as its reason, and is listed for each open job" {
  var desk = desk_with([complaint("4B", :wet_ceiling), complaint("4B", :wet_ceiling, hours: 1)])
  join(edit desk, [0], :line(:heating, 1))
  join(edit desk, [1], :roof)
  expect needs(desk) == ["5B vent", "4B reported", "4B reported", "5B above"]
  desk.finish(1, Repair { at: hour(2) })
  expect needs(desk) == ["5B vent", "4B reported"]
}
