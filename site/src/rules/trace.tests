import ./helpers { at, block, complaint }
import ./report { Symptom }
import ./wording

test "a cold home is traced through its riser to the boiler" {
  expect suspects(block(), complaint("2C", :no_heat))
    == [:inside(at("2C")), :line(:heating, 2), :source(:heating)]
}

test "a wet ceiling is traced to the home overhead, or to the roof" {
  expect suspects(block(), complaint("3B", :wet_ceiling)) == [:inside(at("4B")), :line(:water, 2)]
  expect suspects(block(), complaint("5B", :wet_ceiling)) == [:roof]
}

test "one dead outlet is never blamed on the switchboard" {
  expect suspects(block(), complaint("4A", :dead_outlet)) == [:inside(at("4A")), :line(:wiring, 4)]
}

test "a home with its own heating shares nothing" {
  var building = block()
  if edit building.homes.get(at("2C")) is some(home) { home.riser = none }
  expect suspects(building, complaint("2C", :no_heat)) == [:inside(at("2C"))]
  expect building.homes_on(:heating, 2).map(address => address.label())[..4]
    == ["1C", "1D", "2D", "3C"]
}

test "a broken lock has nothing to do with any pipe" {
  expect suspects(block(), complaint("1A", :other)) == [:inside(at("1A"))]
}

// The claims about suggestions take each problem's fault and reach from the same table as the code.
test "each problem is traced along its own service, and only as far as it could come from" {
  traced = Symptom.all.map(symptom => {
    parts = suspects(block(), complaint("2C", symptom)).map(part => wording.part_name(part))
    "{symptom.label}: {symptom.fault.label} in {parts.join(", ")}"
  })

  expect traced == [
    "Wet ceiling: Leak in 3C, Stack C",
    "Leaking pipe: Leak in 2C, Stack C",
    "Slow drain: Blockage in 2C, Stack C",
    "Little or no water: Supply fault in 2C, Stack C, the water main",
    "No heat: Heating fault in 2C, Riser 2, the boiler",
    "Dead outlet: Wiring fault in 2C, Circuit 2",
    "Flickering lights: Wiring fault in 2C, Circuit 2, the switchboard",
    "No power: Wiring fault in 2C, Circuit 2, the switchboard",
    "Sparks or burning: Wiring fault in 2C, Circuit 2",
    "Something else: Repair in 2C",
    "Not clear yet: Repair in 2C",
  ]
}
