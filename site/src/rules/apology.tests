import ./helpers { at, complaint, desk_with, hour, join }

test "an apology goes by the latest failed repair, and a report at that very moment counts" {
  homes = ["1A", "1B", "1C", "1D"]
  var desk = desk_with(List.filled_by(4, index => complaint(homes[index], :flicker, hours: index)))
  join(edit desk, [0, 1, 2, 3], :line(:wiring, 1))
  expect not is_owed_apology(desk, at("1A"), 0)
  for hours in [0, 2] {
    desk.finish(0, Repair { at: hour(hours) })
    expect desk.is_open(0)
    for index, home in homes {
      expect is_owed_apology(desk, at(home), 0) == (index <= hours)
    }
  }
}
