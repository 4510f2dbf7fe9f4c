import ./building { Door, Floor, Home }
import ./desk { Plan }
import ./helpers { at, complaint }
import ./sample

const attic = Address { floor: 6, door: 1 }

// The sample's backup, with something changed in it.
fn restored_after(change: fn(edit Office)) -> Office {
  var office = sample.monday()
  change(edit office)
  parse(write(office))
}

expect parse(write(sample.monday())) == sample.monday()
expect parse(`{"building": 7}`) fails Flaw.not_a_backup

test "a new building of any size can be restored" (floors: Floor, doors: Door) {
  office = Office { building: Building("Birch House", floors, doors) }
  expect parse(write(office)) == office
}

test "a backup is refused if its homes aren't those of its grid" {
  expect restored_after((edit it) => it.building.homes[attic] = Home {}) fails Flaw.stray_home(_)
  expect restored_after((edit it) => it.building.floors = 6) fails Flaw.missing_home(_)
  expect restored_after((edit it) => it.building.doors = 3) fails Flaw.stray_home(_)
}

test "a backup is refused if a home is on a line just past the last one" {
  last: List<(Service, Line)> = [(:water, 4), (:heating, 2), (:wiring, 5)]
  for (service, line) in last {
    on_last = Home {}.with_line(service, line)
    past_it = Home {}.with_line(service, Line(line + 1))
    expect restored_after((edit it) => it.building.homes[at("2B")] = copy on_last) succeeds
    expect restored_after(
      (edit it) => it.building.homes[at("2B")] = copy past_it
    ) fails Flaw.missing_line(_, _, _)
  }
}

test "a backup is refused if a report or a job isn't in its building" {
  var report = complaint("1A", :leak)
  report.home = attic
  expect restored_after((edit it) => { it.desk.receive(report) }) fails Flaw.stray_report(_)
  for part in [building.Part.inside(attic), :line(:heating, 3)] {
    var office = sample.monday()
    office.desk.join(Plan { reports: [6], jobs: [], fault: :heat, part })
    expect parse(write(office)) fails Flaw.stray_job(4)
  }
}
