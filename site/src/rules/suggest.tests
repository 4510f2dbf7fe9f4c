import ./desk { Repair }
import ./report { Report, Symptom }
import ./helpers { at, block, complaint, desk_with, hour, join }

// Risers 1 and 2 heat columns A and B, and C and D.
const west = Part.line(:heating, 1)
const east = Part.line(:heating, 2)
const boiler = Part.source(:heating)

fn outline(desk: Desk, id: ReportId) -> List<(Kind, Part, List<ReportId>, List<JobId>)> {
  suggestions(block(), desk, id).map(it => (it.kind, it.plan.part, it.plan.reports, it.plan.jobs))
}

fn kinds(desk: Desk, id: ReportId) -> List<Kind> { outline(desk, id).map(it => it.0) }

fn cold(homes: [Str]) -> Desk { desk_with(homes.map(home => complaint(home, :no_heat))) }

test "cold homes on one riser point to it, and a stray one only hints at the boiler" {
  desk = cold(["2C", "5D", "3A"])
  expect outline(desk, 0) == [
    (:shared_fault, east, [0, 1], []),
    (:separate, :inside(at("2C")), [0], []),
    (:remote_shared, boiler, [0, 1, 2], []),
  ]
  expect kinds(desk, 2) == [:separate, :remote_shared]
}

test "two cold homes on each riser point to the boiler" {
  expect outline(cold(["2C", "5D", "3A", "1B"]), 0)[0] == (:building_wide, boiler, [0, 1, 2, 3], [])
}

test "a tenant who writes twice isn't a shared fault" {
  expect outline(cold(["2C", "2C"]), 1) == [(:separate, :inside(at("2C")), [0, 1], [])]
}

test "neighbors share nothing across circuits, or across kinds of fault" {
  desk = desk_with([
    complaint("2A", :dead_outlet),
    complaint("3A", :dead_outlet),
    complaint("1B", :slow_drain),
    complaint("2B", :leak),
    complaint("4C", :other),
    complaint("4C", :other),
  ])
  for id in 0..6 {
    expect outline(desk, id).map(it => (it.0, it.2)) == [(:separate, [id])]
  }
}

test "a wet ceiling is paired with a leak overhead, and not with one below" {
  var desk = desk_with([complaint("3B", :leak), complaint("2B", :wet_ceiling)])
  expect outline(desk, 1)[0] == (:shared_fault, :inside(at("3B")), [1, 0], [])
  join(edit desk, [0], :inside(at("3B")))
  desk.receive(complaint("4B", :wet_ceiling))
  expect outline(desk, 1)[0] == (:known_fault, :inside(at("3B")), [1], [0])
  expect not kinds(desk, 2).has(:known_fault)
}

test "the stack is suggested when it explains one more report, even from the same two homes" {
  desk = desk_with([complaint("1C", :wet_ceiling), complaint("2C", :leak), complaint("1C", :leak)])
  expect outline(desk, 1)[1] == (:shared_fault, :line(:water, 3), [0, 1, 2], [])
}

test "an open job is a duplicate for its own tenant, and a known fault for others on the line" {
  var desk = cold(["2C", "2C", "4D", "4A"])
  join(edit desk, [0], east)
  expect outline(desk, 1)[0] == (:duplicate, east, [1], [0])
  expect outline(desk, 2)[0] == (:known_fault, east, [2], [0])
  expect kinds(desk, 3) == [:separate, :remote_shared]
}

test "jobs in single homes are gathered when another home on their riser goes cold" {
  var desk = cold(["1A", "2B", "5A"])
  join(edit desk, [0], :inside(at("1A")))
  join(edit desk, [1], :inside(at("2B")))
  expect outline(desk, 2)[0] == (:shared_fault, west, [2], [0, 1])
}

test "when a report came in decides what it says about a repair" {
  var desk = cold(["2C"])
  join(edit desk, [0], east)
  desk.finish(0, Repair { at: hour(10) })
  expected: List<(Int, Kind)> = [
    (10, :already_fixed), (11, :failed_fix), (730, :failed_fix), (731, :separate),
  ]
  for (hours, kind) in expected {
    var later = copy desk
    later.receive(complaint("3D", :no_heat, hours: hours))
    expect kinds(later, 1)[0] == kind
  }
}

test "the seconds of a report and a repair decide nothing, even at the end of the 30 days" {
  (repaired, received) = (each(0s, 30s, 59s), each(0s, 30s, 59s))
  var desk = cold(["2C"])
  join(edit desk, [0], east)
  desk.finish(0, Repair { at: hour(10) + repaired })
  expected: List<(Moment, Kind)> = [
    (hour(10), :already_fixed), (hour(10) + 1m, :failed_fix),
    (hour(730), :failed_fix), (hour(730) + 1m, :separate),
  ]
  for (minute, kind) in expected {
    var later = copy desk
    later.receive(Report { ..complaint("3D", :no_heat), received: minute + received })
    expect kinds(later, 1)[0] == kind
  }
}

test "a boiler repair isn't blamed for one new home, but is for several" {
  var desk = cold(["2C"])
  join(edit desk, [0], boiler)
  desk.finish(0, Repair { at: hour(10) })
  desk.receive(complaint("1A", :no_heat, hours: 20))
  expect kinds(desk, 1) == [:separate, :remote_failure]
  for home in ["2A", "3C", "4C"] { desk.receive(complaint(home, :no_heat, hours: 20)) }
  expect kinds(desk, 1) == [:failed_fix, :shared_fault, :separate]
}

test "a job whose reports were all taken off it is never suggested" {
  var desk = cold(["2C"])
  join(edit desk, [0], east)
  desk.return_to_inbox(0)
  expect kinds(desk, 0) == [:separate]
}

test "there's nothing to suggest for a message that isn't clear" {
  expect kinds(desk_with([complaint("1A", :unclear)]), 0) == []
}

// Few homes and symptoms, so that the reports often have something in common.
type Few = Int where 1 <= it <= 3
type Step = write(Few, Few, Few) | accept(Few, Few) | finish(Few)

fn play(steps: [Step]) -> Desk {
  var desk = Desk()
  for now, step in steps {
    match step {
      :write(floor, door, choice) => {
        symptom = [Symptom.no_heat, :wet_ceiling, :leak][choice - 1]
        desk.receive(complaint(Address { floor, door }.label(), symptom, hours: now))
      }
      :accept(report, choice) => {
        id = summary.waiting(desk).get(report - 1) else continue
        offered = suggestions(block(), desk, id)
        desk.join(offered[(choice - 1) % offered.size].plan)
      }
      :finish(job) => if desk.is_open(job - 1) { desk.finish(job - 1, Repair { at: hour(now) }) }
    }
  }

  desk
}

test "two waiting homes with a part in common are offered one job" (steps: List<Step>) {
  desk = play(steps)
  for id in summary.waiting(desk) {
    offered = suggestions(block(), desk, id)
    report = desk.entries[id].report
    for other_id in summary.waiting(desk) {
      other = desk.entries[other_id].report
      if other.home == report.home or other.symptom.fault != report.symptom.fault { continue }
      if trace.suspects(block(), report).any(part => could_cause(block(), part, other)) {
        expect offered.any(it => could_cause(block(), it.plan.part, other))
      }
    }
  }
}

test "a job that's widened takes on the fault that its reports point to" {
  var desk =
    desk_with([complaint("1A", :other), complaint("1A", :no_heat), complaint("2A", :no_heat)])
  join(edit desk, [0, 1], :inside(at("1A")))
  desk.return_to_inbox(0)
  desk.join(suggestions(block(), desk, 2)[0].plan)
  expect (desk.jobs[0].fault, desk.jobs[0].part) == (:heat, west)
}

test "a boiler repair is blamed when a home that it was meant to warm is cold again" {
  var desk = cold(["2C"])
  join(edit desk, [0], boiler)
  desk.finish(0, Repair { at: hour(10) })
  desk.receive(complaint("2C", :no_heat, hours: 20))
  expect kinds(desk, 1) == [:failed_fix, :separate]
}

test "a new symptom from the same home isn't called a duplicate" {
  var desk = desk_with([complaint("2C", :flicker), complaint("2C", :sparks)])
  join(edit desk, [0], :inside(at("2C")))
  expect kinds(desk, 1) == [:known_fault]
}
