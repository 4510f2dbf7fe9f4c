import json
import ./building { Part }
import ./desk { Repair, Stale }
import ./helpers { at, complaint, desk_with, hour, join }

const riser = Part.line(:heating, 1)

fn urgency_and_due(desk: Desk) -> List<(JobId, Urgency, Moment)> {
  jobs(desk).map(summary => (summary.id, summary.urgency, summary.due))
}

test "the urgency and the deadline can come from different reports" {
  var desk = desk_with([
    complaint("1A", :no_heat, urgency: :routine),
    complaint("2A", :no_heat, hours: 166, urgency: :emergency),
  ])
  join(edit desk, [0, 1], riser)
  expect urgency_and_due(desk) == [(0, :emergency, hour(168))]
}

test "merged jobs become one, which has the earliest deadline" {
  var desk = desk_with([
    complaint("1A", :no_heat, hours: 5),
    complaint("2A", :no_heat, hours: 2),
    complaint("3A", :no_heat, hours: 9, urgency: :routine),
  ])
  join(edit desk, [0], :inside(at("1A")))
  join(edit desk, [1], :inside(at("2A")))
  expect urgency_and_due(desk) == [(1, :urgent, hour(26)), (0, :urgent, hour(29))]
  join(edit desk, [2], riser, jobs: [0, 1])
  expect urgency_and_due(desk) == [(0, :urgent, hour(26))]
  expect desk.jobs[0].part == riser and waiting(desk) == []
}

test "a report after a repair reopens the job with its first deadline, and an earlier one doesn't" {
  var desk = desk_with([
    complaint("1A", :no_heat),
    complaint("2A", :no_heat, hours: 10),
    complaint("3A", :no_heat, hours: 11),
  ])
  repair = Repair { at: hour(10), note: "Bled the riser" }
  join(edit desk, [0], riser)
  desk.finish(0, repair)
  join(edit desk, [1], riser, jobs: [0])
  expect not desk.is_open(0)
  join(edit desk, [2], riser, jobs: [0])
  expect desk.is_open(0) and desk.jobs[0].failed == [repair]
  expect urgency_and_due(desk) == [(0, :urgent, hour(24))]
}

test "a report can't be settled twice, and waits again once it's taken off its job" {
  var desk = desk_with([complaint("1A", :dead_outlet), complaint("2A", :no_heat, hours: 3)])
  desk.hold(0, :details)
  expect waiting(desk) == [1, 0]
  join(edit desk, [1], riser)
  expect join(edit desk, [1], riser) fails Stale {}
  expect desk.hold(1, :details) fails Stale {}
  desk.return_to_inbox(1)
  expect waiting(desk) == [1, 0] and jobs(desk) == []
}

test "a plan is refused if one of its jobs has been emptied, or merged into another" {
  var desk = desk_with(["1A", "2A", "3A", "4A"].map(home => complaint(home, :no_heat)))
  for id in 0..3 { join(edit desk, [Size(id)], riser) }
  desk.return_to_inbox(2)
  join(edit desk, [3], riser, jobs: [0, 1])
  for gone in [1, 2] {
    expect join(edit desk, [2], riser, jobs: [gone]) fails Stale {}
    expect join(edit desk, [2], riser, jobs: [0, gone]) fails Stale {}
  }
}

test "a saved desk that has a report on a missing job isn't loaded" {
  var desk = desk_with([complaint("1A", :no_heat)])
  join(edit desk, [0], riser)
  saved = json.encode(desk)
  expect json.try_decode<Desk>(saved) == desk
  expect json.try_decode<Desk>(saved.replace(`"job":0`, `"job":1`)) is none
}
