import ./helpers { at, complaint, desk_with, hour, join }

fn hours(start: Int, end: Int) -> Slot { Slot { start: hour(start), end: hour(end) } }

// What becomes of these visits at 10:00, if a report is joined to all of their jobs.
fn merger_of(slots: [Slot]) -> Merger {
  var desk = desk_with(List.filled(slots.size + 1, complaint("1A", :no_heat))), diary = Diary {}
  for id, slot in slots {
    join(edit desk, [id], :inside(at("1A")))
    diary.slots[id] = slot
  }

  plan = Plan {
    reports: [slots.size],
    jobs: diary.slots.keys(),
    fault: :heat,
    part: :source(:heating),
  }

  diary.merger(desk, plan, hour(10))
}

expect merger_of([hours(8, 10)]) == Merger { kept: hours(8, 10), canceled: [] }
expect merger_of([hours(12, 13), hours(12, 13)]) == Merger { kept: hours(12, 13), canceled: [] }
expect merger_of([hours(12, 13), hours(9, 15), hours(9, 14)]).kept == hours(9, 14)

expect merger_of([hours(8, 10), hours(12, 13)])
  == Merger { kept: hours(12, 13), canceled: [(0, hours(8, 10))] }

expect merger_of([hours(8, 10), hours(7, 9)]).kept is none

test "jobs that merge at one time bring the answers of both, and a refusal counts first" {
  slot = hours(12, 13)
  var diary = Diary {}
  said: List<(Text, JobId, Answer)> = [
    ("1A", 0, :agreed), ("2A", 1, :agreed), ("3A", 0, :refused), ("3A", 1, :agreed),
  ]
  for (home, job, answer) in said {
    diary.record(Ask { home: at(home), job, slot }, answer, hour(0))
  }

  homes = [at("1A"), at("2A"), at("3A")]
  diary.join([0, 1], 0, slot, homes)
  expect homes.map(home => diary.answer_to(Ask { home, job: 0, slot })?.label else "")
    == ["Agreed", "Agreed", "Refused"]
}
