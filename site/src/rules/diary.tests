import json
import ./helpers { at, complaint, desk_with, hour, join }

fn hours(start: Int, end: Int) -> Visit { Visit { start: hour(start), end: hour(end) } }

// What becomes of these visits at 10:00, if a report is joined to all of their jobs.
fn merger_of(visits: [Visit]) -> Merger {
  var desk = desk_with(List.filled(visits.size + 1, complaint("1A", :no_heat))), diary = Diary {}
  for id, visit in visits {
    join(edit desk, [id], :inside(at("1A")))
    diary.book(id, visit)
  }

  plan = Plan {
    reports: [visits.size],
    jobs: diary.visits.keys(),
    fault: :heat,
    part: :source(:heating),
  }

  diary.merger(desk, plan, hour(10))
}

expect merger_of([hours(8, 10)]) == Merger { kept: hours(8, 10), canceled: [] }
expect merger_of([hours(12, 13), hours(12, 13)]) == Merger { kept: hours(12, 13), canceled: [] }
expect merger_of([hours(12, 13), hours(9, 15), hours(9, 14)]).kept == hours(9, 14)

expect merger_of([hours(8, 10), hours(12, 13)])
  == Merger { kept: hours(12, 13), canceled: [(0, hours(8, 10))] }

expect merger_of([hours(8, 10), hours(7, 9)]).kept is none

test "jobs that merge at one time bring the answers of both, and a refusal counts first" {
  visit = hours(12, 13)
  var diary = Diary {}
  said: List<(Text, JobId, Answer)> = [
    ("1A", 0, :agreed), ("2A", 1, :agreed), ("3A", 0, :refused), ("3A", 1, :agreed),
  ]
  for (home, job, answer) in said {
    diary.record(Ask { home: at(home), job, visit }, answer, hour(0))
  }

  homes = [at("1A"), at("2A"), at("3A")]
  diary.join([0, 1], 0, visit, homes)
  expect homes.map(home => diary.answer_to(Ask { home, job: 0, visit })?.label else "")
    == ["Agreed", "Agreed", "Refused"]
}

test "a visit is saved and read as a slot, as it is in every desk and backup so far" {
  var diary = Diary {}
  diary.book(3, hours(12, 13))
  diary.record(Ask { home: at("1A"), job: 3, visit: hours(12, 13) }, :agreed, hour(0))
  time = `{"start":"1970-01-01T12:00:00.000Z","end":"1970-01-01T13:00:00.000Z"}`
  ask = `{"home":{"floor":1,"door":1},"job":3,"slot":` + time + "}"
  rest = `"answer":"agreed","at":"1970-01-01T00:00:00.000Z","known_as":3,"is_withdrawn":false`
  saved = `{"slots":[[3,` + time + `]],"replies":[{"ask":` + ask + "," + rest + "}]}"
  expect json.encode(diary) == saved and json.try_decode<Diary>(saved) == diary
}
