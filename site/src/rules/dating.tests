import ./desk { Repair }
import ./report { Report }
import ./helpers { complaint, desk_with, hour, join }

test "a repair can be dated from its job's earliest report until now" {
  // The earliest is neither the first to be logged nor the first that's due.
  var desk = desk_with([
    complaint("1A", :leak, hours: 5, urgency: :emergency),
    complaint("2A", :leak, hours: 3),
    complaint("3A", :leak, hours: 1),
  ])
  join(edit desk, [0, 1], :line(:water, 1))
  expect objection(desk, 0, hour(3) - 1m, hour(9)) == :before_first_report(hour(3))
  for at in [hour(3), hour(4), hour(9)] { expect objection(desk, 0, at, hour(9)) is none }
  expect objection(desk, 0, hour(9) + 1ms, hour(9)) == :still_to_come
}

test "a repair can be dated in the minute of its first report, whatever the seconds" {
  received = hour(3) + 59s
  var desk = desk_with([Report { ..complaint("1A", :leak), received }])
  join(edit desk, [0], :line(:water, 1))
  expect objection(desk, 0, hour(3), hour(9)) is none
  expect objection(desk, 0, hour(3) - 1m, hour(9)) == :before_first_report(received)
}

test "a repair has to follow its job's own failed repairs, but not those of a job that it took in" {
  var desk = desk_with([complaint("1A", :leak), complaint("2A", :leak), complaint("3A", :leak)])
  for id in [0, 1] { join(edit desk, [Size(id)], :line(:water, 1)) }
  for (job, hours) in [(0, 2), (0, 4), (1, 7)] {
    desk.finish(job, Repair { at: hour(hours) })
    desk.reopen(job)
  }

  join(edit desk, [2], :line(:water, 1), jobs: [0, 1])
  for at in [hour(1), hour(3), hour(4)] {
    expect objection(desk, 0, at, hour(9)) == :not_after_failure(hour(4))
  }

  expect objection(desk, 0, hour(4) + 1m, hour(9)) is none
}
