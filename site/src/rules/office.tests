import ./building { Part }
import ./helpers { at, block, complaint, desk_with, hour, join }

test "the practice clock takes a minute for a change, and skips to nine the next day" {
  var office = Office { building: block(), practice_time: hour(23) }
  office.apply(:receive(complaint("1A", :leak)), hour(500))
  expect office.practice_time == hour(23) + 1m
  office.apply(:skip_to_morning, hour(500))
  expect office.practice_time == hour(33)
}

test "a report that's held a second time is called about again" {
  var office = Office { building: block() }
  office.apply(:receive(complaint("1A", :unclear)), hour(0))
  for _ in 0..2 {
    office.apply(:hold(0, :details), hour(0))
    office.apply(:cover(:tell(:held(:details), [0])), hour(0))
    expect calls.owed(office.building, office.desk, office.contacts) == []
  }

  office.apply(:hold(0, :details), hour(0))
  expect calls.owed(office.building, office.desk, office.contacts).size == 1
}

test "a correction only means another call about the same job if it's to another home" {
  for (home, is_told_again) in [("3A", false), ("2A", true)] {
    var office = Office {
      building: block(),
      desk: desk_with([complaint("1A", :leak), complaint("3A", :leak)]),
    }

    join(edit office.desk, [0, 1], :line(:water, 1))
    news = calls.News.on_job(access.terms_of(summary.jobs(office.desk)[0]))
    office.apply(:cover(:tell(news, [0, 1])), hour(1))
    office.apply(:return_to_inbox(1), hour(1))
    office.apply(:correct(1, complaint(home, :leak, hours: 1)), hour(1))
    join(edit office.desk, [1], :line(:water, 1), jobs: [0])
    points = calls.owed(office.building, office.desk, office.contacts).flat_map(call => call.points)
    expect points.has(:tell(news, [1])) == is_told_again
  }
}

test "a home or a job can't be put on a line or in a home that the building doesn't have" {
  var office = Office { building: block(), desk: desk_with([complaint("1A", :no_heat)]) }
  expect office.apply(:set_home(at("1A"), Home { riser: 3 }), hour(0)) fails Stale {}
  for part in [Part.line(:heating, 3), :inside(Address { floor: 6, door: 1 })] {
    plan = Plan { reports: [0], jobs: [], fault: :heat, part }
    expect office.apply(:join(plan), hour(0)) fails Stale {}
  }

  office.apply(:set_home(at("1A"), Home { stack: 4, riser: 2, circuit: 5 }), hour(0))
  expect office.building.line_of(at("1A"), :heating) == 2
}

test "a home that an old backup put on missing lines can be mended, a line at a time" {
  var office = Office { building: block() }
  office.building.homes[at("1A")] = Home { stack: 9, riser: 9 }
  office.apply(:set_home(at("1A"), Home { stack: 1, riser: 9 }), hour(0))
  office.apply(:set_home(at("1A"), Home { stack: 1, riser: 1 }), hour(0))
  expect office.building.homes.get(at("1A")) == Home { stack: 1, riser: 1 }
}
