import ./helpers { block, complaint, hour }

test "the practice clock takes a minute for a change, and skips to nine the next day" {
  var office = Office { building: block(), practice_time: hour(23) }
  office.apply(:receive(complaint("1A", :leak)), hour(500))
  expect office.practice_time == hour(23) + 1m
  office.apply(:skip_to_morning, hour(500))
  expect office.practice_time == hour(33)
}

test "a report that's held a second time is called about again" {
  var office = Office { building: block() }
  office.apply(:receive(complaint("1A", :unclear)), hour(0))
  for _ in 0..2 {
    office.apply(:hold(0, :details), hour(0))
    office.apply(:cover(:tell(:held(:details), [0])), hour(0))
    expect calls.owed(office.building, office.desk, office.contacts) == []
  }

  office.apply(:hold(0, :details), hour(0))
  expect calls.owed(office.building, office.desk, office.contacts).size == 1
}
