import ./desk { Repair }
import ./office { Office }
import ./report { Report }
import ./helpers { at, block, complaint, desk_with, hour, join, marking }

// Makes every call that's owed, and returns what each was about.
fn ring_round(desk: Desk, edit contacts: Contacts) -> List<Text> {
  var said = List<Text>(), office = Office { building: block(), desk, contacts }
  for call in owed(block(), desk, contacts, hour(0)) {
    for point in call.points {
      office.apply(marking(point), hour(0))
      topic = match point {
        :tell(:held(_), _) => "held"
        :tell(:on_job(_), _) => "on job"
        :tell(:repaired(_, _), _) => "repaired"
        :ask_access(_) => "access"
        :call_off(_) => "off"
        :ask_time(_, _) => "time"
      }

      said.push("{call.home.label()} {topic}")
    }
  }

  contacts = office.contacts
  expect owed(block(), desk, contacts, hour(0)) == []
  said
}

test "tenants hear of each turn that their job takes, once" {
  var contacts = Contacts(), desk = desk_with([complaint("4B", :leak), complaint("4B", :leak)])
  bath = at("4B")
  expect ring_round(desk, edit contacts) == []
  join(edit desk, [0, 1], :inside(bath))
  expect ring_round(desk, edit contacts) == ["4B on job", "4B access"]

  // The job becomes urgent, so the access that was agreed for next week won't do.
  desk.receive(complaint("3B", :wet_ceiling, hours: 1))
  join(edit desk, [2], :inside(bath), jobs: [0])
  expect ring_round(desk, edit contacts) == ["4B on job", "4B access", "3B on job", "3B access"]

  desk.finish(0, Repair { at: hour(2) })
  expect ring_round(desk, edit contacts) == ["4B repaired", "3B repaired"]
  desk.reopen(0)
  expect ring_round(desk, edit contacts) == ["4B on job", "4B access", "3B on job", "3B access"]
}

test "a repeat message is answered without asking for access again" {
  var contacts = Contacts(), desk = desk_with([complaint("1C", :slow_drain)])
  join(edit desk, [0], :inside(at("1C")))
  _ = ring_round(desk, edit contacts)
  desk.receive(complaint("1C", :slow_drain, hours: 5))
  join(edit desk, [1], :inside(at("1C")), jobs: [0])
  expect ring_round(desk, edit contacts) == ["1C on job"]
}

test "a report on hold is called about after a job that's due in the same minute, and no later" {
  job_first: List<Text> = ["2A on job", "2A access", "1A held"]
  hold_first: List<Text> = ["1A held", "2A on job", "2A access"]
  for (later_by, order) in [(0s, job_first), (59s, job_first), (1m, hold_first)] {
    leak = Report { ..complaint("2A", :leak), received: hour(0) + later_by }
    var contacts = Contacts(), desk = desk_with([complaint("1A", :unclear), leak])
    desk.hold(0, :details)
    join(edit desk, [1], :inside(at("2A")))
    expect ring_round(desk, edit contacts) == order
  }
}

test "a new deadline by itself means another call, and so does a new urgency" {
  var contacts = Contacts()
  var desk = desk_with([
    complaint("1A", :flicker, hours: 5),
    complaint("1B", :flicker),
    complaint("1B", :flicker, hours: 160, urgency: :urgent),
  ])
  join(edit desk, [0], :line(:wiring, 1))
  _ = ring_round(desk, edit contacts)
  for id in [1, 2] {
    join(edit desk, [id], :line(:wiring, 1), jobs: [0])
    expect ring_round(desk, edit contacts) == ["1A on job", "1A access", "1B on job", "1B access"]
  }
}

test "nothing is owed if a job's terms change and change back before anyone is called" {
  var contacts = Contacts()
  var desk = desk_with([complaint("1A", :flicker), complaint("1B", :no_power)])
  join(edit desk, [0], :line(:wiring, 1))
  _ = ring_round(desk, edit contacts)
  join(edit desk, [1], :line(:wiring, 1), jobs: [0])
  desk.return_to_inbox(1)
  expect ring_round(desk, edit contacts) == []
}
