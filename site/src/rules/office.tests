import random
import ./access { Terms, terms_of }
import ./backup
import ./building { Part }
import ./calls
import ./choice
import ./suggest { Kind }
import ./helpers { any_change, at, block, complaint, desk_with, hour, join, marking }

test "the practice clock takes a minute for a change, and skips to nine the next day" {
  var office = Office { building: block(), practice_time: hour(23) }
  office.apply(:receive(complaint("1A", :leak)), hour(500))
  expect office.practice_time == hour(23) + 1m
  office.apply(:skip_to_morning, hour(500))
  expect office.practice_time == hour(33)
}

test "a repair keeps the time that it's given, and one that's refused changes nothing" {
  var office = Office {
    building: block(),
    desk: desk_with([complaint("1A", :leak, hours: 2)]),
    practice_time: hour(9),
  }

  join(edit office.desk, [0], :inside(at("1A")))
  before = copy office
  for refused in [hour(1), hour(10)] {
    expect office.apply(:finish(0, "New trap.", refused), hour(500)) fails Stale {}
    expect office == before
  }

  office.apply(:finish(0, "New trap.", hour(5)), hour(500))
  expect office.practice_time == hour(9) + 1m
  office.apply(:reopen(0), hour(500))
  expect office.apply(:finish(0, "", hour(5)), hour(500)) fails Stale {}
  office.apply(:finish(0, "", none), hour(500))
  expect office.desk.jobs[0].repairs()
    == [Repair { at: hour(5), note: "New trap." }, Repair { at: hour(9) + 2m }]
}

test "a report that's held a second time is called about again" {
  var office = Office { building: block() }
  office.apply(:receive(complaint("1A", :unclear)), hour(0))
  for _ in 0..2 {
    office.apply(:hold(0, :details), hour(0))
    office.apply(:mark_told(:held(:details), [0]), hour(0))
    expect calls.owed(office.building, office.desk, office.contacts, hour(0)) == []
  }

  office.apply(:hold(0, :details), hour(0))
  expect calls.owed(office.building, office.desk, office.contacts, hour(0)).size == 1
}

test "a correction only means another call about the same job if it's to another home" {
  for (home, is_told_again) in [("3A", false), ("2A", true)] {
    var office = Office {
      building: block(),
      desk: desk_with([complaint("1A", :leak), complaint("3A", :leak)]),
    }

    join(edit office.desk, [0, 1], :line(:water, 1))
    news = News.on_job(terms_of(summary.jobs(office.desk)[0]))
    office.apply(:mark_told(news, [0, 1]), hour(1))
    office.apply(:return_to_inbox(1), hour(1))
    office.apply(:correct(1, complaint("3A", :leak), complaint(home, :leak, hours: 1)), hour(1))
    join(edit office.desk, [1], :line(:water, 1), jobs: [0])
    points = calls.owed(office.building, office.desk, office.contacts, hour(0))
      .flat_map(call => call.points)
    expect points.has(:tell(news, [1])) == is_told_again
  }
}

test "a home or a job can't be put on a line or in a home that the building doesn't have" {
  var office = Office { building: block(), desk: desk_with([complaint("1A", :no_heat)]) }
  expect office.apply(:set_home(at("1A"), Home { riser: 3 }), hour(0)) fails Stale {}
  for part in [Part.line(:heating, 3), :inside(Address { floor: 6, door: 1 })] {
    plan = Plan { reports: [0], jobs: [], fault: :heat, part }
    expect office.apply(:join(plan), hour(0)) fails Stale {}
  }

  office.apply(:set_home(at("1A"), Home { stack: 4, riser: 2, circuit: 5 }), hour(0))
  expect office.building.line_of(at("1A"), :heating) == 2
}

test "a home that an old backup put on missing lines can be mended, a line at a time" {
  var office = Office { building: block() }
  office.building.homes[at("1A")] = Home { stack: 9, riser: 9 }
  office.apply(:set_home(at("1A"), Home { stack: 1, riser: 9 }), hour(0))
  office.apply(:set_home(at("1A"), Home { stack: 1, riser: 1 }), hour(0))
  expect office.building.homes.get(at("1A")) == Home { stack: 1, riser: 1 }
}

// Every change has to be accepted, and `check` sees the office after each.
fn play_a_day(seed: u32, check: fn(edit Office)) {
  var office = Office { building: block() }, rng = random.new(seed)
  for hours in 0..40 {
    change = any_change(edit rng, office, hours) else continue
    office.apply(change, hour(hours))
    check(edit office)
  }
}

test "whatever the clerk does, the backup restores it all" (seed: u32) {
  play_a_day(seed, (edit office) => {
    make_calls(edit office)
    expect backup.parse(backup.write(office)) == office
  })
}

fn make_calls(edit office: Office) {
  for call in calls.owed(office.building, office.desk, office.contacts, hour(0)) {
    for point in call.points { office.apply(marking(point), hour(0)) }
  }
}

test "whatever the clerk does, each tenant ends up knowing their own job's terms" (seed: u32) {
  // This is kept from the tenants' side, and never looks at the office's contacts.
  var heard = Map<(Address, ReportId), News>(), agreed = Map<(Address, JobId), Terms>()
  var homes = block().homes
  play_a_day(seed, (edit office) => {
    // Someone who has just moved in has agreed to nothing.
    agreed.retain((key, _) => office.building.homes.get(key.0)?.tenant == homes.get(key.0)?.tenant)
    homes = office.building.homes
    for call in calls.owed(office.building, office.desk, office.contacts, hour(0)) {
      for point in call.points {
        match point {
          :tell(news, reports) => for id in reports { heard[(call.home, id)] = news }
          :ask_access(access) => agreed[(call.home, access.terms.job)] = access.terms
          else => panic("nothing is booked on these days")
        }
      }
    }

    make_calls(edit office)
    expect calls.owed(office.building, office.desk, office.contacts, hour(0)) == []
    for id, entry in office.desk.entries {
      :job(job_id) = entry.place else continue
      (home, job) = (entry.report.home, office.desk.jobs[job_id])
      if job.repair is some(repair) {
        expect heard.get((home, id)) == :repaired(job_id, repair.at)
        continue
      }

      on_job = office.desk.entries.filter(it => it.place == entry.place).map(it => it.report)
      terms = Terms {
        job: job_id,
        failures: job.failed.size,
        urgency: on_job.min_by(it => it.urgency.allowed)?.urgency else :routine,
        due: on_job.map(it => it.received + it.urgency.allowed).min() else hour(0),
      }

      expect heard.get((home, id)) == :on_job(terms) and agreed.get((home, job_id)) == terms
    }
  })
}

// The proofs don't say when a source has to be put first, or fix the whole order.
test "whatever the clerk does, the suggestions are ranked by how much points to them" (seed: u32) {
  usual: List<Kind> = [
    :duplicate,
    :known_fault,
    :already_fixed,
    :failed_fix,
    :building_wide,
    :shared_fault,
    :separate,
    :remote_failure,
    :remote_shared,
  ]
  play_a_day(seed, (edit office) => {
    (building, desk) = (office.building, office.desk)
    for id in summary.waiting(desk) {
      offered = suggest.suggestions(building, desk, id)
      order = if desk.entries[id].report.urgency == :emergency {
        usual.filter(kind => kind != :already_fixed) + [Kind.already_fixed]
      } else {
        usual
      }

      expect offered == order.flat_map(kind => offered.filter(it => it.kind == kind))
      expect Set.of(offered.map(it => it.plan)).size == offered.size
      expect Set.of(offered.map(it => choice.subject_of(it))).size == offered.size
      for suggestion in offered.filter(it => it.kind.is_shared()) {
        :source(service) = suggestion.plan.part else continue
        homes = Set.of(desk.reports_in(suggestion.plan).map(it => it.home))
        on_worst_line = building.lines(service)
            .map(line => building.homes_on(service, line).count(home => homes.has(home)))
            .max()
          else 0
        expect (suggestion.kind == :building_wide) == (homes.size - on_worst_line >= 2)
      }
    }
  })
}

// The desk without a job, whose reports are turned into ones that point to nothing.
fn without_job(take desk: Desk, job: JobId) -> Desk {
  for id in summary.reports_on(desk, job) {
    desk.return_to_inbox(id)
    desk.correct(id, Report { ..desk.entries[id].report, symptom: :unclear })
  }

  desk
}

test "whatever the clerk does, an earlier repair takes nothing from an Emergency" (seed: u32) {
  play_a_day(seed, (edit office) => {
    (building, desk) = (office.building, office.desk)
    for id in summary.waiting(desk) {
      report = desk.entries[id].report
      if report.urgency != :emergency { continue }

      var less_urgent = copy desk
      less_urgent.correct(id, Report { ..report, urgency: :urgent })
      repaired =
        suggest.suggestions(building, less_urgent, id).filter(it => it.kind == :already_fixed)
      var cleared = copy desk
      for it in repaired { cleared = without_job(cleared, it.plan.jobs[0]) }
      expect suggest.suggestions(building, desk, id)
        == suggest.suggestions(building, cleared, id) + repaired
    }
  })
}
