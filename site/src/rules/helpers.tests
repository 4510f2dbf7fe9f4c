// Short ways to write homes, times and reports in the tests of the rules, and to draw changes.
import random { Rng }
import ./building { Address, Building, Door, Floor, Home, Part, Service }
import ./by_hand
import ./calls { Point }
import ./choice { LeftOut }
import ./dating
import ./desk { Desk, JobId, Plan, ReportId }
import ./office { Change, Office }
import ./report { Report, Symptom, Urgency }
import ./suggest
import ./summary

// Five floors of four homes, on the usual plan.
pub fn block() -> Building { Building("Test House", 5, 4) }

pub fn at(label: Str) -> Address { block().find(label) else panic("no such home") }

pub fn hour(hours: Int) -> Moment { Moment.epoch() + 1h * hours }

pub fn complaint(home: Str, symptom: Symptom, hours: Int = 0, urgency: Urgency? = none) -> Report {
  Report {
    home: at(home),
    symptom,
    urgency: urgency else symptom.usual_urgency,
    received: hour(hours),
  }
}

pub fn desk_with(reports: [Report]) -> Desk {
  var desk = Desk()
  for report in reports { desk.receive(report) }
  desk
}

// Puts waiting reports on a new job, or on the jobs that are given.
pub fn join(edit desk: Desk, reports: [ReportId], part: Part, jobs: [JobId] = []) {
  fault = desk.entries[reports[0]].report.symptom.fault
  desk.join(Plan { reports, jobs, fault, part })
}

// What marking a line of a call Done or Agreed asks for.
pub fn marking(point: Point) -> Change {
  match point {
    :call_off(ask) => :mark_called_off(ask)
    :tell(news, reports) => :mark_told(news, reports)
    :ask_access(access) => :set_access(access, true)
    :ask_time(ask, _) => :answer(ask, :agreed)
  }
}

// A drawn day has few homes and problems, so that its reports often have something in common.
const problems = [Symptom.no_heat, :flicker, :wet_ceiling, :leak]

fn any_report(edit rng: Rng, hours: Int) -> Report {
  Report {
    home: Address { floor: Floor(1 + rng.below(3)), door: Door(1 + rng.below(4)) },
    symptom: problems[rng.below(problems.size)],
    urgency: Urgency.all[rng.below(3)],
    received: hour(hours),
  }
}

// Something that the page would let the clerk do to a report, a job or a home, if the dice land on
// anything. A third are new reports, so that there's something to choose from. Changes to visits
// and calls are drawn in visits.tests.
pub fn any_change(edit rng: Rng, office: Office, hours: Int) -> Change? {
  (building, desk) = (office.building, office.desk)
  waiting = summary.waiting(desk)
  jobs = summary.jobs(desk)
  match rng.below(15) {
    0..=4 => :receive(any_report(edit rng, hours))
    5 => {
      id = try one_of(edit rng, waiting)
      :correct(id, desk.entries[id].report, any_report(edit rng, hours))
    }
    6 => :hold(try one_of(edit rng, waiting), :no_answer)
    7 => :return_to_inbox(try one_of(edit rng, (try one_of(edit rng, jobs)).reports))
    8 | 9 => {
      id = try one_of(edit rng, waiting)
      index = rng.below(suggest.suggestions(building, desk, id).size)
      left_out = LeftOut {
        reports: Set.of([Size(rng.below(9))]),
        jobs: Set.of([Size(rng.below(4))]),
      }

      :join((try choice.of(building, desk, id, index, left_out)).plan)
    }
    10 => {
      id = try one_of(edit rng, waiting)
      target = try one_of(edit rng, by_hand.targets(building, desk, desk.entries[id].report))
      :join(try target.plan(desk, id))
    }
    11 | 12 => {
      job = try one_of(edit rng, jobs)
      if not job.is_open() { return :reopen(job.id) }
      earlier = hour(hours - rng.below(8))
      is_allowed = dating.objection(desk, job.id, earlier, hour(hours)) is none
      :finish(job.id, "", if is_allowed and rng.below(3) > 0 { earlier } else { none })
    }
    13 => {
      home = any_report(edit rng, hours).home
      tenant = ["", "Ann Lee", "Ann Li"][rng.below(3)]
      :set_home(home, Home { ..try building.homes.get(home), tenant })
    }
    else => {
      home = any_report(edit rng, hours).home
      service = Service.all[rng.below(3)]
      line = if rng.below(3) == 0 { none } else { one_of(edit rng, building.lines(service)) }
      :set_home(home, (try building.homes.get(home)).with_line(service, line))
    }
  }
}

pub fn one_of<T: Copy + Owned>(edit rng: Rng, items: [T]) -> T? {
  if items.is_empty() { none } else { items[rng.below(items.size)] }
}
