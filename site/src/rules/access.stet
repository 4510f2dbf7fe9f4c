// Which apartments a repair crew has to get into, and why.
import json { Json }
import ./building { Address, Building }
import ./desk { Desk, JobId }
import ./report { Report, Urgency }
import ./summary { Summary }

pub table Need | label: Str {
  cause        | "The fault is likely here"
  reported     | "Reported the problem"
  shutoff      | "Has the stack's valve"
  vent         | "Has the riser's air vent"
  above        | "Is above a wet ceiling"
}

// What a tenant is told about a job, or agrees to. If any of it changes, they need another call.
pub data Terms is Json { job: JobId, failures: Size, urgency: Urgency, due: Moment }

pub fn terms_of(job: Summary) -> Terms {
  Terms { job: job.id, failures: job.job.failed.size, urgency: job.urgency, due: job.due }
}

pub data Visit { home: Address, need: Need, terms: Terms }

// The homes to enter for one job, each named once. A finished job needs none.
pub fn visits_for(building: Building, desk: Desk, job: Summary) -> List<Visit> {
  claim every visit in result { visit.terms.job == job.id }
  claim every home: Address { result.count(visit => visit.home == home) <= 1 }

  // Whatever the job blames, the crew can get in above each of its wet ceilings.
  claim if job.job.repair is none {
    every id in job.reports {
      every home: Address {
        if is_over_wet_ceiling(building, home, desk.entries[id].report) {
          result.any(visit => visit.home == home)
        }
      }
    }
  }

  // That's only the reason given to a home that really is above one, and hasn't complained itself.
  claim every visit in result {
    if visit.need == :above { is_only_above(building, desk, job, visit.home) }
  }

  var needs = Map<Address, Need>()
  if job.job.repair is not none { return [] }
  if job.job.part is :inside(home) { needs[home] = :cause }
  if fitting(building, job) is some((home, need)) { needs[home] = need }
  for at, id in job.reports {
    invariant every _, need in needs { need != :above }
    invariant every done in job.reports[..at] { needs.has(desk.entries[done].report.home) }
    invariant if job.job.part is :inside(home) { needs.has(home) }

    _ = needs.get_or_insert(desk.entries[id].report.home, :reported)
  }

  // These come last, so that a home with any other reason keeps it.
  for at, id in job.reports {
    invariant every done in job.reports[..at] {
      every home: Address {
        if is_over_wet_ceiling(building, home, desk.entries[done].report) { needs.has(home) }
      }
    }

    invariant every home: Address {
      if job.involves(desk, home) { needs.has(home) }
    }

    invariant every home, need in needs {
      if need == :above { is_only_above(building, desk, job, home) }
    }

    report = desk.entries[id].report
    if report.symptom == :wet_ceiling and building.above(report.home) is some(home) {
      _ = needs.get_or_insert(home, :above)
    }
  }

  needs.map((home, need) => Visit { home, need, terms: terms_of(job) })
}

// A stack is shut off from its lowest home, and a riser is bled from its highest, whether or not
// those tenants have noticed anything. Breakers and plant are in the common parts.
fn fitting(building: Building, job: Summary) -> (Address, Need)? {
  match job.job.part {
    :line(:water, line) => (try building.homes_on(:water, line).first(), :shutoff)
    :line(:heating, line) => (try building.homes_on(:heating, line).last(), :vent)
    else => none
  }
}

// Every visit for every open job, with the earliest deadline first.
pub fn visits(building: Building, desk: Desk) -> List<Visit> {
  // While a job is open, the home above each of its wet ceilings is on its access list, once.
  claim every entry in desk.entries {
    every home: Address {
      if entry.place is :job(id)
          and desk.is_open(id)
          and is_over_wet_ceiling(building, home, entry.report) {
        result.count(visit => visit.terms.job == id and visit.home == home) == 1
      }
    }
  }

  jobs = summary.jobs(desk)
  proof listed_once_each(building, desk, jobs)
  jobs.flat_map(job => visits_for(building, desk, job))
}

spec fn is_over_wet_ceiling(building: Building, home: Address, report: Report) -> Bool {
  report.symptom == :wet_ceiling
    and home.door == report.home.door
    and home.floor == report.home.floor + 1
    and home.floor <= building.floors
}

spec fn is_only_above(building: Building, desk: Desk, job: Summary, home: Address) -> Bool {
  job.reports.any(id => is_over_wet_ceiling(building, home, desk.entries[id].report))
    and not job.involves(desk, home)
}

// Putting the jobs' lists together neither drops nor repeats a visit.
proof fn listed_once_each(building: Building, desk: Desk, jobs: [Summary]) {
  spec all = jobs.flat_map(job => visits_for(building, desk, job))
  claim every id: JobId {
    every home: Address {
      if jobs.all(
        job => job.id != id or visits_for(building, desk, job).any(it => it.home == home)
      ) {
        all.count(it => it.terms.job == id and it.home == home) == jobs.count(job => job.id == id)
      }
    }
  }

  if not jobs.is_empty() { listed_once_each(building, desk, jobs[..jobs.size - 1]) }
}
