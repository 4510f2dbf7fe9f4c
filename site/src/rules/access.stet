// Which apartments a repair crew has to get into, and why.
import json { Json }
import ./building { Address, Building, Part }
import ./desk { Desk, JobId, ReportId }
import ./diary { Ask, Visit }
import ./report { Report, Urgency }
import ./summary { Summary, summarize }

pub table Need | label: Str {
  cause        | "The fault is likely here"
  reported     | "Reported the problem"
  shutoff      | "Has the stack's valve"
  vent         | "Has the riser's air vent"
  above        | "Is above a wet ceiling"
}

// What a tenant is told about a job, or agrees to. If any of it changes, they need another call.
pub data Terms is Json { job: JobId, failures: Size, urgency: Urgency, due: Moment }

pub fn terms_of(job: Summary) -> Terms {
  claim result.job == job.id and result.failures == job.job.failed.size
  claim result.urgency == job.urgency and result.due == job.due

  Terms { job: job.id, failures: job.job.failed.size, urgency: job.urgency, due: job.due }
}

// One row of the access list: a home that a job's crew has to enter.
pub data Access { home: Address, need: Need, terms: Terms }

pub fn Access.ask(self, visit: Visit) -> Ask { Ask { home: @home, job: @terms.job, visit } }

// The homes to enter for one job, each named once. A finished job needs none.
pub fn access_for(building: Building, desk: Desk, job: Summary) -> List<Access> {
  // The list has just the homes that the job needs, with the reason and the job's terms.
  claim every access in result { access.terms == terms_of(job) }
  claim every access in result { need_for(building, desk, job, access.home) == access.need }
  claim every home: Address {
    result.count(access => access.home == home)
      == if need_for(building, desk, job, home) is none { 0 } else { 1 }
  }

  var needs = Map<Address, Need>()
  if not job.is_open() { return [] }
  if job.job.part is :inside(home) { needs[home] = :cause }
  if fitting(building, job) is some((home, need)) { needs[home] = need }
  for at, id in job.reports {
    invariant every home: Address {
      needs.get(home) == first_need(building, desk, job.job.part, job.reports[..at], [], home)
    }

    _ = needs.get_or_insert(desk.entries[id].report.home, :reported)
  }

  // These come last, so that a home with any other reason keeps it.
  for at, id in job.reports {
    invariant every home: Address {
      needs.get(home)
        == first_need(building, desk, job.job.part, job.reports, job.reports[..at], home)
    }

    report = desk.entries[id].report
    if report.symptom == :wet_ceiling and building.above(report.home) is some(home) {
      _ = needs.get_or_insert(home, :above)
    }
  }

  needs.map((home, need) => Access { home, need, terms: terms_of(job) })
}

// A stack is shut off from its lowest home, and a riser is bled from its highest, whether or not
// those tenants have noticed anything. Breakers and plant are in the common parts.
fn fitting(building: Building, job: Summary) -> (Address, Need)? {
  claim every home: Address {
    fitting_in(building, job.job.part, home)
      == if result is some((at, need)) and at == home { need } else { none }
  }

  match job.job.part {
    :line(:water, line) => (try building.homes_on(:water, line).first(), :shutoff)
    :line(:heating, line) => (try building.homes_on(:heating, line).last(), :vent)
    else => none
  }
}

// The homes to enter for every open job, with the earliest deadline first.
pub fn access_list(building: Building, desk: Desk) -> List<Access> {
  // The list has just the homes that each job needs, with the reason and the job's present terms.
  claim every id: JobId {
    every home: Address {
      result.count(access => access.terms.job == id and access.home == home)
        == if is_needed(building, desk, id, home) { 1 } else { 0 }
    }
  }

  claim every access in result {
    summarize(desk, access.terms.job) is some(job)
      and access.terms == terms_of(job)
      and need_for(building, desk, job, access.home) == access.need
  }

  // The rest don't go by need_for, so that a slip there can't keep a crew out unnoticed. An open
  // job always lists each tenant who has a report on it, and the home above each wet ceiling.
  claim every entry in desk.entries {
    every home: Address {
      if entry.place is :job(id)
          and desk.is_open(id)
          and (home == entry.report.home or is_over_wet_ceiling(building, home, entry.report)) {
        result.count(access => access.terms.job == id and access.home == home) == 1
      }
    }
  }

  // Nobody is asked to let a crew in for a job that's finished.
  claim every access in result { desk.is_open(access.terms.job) }

  jobs = summary.jobs(desk)
  all = jobs.flat_map(job => access_for(building, desk, job))
  prove every id: JobId {
    every home: Address {
      all.count(it => it.terms.job == id and it.home == home)
        == if is_needed(building, desk, id, home) { jobs.count(job => job.id == id) } else { 0 }
    }
  } by {
    listed_once_each(building, desk, jobs, id, home)
  }

  all
}

pub fn homes_needed(building: Building, desk: Desk, id: JobId) -> List<Address> {
  claim every home: Address { result.has(home) == is_needed(building, desk, id, home) }

  job = summarize(desk, id) else return []
  access_for(building, desk, job).map(access => access.home)
}

pub spec fn is_needed(building: Building, desk: Desk, id: JobId, home: Address) -> Bool {
  summarize(desk, id) is some(job) and need_for(building, desk, job, home) is not none
}

// Why a job needs a home, if it does.
pub spec fn need_for(building: Building, desk: Desk, job: Summary, home: Address) -> Need? {
  if job.job.repair is not none { return none }
  first_need(building, desk, job.job.part, job.reports, job.reports, home)
}

// A home that has several reasons is given the first of these.
spec fn first_need(
  building: Building,
  desk: Desk,
  part: Part,
  tenants: [ReportId],
  ceilings: [ReportId],
  home: Address,
) -> Need? {
  if fitting_in(building, part, home) is some(need) { return need }
  if part == :inside(home) { return :cause }
  if tenants.any(id => desk.entries.get(id)?.report.home == home) { return :reported }
  if ceilings.any(
    id => desk.entries.get(id) is some(entry) and is_over_wet_ceiling(building, home, entry.report)
  ) {
    return :above
  }

  none
}

spec fn fitting_in(building: Building, part: Part, home: Address) -> Need? {
  :line(service, line) = part else return none
  if building.line_of(home, service) != line { return none }
  is_lowest = every other: Address {
    building.line_of(other, service) != line or home.is_at_or_before(other)
  }

  is_highest = every other: Address {
    building.line_of(other, service) != line or other.is_at_or_before(home)
  }

  if service == :water and is_lowest { return :shutoff }
  if service == :heating and is_highest { :vent } else { none }
}

spec fn is_over_wet_ceiling(building: Building, home: Address, report: Report) -> Bool {
  report.symptom == :wet_ceiling
    and home.door == report.home.door
    and home.floor == report.home.floor + 1
    and home.floor <= building.floors
}

// Putting the jobs' lists together neither drops nor repeats a home.
proof fn listed_once_each(
  building: Building,
  desk: Desk,
  jobs: [Summary],
  id: JobId,
  home: Address,
) {
  require every job in jobs { summarize(desk, job.id) == job }

  require every job in jobs { access_for(building, desk, job) returns _ }

  spec all = jobs.flat_map(job => access_for(building, desk, job))
  claim all.count(it => it.terms.job == id and it.home == home)
    == if is_needed(building, desk, id, home) { jobs.count(job => job.id == id) } else { 0 }

  last = jobs.last() else return
  listed_once_each(building, desk, jobs[..jobs.size - 1], id, home)
  prove access_for(building, desk, last).count(it => it.terms.job == id and it.home == home)
    == if last.id == id {
      access_for(building, desk, last).count(it => it.home == home)
    } else {
      0
    }
}
