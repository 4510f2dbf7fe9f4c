// Which apartments a repair crew has to get into, and why.
import json { Json }
import ./building { Address, Building }
import ./desk { Desk, JobId }
import ./report { Urgency }
import ./summary { Summary }

pub table Need | label: Str {
  cause        | "The fault is likely here"
  reported     | "Reported the problem"
  shutoff      | "Has the stack's valve"
  vent         | "Has the riser's air vent"
}

// What a tenant is told about a job, or agrees to. If any of it changes, they need another call.
pub data Terms is Json { job: JobId, failures: Size, urgency: Urgency, due: Moment }

pub fn terms_of(job: Summary) -> Terms {
  Terms { job: job.id, failures: job.job.failed.size, urgency: job.urgency, due: job.due }
}

pub data Visit { home: Address, need: Need, terms: Terms }

// The homes to enter for one job, each named once. A finished job needs none.
pub fn visits_for(building: Building, desk: Desk, job: Summary) -> List<Visit> {
  var needs = Map<Address, Need>()
  if job.job.repair is not none { return [] }
  if job.job.part is :inside(home) { needs[home] = :cause }
  if fitting(building, job) is some((home, need)) { needs[home] = need }
  for id in job.reports {
    _ = needs.get_or_insert(desk.entries[id].report.home, :reported)
  }

  needs.map((home, need) => Visit { home, need, terms: terms_of(job) })
}

// A stack is shut off from its lowest home, and a riser is bled from its highest, whether or not
// those tenants have noticed anything. Breakers and plant are in the common parts.
fn fitting(building: Building, job: Summary) -> (Address, Need)? {
  match job.job.part {
    :line(:water, line) => (try building.homes_on(:water, line).first(), :shutoff)
    :line(:heating, line) => (try building.homes_on(:heating, line).last(), :vent)
    else => none
  }
}

// Every visit for every open job, with the earliest deadline first.
pub fn visits(building: Building, desk: Desk) -> List<Visit> {
  summary.jobs(desk).flat_map(job => visits_for(building, desk, job))
}
