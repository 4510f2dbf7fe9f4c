// Who has to be called. A call is owed whenever what a tenant last heard is no longer true, so the
// list is worked out afresh from the desk, and can't fall behind it.
import json { Json }
import ./access { Terms, Visit }
import ./building { Address, Building }
import ./desk { Desk, Hold, JobId, ReportId }
import ./summary { Summary }

pub type News = held(Hold) | on_job(Terms) | repaired(job: JobId, at: Moment)
pub News is Json

// One thing to say on a call. A tenant who wrote twice about one job hears about it once.
pub type Point = tell(News, reports: List<ReportId>) | ask_access(Visit)

pub data Call { home: Address, points: List<Point> }

pub data Contacts is Json { told: Map<ReportId, News> = Map(), agreed: List<(Address, Terms)> = [] }

pub fn Contacts.has_access(self, visit: Visit) -> Bool { @agreed.has((visit.home, visit.terms)) }

pub fn Contacts.set_access(edit self, visit: Visit, is_agreed: Bool) {
  @agreed.retain(((home, terms)) => home != visit.home or terms.job != visit.terms.job)
  if is_agreed { @agreed.push((visit.home, visit.terms)) }
}

pub fn Contacts.cover(edit self, point: Point) {
  match point {
    :tell(news, reports) => for id in reports { @told[id] = news }
    :ask_access(visit) => @set_access(visit, true)
  }
}

// The calls that are owed, one to a home. Open jobs come first, by deadline, then reports on hold,
// and last the checks on finished repairs.
pub fn owed(building: Building, desk: Desk, contacts: Contacts) -> List<Call> {
  var points = Map<Address, List<Point>>()
  jobs = summary.jobs(desk)
  for job in jobs.filter(it => it.job.repair is none) {
    add_news(edit points, desk, contacts, job.reports, :on_job(access.terms_of(job)))
    for visit in access.visits_for(building, desk, job) {
      if not contacts.has_access(visit) {
        points.get_or_insert(visit.home, []).push(:ask_access(visit))
      }
    }
  }

  for id in summary.waiting(desk) {
    if desk.entries[id].place is :held(reason) {
      add_news(edit points, desk, contacts, [id], :held(reason))
    }
  }

  for job in jobs {
    repair = job.job.repair else continue
    add_news(edit points, desk, contacts, job.reports, :repaired(job.id, repair.at))
  }

  points.map((home, listed) => Call { home, points: listed })
}

fn add_news(
  edit points: Map<Address, List<Point>>,
  desk: Desk,
  contacts: Contacts,
  reports: [ReportId],
  news: News,
) {
  var untold = Map<Address, List<ReportId>>()
  for id in reports {
    if contacts.told.get(id) != news {
      untold.get_or_insert(desk.entries[id].report.home, []).push(id)
    }
  }

  for home, ids in untold { points.get_or_insert(home, []).push(:tell(news, ids)) }
}
