// What the claims about calls mean. None of this runs. It's kept apart from the call list in
// calls.stet, and calls none of it, so that one slip can't change both.
import ./access { Access, is_needed, need_for, terms_of }
import ./building { Address, Building }
import ./calls { Point }
import ./contacts { Contacts, News }
import ./desk { Desk, ReportId }
import ./diary { Ask, Diary }
import ./summary { Summary, summarize }

// What's true of a report now. There's nothing to say while it's still to be settled.
pub spec fn latest_news(desk: Desk, id: ReportId) -> News? {
  match (try desk.entries.get(id)).place {
    :inbox => none
    :held(reason) => :held(reason)
    :job(job_id) => {
      job = try summarize(desk, job_id)
      if job.job.repair is some(repair) {
        :repaired(job_id, repair.at)
      } else {
        :on_job(terms_of(job))
      }
    }
  }
}

pub spec fn tells(point: Point, id: ReportId, news: News) -> Bool {
  point is :tell(said, reports) and said == news and reports.has(id)
}

pub spec fn brings_up_to_date(
  desk: Desk,
  contacts: Contacts,
  points: [(Address, Point)],
  id: ReportId,
) -> Bool {
  if latest_news(desk, id) is some(news) and contacts.told.get(id) != news {
    points.any(
      ((home, point)) => desk.entries.get(id)?.report.home == home and tells(point, id, news)
    )
  } else {
    true
  }
}

pub spec fn asks_for_access(
  building: Building,
  desk: Desk,
  contacts: Contacts,
  now: Moment,
  points: [(Address, Point)],
  job: Summary,
) -> Bool {
  every home: Address {
    if question_for(building, desk, contacts, now, job, home) is some(point) {
      points.has((home, point))
    }
  }
}

// What a job still has to ask a home, if anything.
pub spec fn question_for(
  building: Building,
  desk: Desk,
  contacts: Contacts,
  now: Moment,
  job: Summary,
  home: Address,
) -> Point? {
  access = try access_to(building, desk, job, home)
  visit = contacts.diary.visits.get(job.id)
    else return if contacts.has_access(access) { none } else { :ask_access(access) }
  ask = Ask { home, job: job.id, visit }
  if now >= visit.end or contacts.diary.has(ask, :agreed) or contacts.diary.has(ask, :refused) {
    return none
  }

  :ask_time(ask, access.need)
}

pub spec fn access_to(building: Building, desk: Desk, job: Summary, home: Address) -> Access? {
  Access { home, need: try need_for(building, desk, job, home), terms: terms_of(job) }
}

pub spec fn is_owed(
  building: Building,
  desk: Desk,
  contacts: Contacts,
  now: Moment,
  home: Address,
  point: Point,
) -> Bool {
  id = match point {
    :call_off(ask) =>
      return ask.home == home and is_let_down(building, desk, contacts.diary, now, ask)
    :tell(_, _) => return is_news_for(desk, contacts, home, point)
    :ask_access(access) => access.terms.job
    :ask_time(ask, _) => ask.job
  }

  summarize(desk, id) is some(job)
    and question_for(building, desk, contacts, now, job, home) == point
}

// The home is expecting a crew at a time that's still to come, and no crew is coming to it then. A
// job that's finished or gone needs no home.
pub spec fn is_let_down(
  building: Building,
  desk: Desk,
  diary: Diary,
  now: Moment,
  ask: Ask,
) -> Bool {
  diary.is_expected(ask)
    and now < ask.visit.end
    and (diary.visits.get(ask.job) != ask.visit or not is_needed(building, desk, ask.job, ask.home))
}

// The point is true of that home's own reports, and its tenant hasn't heard it.
pub spec fn is_news_for(desk: Desk, contacts: Contacts, home: Address, point: Point) -> Bool {
  point is :tell(news, reports) and not reports.is_empty() and every id in reports {
    desk.entries.get(id)?.report.home == home
      and latest_news(desk, id) == news
      and contacts.told.get(id) != news
  }
}
