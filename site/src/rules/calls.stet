// Who has to be called. A call is owed whenever what a tenant last heard is no longer true, so the
// list is worked out afresh from the desk, and can't fall behind it.
import ./access { Access, Need, Terms, access_for, homes_needed, is_needed, terms_of }
import ./building { Address, Building }
import ./calls_spec {
  access_to, asks_for_access, brings_up_to_date, is_let_down, is_news_for, is_owed, latest_news,
  question_for, tells,
}
import ./contacts { Contacts, News }
import ./desk { Desk, Hold, ReportId }
import ./diary { Ask, Diary }
import ./summary { Summary, summarize }

// One thing to say on a call. A tenant who wrote twice about one job hears about it once.
pub type Point =
  | call_off(Ask)
  | tell(News, reports: List<ReportId>)
  | ask_access(Access)
  | ask_time(Ask, Need)

pub data Call { home: Address, points: List<Point> }

// The calls that are owed, one to a home. Visits that are off come first, then open jobs and
// reports on hold, by deadline, and last the checks on finished repairs.
pub fn owed(building: Building, desk: Desk, contacts: Contacts, now: Moment) -> List<Call> {
  // A tenant is called about each report whose latest news they haven't heard.
  claim every id, entry in desk.entries {
    if latest_news(desk, id) is some(news) and contacts.told.get(id) != news {
      result.any(
        call => call.home == entry.report.home and call.points.any(point => tells(point, id, news))
      )
    }
  }

  // Each home that a job needs is asked, until it has agreed to the job's present terms. If the job
  // is booked, it's asked for that time instead, until it agrees or refuses, or the time passes.
  claim every job in summary.jobs(desk) {
    every home: Address {
      if question_for(building, desk, contacts, now, job, home) is some(point) {
        result.any(call => call.home == home and call.points.has(point))
      }
    }
  }

  // A home that's expecting a visit that's off is on the list, until that visit's end.
  claim every ask: Ask {
    if is_let_down(building, desk, contacts.diary, now, ask) {
      result.any(call => call.home == ask.home and call.points.has(:call_off(ask)))
    }
  }

  // Nobody is called for nothing, or twice, or about a neighbor's report.
  claim every call in result {
    not call.points.is_empty()
      and call.points.all(point => is_owed(building, desk, contacts, now, call.home, point))
  }

  claim every home: Address { result.count(call => call.home == home) <= 1 }

  by_home(points_owed(building, desk, contacts, now))
}

// Each thing to say, with the home to say it to.
fn points_owed(
  building: Building,
  desk: Desk,
  contacts: Contacts,
  now: Moment,
) -> List<(Address, Point)> {
  claim every id in 0..desk.entries.size { brings_up_to_date(desk, contacts, result, id) }
  claim every job in summary.jobs(desk) {
    asks_for_access(building, desk, contacts, now, result, job)
  }

  claim every (home, point) in result { is_owed(building, desk, contacts, now, home, point) }
  claim every ask: Ask {
    if is_let_down(building, desk, contacts.diary, now, ask) {
      result.has((ask.home, :call_off(ask)))
    }
  }

  jobs = summary.jobs(desk)
  prove every id in 0..desk.entries.size {
    desk.is_waiting(id) or jobs.any(job => job.reports.has(id))
  }

  to_call_off(building, desk, contacts.diary, now)
    + about_pending(building, desk, contacts, now, jobs)
    + about_finished(desk, contacts, jobs)
}

// The visit that would have been soonest comes first, with its homes from the ground up.
fn to_call_off(
  building: Building,
  desk: Desk,
  diary: Diary,
  now: Moment,
) -> List<(Address, Point)> {
  claim every ask: Ask {
    if is_let_down(building, desk, diary, now, ask) { result.has((ask.home, :call_off(ask))) }
  }

  claim every (home, point) in result {
    point is :call_off(ask) and ask.home == home and is_let_down(building, desk, diary, now, ask)
  }

  diary.expected(now)
    .filter(ask => not is_on(building, desk, diary, ask))
    .sorted_by(ask => (ask.visit.start, ask.home.floor, ask.home.door))
    .map(ask => (ask.home, Point.call_off(ask)))
}

fn is_on(building: Building, desk: Desk, diary: Diary, ask: Ask) -> Bool {
  claim result
    == (diary.visits.get(ask.job) == ask.visit and is_needed(building, desk, ask.job, ask.home))

  diary.visits.get(ask.job) == ask.visit and homes_needed(building, desk, ask.job).has(ask.home)
}

// Work that's still to be done, and so has a deadline.
type Pending = open(Summary) | held(ReportId, Hold, due: Moment)

// A tie goes by the minute that the page shows, and the job then comes first.
fn turn_of(pending: Pending) -> (Moment, Bool) {
  match pending {
    :open(job) => (job.due.round_down(1m), false)
    :held(_, _, due) => (due.round_down(1m), true)
  }
}

fn by_deadline(desk: Desk, jobs: [Summary]) -> List<Pending> {
  claim every job in jobs { not job.is_open() or result.has(:open(job)) }
  claim every id, entry in desk.entries {
    if entry.place is :held(reason) { result.has(:held(id, reason, entry.report.due())) }
  }

  claim every it in result {
    match it {
      :open(job) => jobs.has(job) and job.is_open()
      :held(id, reason, due) => desk.entries.get(id) is some(entry)
        and entry.place == :held(reason)
        and entry.report.due() == due
    }
  }

  claim every at in 1..result.size { turn_of(result[at - 1]) <= turn_of(result[at]) }

  var found = jobs.filter(job => job.is_open()).map(job => Pending.open(job))
  waiting = summary.waiting(desk)
  prove every id, entry in desk.entries { entry.place is not :held(_) or waiting.has(id) }
  for at, id in waiting {
    invariant every done in waiting[..at] {
      if desk.entries[done].place is :held(reason) {
        found.has(:held(done, reason, desk.entries[done].report.due()))
      }
    }

    entry = desk.entries[id]
    if entry.place is :held(reason) { found.push(:held(id, reason, entry.report.due())) }
  }

  found.sorted_by(it => turn_of(it))
}

fn about_pending(
  building: Building,
  desk: Desk,
  contacts: Contacts,
  now: Moment,
  jobs: [Summary],
) -> List<(Address, Point)> {
  proved require every job in jobs { summarize(desk, job.id) == job }
  claim every job in jobs {
    every id in job.reports {
      not job.is_open() or brings_up_to_date(desk, contacts, result, id)
    }
  }

  claim every id: ReportId {
    if desk.is_waiting(id) { brings_up_to_date(desk, contacts, result, id) }
  }

  claim every job in jobs { asks_for_access(building, desk, contacts, now, result, job) }
  claim every (home, point) in result { is_owed(building, desk, contacts, now, home, point) }

  var points = List<(Address, Point)>()
  agenda = by_deadline(desk, jobs)
  for at, pending in agenda {
    invariant every done in agenda[..at] {
      match done {
        :open(job) => asks_for_access(building, desk, contacts, now, points, job)
          and every id in job.reports { brings_up_to_date(desk, contacts, points, id) }
        :held(id, _, _) => brings_up_to_date(desk, contacts, points, id)
      }
    }

    match pending {
      :open(job) => {
        points += to_tell(desk, contacts, job.reports, :on_job(terms_of(job)))
        points += to_ask(building, desk, contacts, now, job)
      }
      :held(id, reason, _) => points += to_tell(desk, contacts, [id], :held(reason))
    }
  }

  points
}

fn about_finished(desk: Desk, contacts: Contacts, jobs: [Summary]) -> List<(Address, Point)> {
  proved require every job in jobs { summarize(desk, job.id) == job }
  claim every job in jobs {
    every id in job.reports {
      job.is_open() or brings_up_to_date(desk, contacts, result, id)
    }
  }

  claim every (home, point) in result { is_news_for(desk, contacts, home, point) }

  var points = List<(Address, Point)>()
  for job in jobs {
    repair = job.job.repair else continue
    points += to_tell(desk, contacts, job.reports, :repaired(job.id, repair.at))
  }

  points
}

fn to_ask(
  building: Building,
  desk: Desk,
  contacts: Contacts,
  now: Moment,
  job: Summary,
) -> List<(Address, Point)> {
  proved require summarize(desk, job.id) == job
  claim asks_for_access(building, desk, contacts, now, result, job)
  claim every (home, point) in result { is_owed(building, desk, contacts, now, home, point) }

  needed = access_for(building, desk, job)
  visit = contacts.diary.visits.get(job.id)
    else return needed
      .filter(access => not contacts.has_access(access))
      .map(access => (access.home, Point.ask_access(access)))

  if visit.has_passed(now) { return [] }
  needed
    .filter(access => contacts.diary.answer_to(access.ask(visit)) is none | some(:no_answer))
    .map(access => (access.home, Point.ask_time(access.ask(visit), access.need)))
}

// A tenant who has several of these reports is told once.
fn to_tell(
  desk: Desk,
  contacts: Contacts,
  reports: [ReportId],
  news: News,
) -> List<(Address, Point)> {
  proved require every id in reports { latest_news(desk, id) == news }
  claim every id in reports { brings_up_to_date(desk, contacts, result, id) }
  claim every (home, point) in result { is_news_for(desk, contacts, home, point) }

  var untold = Map<Address, List<ReportId>>()
  for id in reports {
    invariant every home, ids in untold { is_news_for(desk, contacts, home, :tell(news, ids)) }

    if contacts.told.get(id) != news {
      untold.get_or_insert(desk.entries[id].report.home, []).push(id)
    }
  }

  untold.map((home, ids) => (home, Point.tell(news, ids)))
}

fn by_home(points: [(Address, Point)]) -> List<Call> {
  claim every (home, point) in points {
    result.any(call => call.home == home and call.points.has(point))
  }

  claim every call in result {
    not call.points.is_empty() and call.points.all(point => points.has((call.home, point)))
  }

  claim every home: Address { result.count(call => call.home == home) <= 1 }

  var grouped = Map<Address, List<Point>>()
  for (home, point) in points { grouped.get_or_insert(home, []).push(point) }
  grouped.map((home, listed) => Call { home, points: listed })
}

// If an open job's urgency or deadline isn't what it was, or it has been reopened since, whoever
// heard the earlier terms is told again. Unless it's booked, whoever agreed to them is asked again.
pub proof fn new_terms_mean_another_call(
  building: Building,
  desk: Desk,
  contacts: Contacts,
  now: Moment,
  job: Summary,
  earlier: Terms,
  id: ReportId,
  home: Address,
) {
  require summary.jobs(desk).has(job) and job.is_open() and earlier.job == job.id
  require earlier.urgency != job.urgency
    or earlier.due != job.due
    or earlier.failures < job.job.failed.size

  spec calls = owed(building, desk, contacts, now)
  claim if job.reports.has(id) and contacts.told.get(id) == :on_job(earlier) {
    calls.any(
      call => call.home == desk.entries[id].report.home
        and call.points.any(point => tells(point, id, :on_job(terms_of(job))))
    )
  }

  claim if access_to(building, desk, job, home) is some(access)
      and contacts.agreed.has((home, earlier))
      and not contacts.diary.visits.has(job.id) {
    calls.any(call => call.home == home and call.points.has(:ask_access(access)))
  }
}
