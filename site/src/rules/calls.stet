// Who has to be called. A call is owed whenever what a tenant last heard is no longer true, so the
// list is worked out afresh from the desk, and can't fall behind it.
import json { Json }
import ./access { Access, Need, Terms, access_for, homes_needed, is_needed, need_for, terms_of }
import ./building { Address, Building }
import ./desk { Desk, Hold, JobId, Plan, Repair, ReportId }
import ./diary { Answer, Ask, Diary }
import ./summary { Summary, summarize }

pub type News = held(Hold) | on_job(Terms) | repaired(job: JobId, at: Moment)
pub News is Json

// One thing to say on a call. A tenant who wrote twice about one job hears about it once.
pub type Point =
  | call_off(Ask)
  | tell(News, reports: List<ReportId>)
  | ask_access(Access)
  | ask_time(Ask, Need)

pub data Call { home: Address, points: List<Point> }

// `agreed` has the homes that agreed to a job's deadline, and to no particular time.
pub data Contacts is Json {
  told: Map<ReportId, News> = Map(),
  agreed: List<(Address, Terms)> = [],
  diary: Diary = Diary {},
}

// While a job is booked, its homes are asked for that visit, and not for the job's deadline.
pub fn Contacts.ask_for(self, access: Access) -> Ask? {
  access.ask(try @diary.visits.get(access.terms.job))
}

// Whether the home has said yes to whichever of those it's being asked for.
pub fn Contacts.counts_as_agreed(self, access: Access) -> Bool {
  ask = @ask_for(access) else return @has_access(access)
  @diary.answer_to(ask) == :agreed
}

// Whether the home has agreed to the job's deadline.
pub fn Contacts.has_access(self, access: Access) -> Bool {
  // An agreement only holds for the terms that it was made on.
  claim if result { @agreed.has((access.home, access.terms)) }

  @agreed.has((access.home, access.terms))
    and not @agreed.any(
      ((home, terms)) => home == access.home
        and terms.job == access.terms.job
        and terms != access.terms
    )
}

pub fn Contacts.set_access(edit self, access: Access, is_agreed: Bool) {
  // Access is agreed for one home and one job, on just these terms.
  claim every other: Access {
    @has_access(other)
      == if other.home == access.home and other.terms.job == access.terms.job {
        is_agreed and other.terms == access.terms
      } else {
        old @has_access(other)
      }
  }

  claim @told == old @told

  @agreed.retain(((home, terms)) => home != access.home or terms.job != access.terms.job)
  if is_agreed {
    @agreed.push((access.home, access.terms))
    @diary.withdraw(it => it.home == access.home and it.job == access.terms.job)
  }
}

// Once a home has agreed to a time or refused it, its agreement to the job's deadline is gone.
pub fn Contacts.answer(edit self, ask: Ask, answer: Answer?, now: Moment) {
  claim @told == old @told and @diary.answer_to(ask) == answer

  @diary.record(ask, answer, now)
  if answer is some(:agreed | :refused) {
    @agreed.retain(((home, terms)) => home != ask.home or terms.job != ask.job)
  }
}

pub fn Contacts.mark_told(edit self, news: News, reports: [ReportId]) {
  // A call only covers what was said on it.
  claim @agreed == old @agreed and every id: ReportId {
    @told.get(id) == if reports.has(id) { news } else { old @told.get(id) }
  }

  for id in reports { @told[id] = news }
}

pub fn Contacts.mark_called_off(edit self, ask: Ask) {
  claim @told == old @told and @agreed == old @agreed and not @diary.is_expected(ask)

  @diary.forget(ask)
}

// The calls that are owed, one to a home. Visits that are off come first, then open jobs and
// reports on hold, by deadline, and last the checks on finished repairs.
pub fn owed(building: Building, desk: Desk, contacts: Contacts, now: Moment) -> List<Call> {
  // A tenant is called about each report whose latest news they haven't heard.
  claim every id, entry in desk.entries {
    if latest_news(desk, id) is some(news) and contacts.told.get(id) != news {
      result.any(
        call => call.home == entry.report.home and call.points.any(point => tells(point, id, news))
      )
    }
  }

  // Each home that a job needs is asked, until it has agreed to the job's present terms. If the job
  // is booked, it's asked for that time instead, until it agrees or refuses, or the time passes.
  claim every job in summary.jobs(desk) {
    every home: Address {
      if question_for(building, desk, contacts, now, job, home) is some(point) {
        result.any(call => call.home == home and call.points.has(point))
      }
    }
  }

  // A home that's expecting a visit that's off is on the list, until that visit's end.
  claim every ask: Ask {
    if is_let_down(building, desk, contacts.diary, now, ask) {
      result.any(call => call.home == ask.home and call.points.has(:call_off(ask)))
    }
  }

  // Nobody is called for nothing, or twice, or about a neighbor's report.
  claim every call in result {
    not call.points.is_empty()
      and call.points.all(point => is_owed(building, desk, contacts, now, call.home, point))
  }

  claim every home: Address { result.count(call => call.home == home) <= 1 }

  by_home(points_owed(building, desk, contacts, now))
}

// Each thing to say, with the home to say it to.
fn points_owed(
  building: Building,
  desk: Desk,
  contacts: Contacts,
  now: Moment,
) -> List<(Address, Point)> {
  claim every id in 0..desk.entries.size { brings_up_to_date(desk, contacts, result, id) }
  claim every job in summary.jobs(desk) {
    asks_for_access(building, desk, contacts, now, result, job)
  }

  claim every (home, point) in result { is_owed(building, desk, contacts, now, home, point) }
  claim every ask: Ask {
    if is_let_down(building, desk, contacts.diary, now, ask) {
      result.has((ask.home, :call_off(ask)))
    }
  }

  jobs = summary.jobs(desk)
  prove every id in 0..desk.entries.size {
    desk.is_waiting(id) or jobs.any(job => job.reports.has(id))
  }

  to_call_off(building, desk, contacts.diary, now)
    + about_pending(building, desk, contacts, now, jobs)
    + about_finished(desk, contacts, jobs)
}

// The visit that would have been soonest comes first, with its homes from the ground up.
fn to_call_off(
  building: Building,
  desk: Desk,
  diary: Diary,
  now: Moment,
) -> List<(Address, Point)> {
  claim every ask: Ask {
    if is_let_down(building, desk, diary, now, ask) { result.has((ask.home, :call_off(ask))) }
  }

  claim every (home, point) in result {
    point is :call_off(ask) and ask.home == home and is_let_down(building, desk, diary, now, ask)
  }

  diary.expected(now)
    .filter(ask => not is_on(building, desk, diary, ask))
    .sorted_by(ask => (ask.visit.start, ask.home.floor, ask.home.door))
    .map(ask => (ask.home, Point.call_off(ask)))
}

fn is_on(building: Building, desk: Desk, diary: Diary, ask: Ask) -> Bool {
  claim result
    == (diary.visits.get(ask.job) == ask.visit and is_needed(building, desk, ask.job, ask.home))

  diary.visits.get(ask.job) == ask.visit and homes_needed(building, desk, ask.job).has(ask.home)
}

// Work that's still to be done, and so has a deadline.
type Pending = open(Summary) | held(ReportId, Hold, due: Moment)

// A tie goes by the minute that the page shows, and the job then comes first.
fn turn_of(pending: Pending) -> (Moment, Bool) {
  match pending {
    :open(job) => (job.due.round_down(1m), false)
    :held(_, _, due) => (due.round_down(1m), true)
  }
}

fn by_deadline(desk: Desk, jobs: [Summary]) -> List<Pending> {
  claim every job in jobs { job.job.repair is not none or result.has(:open(job)) }
  claim every id, entry in desk.entries {
    if entry.place is :held(reason) { result.has(:held(id, reason, entry.report.due())) }
  }

  claim every it in result {
    match it {
      :open(job) => jobs.has(job) and job.job.repair is none
      :held(id, reason, due) => desk.entries.get(id) is some(entry)
        and entry.place == :held(reason)
        and entry.report.due() == due
    }
  }

  claim every at in 1..result.size { turn_of(result[at - 1]) <= turn_of(result[at]) }

  var found = jobs.filter(job => job.job.repair is none).map(job => Pending.open(job))
  waiting = summary.waiting(desk)
  prove every id, entry in desk.entries { entry.place is not :held(_) or waiting.has(id) }
  for at, id in waiting {
    invariant every done in waiting[..at] {
      if desk.entries[done].place is :held(reason) {
        found.has(:held(done, reason, desk.entries[done].report.due()))
      }
    }

    entry = desk.entries[id]
    if entry.place is :held(reason) { found.push(:held(id, reason, entry.report.due())) }
  }

  found.sorted_by(it => turn_of(it))
}

fn about_pending(
  building: Building,
  desk: Desk,
  contacts: Contacts,
  now: Moment,
  jobs: [Summary],
) -> List<(Address, Point)> {
  proved require every job in jobs { summarize(desk, job.id) == job }
  claim every job in jobs {
    every id in job.reports {
      job.job.repair is not none or brings_up_to_date(desk, contacts, result, id)
    }
  }

  claim every id: ReportId {
    if desk.is_waiting(id) { brings_up_to_date(desk, contacts, result, id) }
  }

  claim every job in jobs { asks_for_access(building, desk, contacts, now, result, job) }
  claim every (home, point) in result { is_owed(building, desk, contacts, now, home, point) }

  var points = List<(Address, Point)>()
  agenda = by_deadline(desk, jobs)
  for at, pending in agenda {
    invariant every done in agenda[..at] {
      match done {
        :open(job) => asks_for_access(building, desk, contacts, now, points, job)
          and every id in job.reports { brings_up_to_date(desk, contacts, points, id) }
        :held(id, _, _) => brings_up_to_date(desk, contacts, points, id)
      }
    }

    match pending {
      :open(job) => {
        points += to_tell(desk, contacts, job.reports, :on_job(terms_of(job)))
        points += to_ask(building, desk, contacts, now, job)
      }
      :held(id, reason, _) => points += to_tell(desk, contacts, [id], :held(reason))
    }
  }

  points
}

fn about_finished(desk: Desk, contacts: Contacts, jobs: [Summary]) -> List<(Address, Point)> {
  proved require every job in jobs { summarize(desk, job.id) == job }
  claim every job in jobs {
    every id in job.reports {
      job.job.repair is none or brings_up_to_date(desk, contacts, result, id)
    }
  }

  claim every (home, point) in result { is_news_for(desk, contacts, home, point) }

  var points = List<(Address, Point)>()
  for job in jobs {
    repair = job.job.repair else continue
    points += to_tell(desk, contacts, job.reports, :repaired(job.id, repair.at))
  }

  points
}

fn to_ask(
  building: Building,
  desk: Desk,
  contacts: Contacts,
  now: Moment,
  job: Summary,
) -> List<(Address, Point)> {
  proved require summarize(desk, job.id) == job
  claim asks_for_access(building, desk, contacts, now, result, job)
  claim every (home, point) in result { is_owed(building, desk, contacts, now, home, point) }

  needed = access_for(building, desk, job)
  visit = contacts.diary.visits.get(job.id)
    else return needed
      .filter(access => not contacts.has_access(access))
      .map(access => (access.home, Point.ask_access(access)))

  if visit.has_passed(now) { return [] }
  needed
    .filter(access => contacts.diary.answer_to(access.ask(visit)) is none | some(:no_answer))
    .map(access => (access.home, Point.ask_time(access.ask(visit), access.need)))
}

// A tenant who has several of these reports is told once.
fn to_tell(
  desk: Desk,
  contacts: Contacts,
  reports: [ReportId],
  news: News,
) -> List<(Address, Point)> {
  proved require every id in reports { latest_news(desk, id) == news }
  claim every id in reports { brings_up_to_date(desk, contacts, result, id) }
  claim every (home, point) in result { is_news_for(desk, contacts, home, point) }

  var untold = Map<Address, List<ReportId>>()
  for id in reports {
    invariant every home, ids in untold { is_news_for(desk, contacts, home, :tell(news, ids)) }

    if contacts.told.get(id) != news {
      untold.get_or_insert(desk.entries[id].report.home, []).push(id)
    }
  }

  untold.map((home, ids) => (home, Point.tell(news, ids)))
}

fn by_home(points: [(Address, Point)]) -> List<Call> {
  claim every (home, point) in points {
    result.any(call => call.home == home and call.points.has(point))
  }

  claim every call in result {
    not call.points.is_empty() and call.points.all(point => points.has((call.home, point)))
  }

  claim every home: Address { result.count(call => call.home == home) <= 1 }

  var grouped = Map<Address, List<Point>>()
  for (home, point) in points { grouped.get_or_insert(home, []).push(point) }
  grouped.map((home, listed) => Call { home, points: listed })
}

// Whether a home that's told of an open job gets an apology for its repair.
pub fn is_owed_apology(desk: Desk, home: Address, job: JobId) -> Bool {
  // It does just if one of the job's own repairs came after a report of theirs on it, and failed.
  claim result == any entry in desk.entries {
    entry.place == :job(job)
      and entry.report.home == home
      and any repair in desk.jobs[job].failed { not entry.report.came_after(repair.at) }
  }

  latest = desk.jobs.get(job)?.failed.map(repair => repair.at).max() else return false
  summary.reports_on(desk, job)
    .map(id => desk.entries[id].report)
    .any(report => report.home == home and not report.came_after(latest))
}

// A home that first complains after a repair reopens its job without an apology, and each home that
// was waiting for that repair gets one.
pub proof fn apologies_go_to_those_let_down(desk: Desk, plan: Plan, job: JobId, home: Address) {
  require desk.accepts(plan) and plan.jobs == [job]

  spec after = summary.joined(desk, plan)
  spec was = desk.jobs[job]
  spec is_newcomer = every entry in desk.entries {
    entry.report.home != home or every repair: Repair {
      if was.repair == repair or was.failed.has(repair) { entry.report.came_after(repair.at) }
    }
  }

  claim if is_newcomer { not is_owed_apology(after, home, job) }

  claim if was.repair is some(repair) and after.is_open(job) {
    every entry in desk.entries {
      if entry.place == :job(job) and not entry.report.came_after(repair.at) {
        is_owed_apology(after, entry.report.home, job)
      }
    }
  }
}

// If an open job's urgency or deadline isn't what it was, or it has been reopened since, whoever
// heard the earlier terms is told again. Unless it's booked, whoever agreed to them is asked again.
pub proof fn new_terms_mean_another_call(
  building: Building,
  desk: Desk,
  contacts: Contacts,
  now: Moment,
  job: Summary,
  earlier: Terms,
  id: ReportId,
  home: Address,
) {
  require summary.jobs(desk).has(job) and job.job.repair is none and earlier.job == job.id
  require earlier.urgency != job.urgency
    or earlier.due != job.due
    or earlier.failures < job.job.failed.size

  spec calls = owed(building, desk, contacts, now)
  claim if job.reports.has(id) and contacts.told.get(id) == :on_job(earlier) {
    calls.any(
      call => call.home == desk.entries[id].report.home
        and call.points.any(point => tells(point, id, :on_job(terms_of(job))))
    )
  }

  claim if access_to(building, desk, job, home) is some(access)
      and contacts.agreed.has((home, earlier))
      and not contacts.diary.visits.has(job.id) {
    calls.any(call => call.home == home and call.points.has(:ask_access(access)))
  }
}

// What's true of a report now. There's nothing to say while it's still to be settled.
spec fn latest_news(desk: Desk, id: ReportId) -> News? {
  match (try desk.entries.get(id)).place {
    :inbox => none
    :held(reason) => :held(reason)
    :job(job_id) => {
      job = try summarize(desk, job_id)
      if job.job.repair is some(repair) {
        :repaired(job_id, repair.at)
      } else {
        :on_job(terms_of(job))
      }
    }
  }
}

spec fn tells(point: Point, id: ReportId, news: News) -> Bool {
  point is :tell(said, reports) and said == news and reports.has(id)
}

spec fn brings_up_to_date(
  desk: Desk,
  contacts: Contacts,
  points: [(Address, Point)],
  id: ReportId,
) -> Bool {
  if latest_news(desk, id) is some(news) and contacts.told.get(id) != news {
    points.any(
      ((home, point)) => desk.entries.get(id)?.report.home == home and tells(point, id, news)
    )
  } else {
    true
  }
}

spec fn asks_for_access(
  building: Building,
  desk: Desk,
  contacts: Contacts,
  now: Moment,
  points: [(Address, Point)],
  job: Summary,
) -> Bool {
  every home: Address {
    if question_for(building, desk, contacts, now, job, home) is some(point) {
      points.has((home, point))
    }
  }
}

// What a job still has to ask a home, if anything.
spec fn question_for(
  building: Building,
  desk: Desk,
  contacts: Contacts,
  now: Moment,
  job: Summary,
  home: Address,
) -> Point? {
  access = try access_to(building, desk, job, home)
  visit = contacts.diary.visits.get(job.id)
    else return if contacts.has_access(access) { none } else { :ask_access(access) }
  ask = Ask { home, job: job.id, visit }
  if now >= visit.end or contacts.diary.has(ask, :agreed) or contacts.diary.has(ask, :refused) {
    return none
  }

  :ask_time(ask, access.need)
}

spec fn access_to(building: Building, desk: Desk, job: Summary, home: Address) -> Access? {
  Access { home, need: try need_for(building, desk, job, home), terms: terms_of(job) }
}

spec fn is_owed(
  building: Building,
  desk: Desk,
  contacts: Contacts,
  now: Moment,
  home: Address,
  point: Point,
) -> Bool {
  id = match point {
    :call_off(ask) =>
      return ask.home == home and is_let_down(building, desk, contacts.diary, now, ask)
    :tell(_, _) => return is_news_for(desk, contacts, home, point)
    :ask_access(access) => access.terms.job
    :ask_time(ask, _) => ask.job
  }

  summarize(desk, id) is some(job)
    and question_for(building, desk, contacts, now, job, home) == point
}

// The home is expecting a crew at a time that's still to come, and no crew is coming to it then. A
// job that's finished or gone needs no home.
spec fn is_let_down(building: Building, desk: Desk, diary: Diary, now: Moment, ask: Ask) -> Bool {
  diary.is_expected(ask)
    and now < ask.visit.end
    and (diary.visits.get(ask.job) != ask.visit or not is_needed(building, desk, ask.job, ask.home))
}

// The point is true of that home's own reports, and its tenant hasn't heard it.
spec fn is_news_for(desk: Desk, contacts: Contacts, home: Address, point: Point) -> Bool {
  point is :tell(news, reports) and not reports.is_empty() and every id in reports {
    desk.entries.get(id)?.report.home == home
      and latest_news(desk, id) == news
      and contacts.told.get(id) != news
  }
}
