// Everything that's kept about one building, and each change that the clerk can make to it.
import json { Json }
import time
import ./access { Access, Terms, homes_needed, is_needed }
import ./building { Address, Building, Home, Service }
import ./contacts { Contacts, News }
import ./dating
import ./desk {
  Desk, Entry, Hold, JobId, Place, Plan, Repair, ReportId, Stale, has_later_report, is_recorded,
  is_reopened,
}
import ./diary { Answer, Ask, Diary, Visit }
import ./report { Report }
import ./summary { handling, summarize }
import ./trace

pub data Office is Json {
  building: Building,
  desk: Desk = Desk(),
  contacts: Contacts = Contacts(),
  // The sample keeps a clock of its own, so that it's Monday morning whenever someone first sees
  // it.
  practice_time: Moment? = none,
}

pub fn Office.is_practice(self) -> Bool { @practice_time is not none }

// Its building is whole, and each report is from a home in it, and each job is on a part of it.
// This isn't a claim on the type, since an office that was restored before backups were checked
// would then be unreadable.
pub spec fn Office.is_whole(self) -> Bool {
  @building.is_whole()
    and (every entry in @desk.entries { @building.homes.has(entry.report.home) })
    and every job in @desk.jobs { @building.has_part(job.part) }
}

pub type Change =
  | receive(Report)
  | correct(ReportId, seen: Report, corrected: Report)
  | hold(ReportId, Hold)
  | return_to_inbox(ReportId)
  | join(Plan)
  | finish(JobId, note: Text, given_time: Moment?)
  | reopen(JobId)
  | mark_told(News, reports: List<ReportId>)
  | mark_called_off(Ask)
  | set_access(Access, is_agreed: Bool)
  | book(JobId, Visit)
  | cancel_visit(JobId)
  | answer(Ask, Answer?)
  | set_home(Address, Home)
  | skip_to_morning

pub fn Office.apply(edit self, change: Change, real_time: Moment) {
  spec clock = old @practice_time else real_time
  claim succeeds == fits(old self, change, clock)
  claim if fails { identical(self, old self) }

  // No change loses a report, and only a correction alters one.
  claim every id, entry in old @desk.entries {
    id < @desk.entries.size
      and (@desk.entries[id].report == entry.report
        or (change is :correct(corrected, _, _) and corrected == id))
  }

  // Nor does a correction replace anything but the report that the clerk had in front of them.
  claim if change is :correct(id, seen, _) and old @desk.entries.get(id)?.report != seen { fails }

  // What's logged or corrected is filed just as it was given, and nothing else adds a report.
  claim if succeeds {
    match change {
      :receive(report) => @desk.entries == old @desk.entries + [Entry { report, place: :inbox }]
      :correct(id, _, report) =>
        @desk.entries.size == old @desk.entries.size and @desk.entries[id].report == report
      else => @desk.entries.size == old @desk.entries.size
    }
  }

  // A report only moves if the change names it, or the job that it's on.
  claim if succeeds {
    every id, entry in old @desk.entries {
      @desk.entries[id].place == place_after(old @desk, change, id, entry)
    }
  }

  // No report is then handled less urgently or with a later deadline, unless the clerk corrected
  // it, or took it or another off its job.
  claim every id in 0..old @desk.entries.size {
    if not may_ease(old @desk, change, id) {
      Int(handling(@desk, id).0) >= Int(handling(old @desk, id).0)
        and handling(@desk, id).1 <= handling(old @desk, id).1
    }
  }

  // A job's repairs stay on record with each of its reports that's still on a job, even another.
  claim every id, entry in old @desk.entries {
    if entry.place is :job(was) and @desk.entries[id].place is :job(now) {
      every repair in old @desk.jobs[was].repairs() { @desk.jobs[now].repairs().has(repair) }
    }
  }

  // No change brings back a job that has gone, or gives its number to another.
  claim @desk.jobs.size >= old @desk.jobs.size
  claim every id in 0..old @desk.jobs.size { old @desk.has_job(id) or not @desk.has_job(id) }

  // A job is only closed by finishing it.
  claim every id in 0..old @desk.jobs.size {
    if old @desk.is_open(id) and not @desk.is_open(id) {
      change is :finish(finished, _, _) and finished == id
    }
  }

  // No change closes a report with a repair from before it came in. This isn't a claim on the type,
  // since a desk that was saved before this rule may have such a report, and has to open.
  claim every id: ReportId {
    if is_buried(@desk, id) { is_buried(old @desk, id) }
  }

  // Its repair has exactly the time that was given, or else the time on the desk's clock. It's on
  // record as failed, and the job stays open, just if one of the job's reports came in after it.
  claim if succeeds {
    match change {
      :finish(id, note, given_time) =>
        is_recorded(old @desk, id, Repair { at: given_time else clock, note }, @desk.jobs[id])
      :reopen(id) => is_reopened(old @desk.jobs[id], @desk.jobs[id])
      :join(_) => true
      else => @desk.jobs == old @desk.jobs
    }
  }

  // No repair is dated in the future, and dating one doesn't set the sample's clock back.
  claim if succeeds and change is :finish(_, _, given_time) {
    (given_time else clock) <= clock and (not @is_practice() or @practice_time == clock + 1m)
  }

  // Only the clerk marks a tenant as told, or access as agreed. What a report's tenant was told is
  // forgotten when it's put on hold, or turns out to be another home's.
  claim if succeeds and change is not :mark_told(_, _) {
    every id: ReportId {
      @contacts.told.get(id)
        == if is_news_again(old @desk, change, id) { none } else { old @contacts.told.get(id) }
    }
  }

  // Whatever the change, no crew goes in on the word of a tenant whose name has left the home.
  claim every access: Access {
    if is_renamed(old @building, @building, access.home) { not @contacts.has_access(access) }
  }

  // Only that takes an agreement away unasked, and it leaves none for the old name to get back.
  claim if change is not :set_access(_, _) | :answer(_, _) {
    every home: Address {
      every terms: Terms {
        @contacts.agreed.has((home, terms))
          == (old @contacts.agreed.has((home, terms))
            and not is_renamed(old @building, @building, home))
      }
    }
  }

  // Marking a call or an agreement records just that one.
  claim match change {
    :mark_told(news, reports) => @contacts.agreed == old @contacts.agreed and every id: ReportId {
      @contacts.told.get(id) == if reports.has(id) { news } else { old @contacts.told.get(id) }
    }
    :mark_called_off(ask) =>
      answers_only(old @contacts, @contacts, ask, none) and not @contacts.diary.is_expected(ask)
    :set_access(access, is_agreed) => sets_only(old @contacts, @contacts, access, is_agreed)
    :answer(ask, answer) => answers_only(old @contacts, @contacts, ask, answer)
    else => true
  }

  // Booking, moving or canceling a visit leaves every job its urgency and deadline.
  claim if change is :book(_, _) | :cancel_visit(_) {
    every id: JobId { summarize(@desk, id) == summarize(old @desk, id) }
  }

  // A job's visit only changes if the change names that job.
  claim if succeeds {
    every id: JobId {
      @contacts.diary.visits.get(id) == visit_after(old self, change, clock, id)
    }
  }

  // No answer to a visit outlasts its tenant's name.
  claim every ask: Ask {
    if is_renamed(old @building, @building, ask.home) { @contacts.diary.answer_to(ask) is none }
  }

  // Apart from the clerk's marks, above, nothing makes an answer or gives it another time.
  claim if succeeds and change is not :answer(_, _) | :mark_called_off(_) {
    every ask: Ask {
      every answer: Answer {
        @contacts.diary.has(ask, answer) == stands_after(old self, change, clock, ask, answer)
      }
    }
  }

  // A home that agreed goes on expecting the crew, whatever becomes of the visit, the job or the
  // tenant's name, until it's told, refuses or has had the visit. The clerk may also take its
  // Agreed back.
  claim if succeeds {
    every ask: Ask {
      is_taken_back(old @contacts.diary, change, ask)
        or @contacts.diary.is_expected(ask) == is_expected_after(old self, change, clock, ask)
    }
  }

  // The model only changes where the clerk corrects it, and the sample stays the sample.
  claim if succeeds and change is :set_home(address, home) {
    every other: Address {
      @building.homes.get(other)
        == if other == address { home } else { old @building.homes.get(other) }
    }
  } else {
    identical(@building, old @building)
  }

  claim @is_practice() == old @is_practice()
  claim if old @is_whole() { @is_whole() }

  now = @practice_time else real_time
  match change {
    :receive(report) => @receive(report)
    :correct(id, seen, report) => @correct(id, seen, report)
    :hold(id, reason) => @hold(id, reason)
    :return_to_inbox(id) => @desk.return_to_inbox(id)
    :join(plan) => @join(plan, now)
    :finish(id, note, given_time) => @finish(id, note, given_time, now)
    :reopen(id) => @reopen(id)
    :mark_told(news, reports) => @contacts.mark_told(news, reports)
    :mark_called_off(ask) => @contacts.mark_called_off(ask)
    :set_access(access, is_agreed) => @contacts.set_access(access, is_agreed)
    :book(id, visit) => @book(id, visit, now)
    :cancel_visit(id) => @contacts.diary.cancel(id)
    :answer(ask, answer) => @contacts.answer(ask, answer, now)
    :set_home(address, home) => @set_home(address, home)
    :skip_to_morning => {}
  }

  // Each change takes a minute of practice time, so that a report can come after a repair.
  if @is_practice() {
    @practice_time = if change is :skip_to_morning {
      time.date(now).start_of_day() + 33h
    } else {
      now + 1m
    }
  }
}

fn Office.receive(edit self, report: Report) {
  if not @building.homes.has(report.home) { fail Stale {} }
  @desk.receive(report)
}

// `seen` is the report that the clerk had in front of them.
fn Office.correct(edit self, id: ReportId, seen: Report, report: Report) {
  if not @building.homes.has(report.home) or @desk.entries.get(id)?.report != seen { fail Stale {} }
  @desk.correct(id, report)

  // What was said to one tenant hasn't reached the other.
  if report.home != seen.home { @contacts.mark_untold(id) }
}

fn Office.hold(edit self, id: ReportId, reason: Hold) {
  @desk.hold(id, reason)

  // Each new hold is worth a call, even if its reason is the same as last time.
  @contacts.mark_untold(id)
}

fn Office.join(edit self, plan: Plan, now: Moment) {
  if not @building.has_part(plan.part) { fail Stale {} }
  kept = @contacts.diary.merger(@desk, plan, now).kept
  job = @desk.join(plan)
  @contacts.diary.join(plan.jobs, job, kept, homes_needed(@building, @desk, job))
}

fn Office.finish(edit self, id: JobId, note: Str, given_time: Moment?, now: Moment) {
  if given_time is some(at) and dating.objection(@desk, id, at, now) is not none { fail Stale {} }

  // A finished job needs no homes, so they're found first.
  needed = homes_needed(@building, @desk, id)
  repaired_at = given_time else now
  @desk.finish(id, Repair { at: repaired_at, note })
  @contacts.diary.finish(id, needed, repaired_at, has_failed: @desk.is_open(id))
}

fn Office.reopen(edit self, id: JobId) {
  @desk.reopen(id)
  @contacts.diary.close(id)
}

fn Office.book(edit self, id: JobId, visit: Visit, now: Moment) {
  if not @desk.is_open(id) or summarize(@desk, id) is none or visit.has_passed(now) {
    fail Stale {}
  }

  @contacts.diary.book(id, visit)
}

fn Office.set_home(edit self, address: Address, home: Home) {
  tenant = @building.homes.get(address)?.tenant else fail Stale {}
  for service in Service.all {
    line = home.line(service) else continue
    if line != @building.line_of(address, service) and not @building.has_line(service, line) {
      fail Stale {}
    }
  }

  // A new tenant can't be told from a new spelling, so either has to be asked again.
  if home.tenant != tenant { @contacts.withdraw_home(address) }
  @building.homes[address] = home
}

// The changes that are accepted. Any other was meant for a desk that has since moved on.
spec fn fits(office: Office, change: Change, now: Moment) -> Bool {
  (building, desk) = (office.building, office.desk)
  match change {
    :receive(report) => building.homes.has(report.home)
    :correct(id, seen, report) =>
      building.homes.has(report.home) and desk.is_waiting(id) and desk.entries[id].report == seen
    :hold(id, _) => desk.is_waiting(id)
    :return_to_inbox(id) => id < desk.entries.size
    :join(plan) => desk.accepts(plan) and building.has_part(plan.part)
    :finish(id, _, none) => desk.is_open(id)
    :finish(id, _, some(at)) => desk.is_open(id) and dating.is_possible(desk, id, at, now)
    :reopen(id) => id < desk.jobs.size and not desk.is_open(id)
    :book(id, visit) =>
      desk.is_open(id) and desk.entries.any(it => it.place == :job(id)) and visit.end > now
    :cancel_visit(id) => office.contacts.diary.visits.has(id)
    :set_home(address, home) => building.homes.has(address) and every service: Service {
      if home.line(service) is some(line) {
        building.has_line(service, line) or building.line_of(address, service) == line
      }
    }
    :mark_told(_, _) | :mark_called_off(_) | :set_access(_, _) | :answer(_, _) => true
    :skip_to_morning => true
  }
}

spec fn place_after(desk: Desk, change: Change, id: ReportId, entry: Entry) -> Place {
  match change {
    :hold(named, reason) if named == id => :held(reason)
    :correct(named, _, _) | :return_to_inbox(named) if named == id => :inbox
    :join(plan) if plan.moves(id, entry) => :job(plan.jobs.first() else desk.jobs.size)
    else => entry.place
  }
}

spec fn visit_after(office: Office, change: Change, now: Moment, id: JobId) -> Visit? {
  match change {
    :book(named, visit) if named == id => visit
    :cancel_visit(named) | :reopen(named) if named == id => none
    :finish(named, _, given_time) if named == id => visit_kept(office, id, given_time else now)
    :join(plan) if id == (plan.jobs.first() else office.desk.jobs.size) =>
      office.contacts.diary.merger(office.desk, plan, now).kept
    :join(plan) if plan.jobs.has(id) => none
    else => office.contacts.diary.visits.get(id)
  }
}

// A visit only outlasts a repair that failed, and only if it starts after that repair's time.
spec fn visit_kept(office: Office, id: JobId, repaired_at: Moment) -> Visit? {
  visit = try office.contacts.diary.visits.get(id)
  if has_later_report(office.desk, id, repaired_at) and visit.start > repaired_at {
    visit
  } else {
    none
  }
}

spec fn stands_after(
  office: Office,
  change: Change,
  now: Moment,
  ask: Ask,
  answer: Answer,
) -> Bool {
  diary = office.contacts.diary
  match change {
    :join(plan) if plan.jobs.has(ask.job) => plan.jobs.first() == ask.job
      and any job in plan.jobs { diary.has(Ask { ..ask, job }, answer) }
    :finish(id, _, given_time) if id == ask.job =>
      visit_kept(office, id, given_time else now) == ask.visit and diary.has(ask, answer)
    :reopen(id) if id == ask.job => false
    :set_access(access, true) if access.ask(ask.visit) == ask => false
    :set_home(address, home) if address == ask.home =>
      office.building.homes.get(address)?.tenant == home.tenant and diary.has(ask, answer)
    else => diary.has(ask, answer)
  }
}

spec fn is_expected_after(office: Office, change: Change, now: Moment, ask: Ask) -> Bool {
  diary = office.contacts.diary
  is_on = diary.visits.get(ask.job) == ask.visit
    and is_needed(office.building, office.desk, ask.job, ask.home)
  match change {
    :answer(named, some(:agreed)) if named == ask => true
    :answer(named, some(:refused)) | :mark_called_off(named) if named == ask => false
    :finish(id, _, given_time)
      if id == ask.job and is_on and ask.visit.start <= (given_time else now) => false
    :join(plan) if plan.jobs.has(ask.job) => plan.jobs.first() == ask.job
      and any job in plan.jobs { diary.is_expected(Ask { ..ask, job }) }
    else => diary.is_expected(ask)
  }
}

// The clerk clears a home's Agreed, or changes it to No answer.
spec fn is_taken_back(diary: Diary, change: Change, ask: Ask) -> Bool {
  change is :answer(named, none | some(:no_answer)) and named == ask and diary.has(ask, :agreed)
}

// The report is on a finished job, and came in after its repair.
spec fn is_buried(desk: Desk, id: ReportId) -> Bool {
  desk.entries.get(id) is some(entry)
    and entry.place is :job(job)
    and desk.jobs[job].repair is some(repair)
    and entry.report.came_after(repair.at)
}

spec fn may_ease(desk: Desk, change: Change, id: ReportId) -> Bool {
  match change {
    :correct(corrected, _, _) => corrected == id
    :return_to_inbox(taken_off) => desk.entries[id].place is :job(_)
      and desk.entries.get(taken_off)?.place == desk.entries[id].place
    else => false
  }
}

spec fn is_news_again(desk: Desk, change: Change, id: ReportId) -> Bool {
  match change {
    :hold(held, _) => held == id
    :correct(corrected, _, report) =>
      corrected == id and desk.entries.get(id)?.report.home != report.home
    else => false
  }
}

spec fn is_renamed(before: Building, after: Building, home: Address) -> Bool {
  after.homes.get(home)?.tenant != before.homes.get(home)?.tenant
}

spec fn sets_only(before: Contacts, after: Contacts, access: Access, is_agreed: Bool) -> Bool {
  after.has_access(access) == is_agreed and every other: Access {
    (other.home == access.home and other.terms.job == access.terms.job)
      or after.has_access(other) == before.has_access(other)
  }
}

// Agreeing or refusing replaces all that the home has said about that job. Nothing else changes.
spec fn answers_only(before: Contacts, after: Contacts, ask: Ask, answer: Answer?) -> Bool {
  is_final = answer is some(:agreed | :refused)
  after.diary.answer_to(ask) == answer
    and (every other: Ask {
      other == ask
        or after.diary.answer_to(other)
          == if is_final and other.home == ask.home and other.job == ask.job {
            none
          } else {
            before.diary.answer_to(other)
          }
    })
    and every home: Address {
      every terms: Terms {
        after.agreed.has((home, terms))
          == (before.agreed.has((home, terms))
            and not (is_final and home == ask.home and terms.job == ask.job))
      }
    }
}

// Whatever the model connects to a waiting report, the desk lets the clerk open a job on it or join
// one. That covers every suggestion, whatever is unticked from it.
pub proof fn connected_plans_are_accepted(office: Office, plan: Plan, id: ReportId) {
  require office.is_whole() and office.desk.accepts(plan) and plan.reports.has(id)
  require trace.connects(office.building, plan.part, office.desk.entries[id].report)
  claim every now: Moment { fits(office, :join(plan), now) }
}
