// Everything that's kept about one building, and each change that the clerk can make to it.
import json { Json }
import time
import ./access { Access, Terms, homes_needed, is_needed }
import ./building { Address, Building, Home, Service }
import ./contacts { Contacts, News }
import ./dating
import ./desk {
  Desk, Entry, Hold, JobId, Place, Plan, Repair, ReportId, Stale, has_later_report, is_recorded,
  is_reopened,
}
import ./diary { Answer, Ask, Diary, Visit }
import ./report { Report }
import ./summary { handling, summarize }
import ./trace

// What's proved of every change, by subject.
part claims/accepting, claims/building, claims/calls, claims/jobs, claims/reports, claims/visits

pub data Office is Json {
  building: Building,
  desk: Desk = Desk(),
  contacts: Contacts = Contacts(),
  // The sample keeps a clock of its own, so that it's Monday morning whenever someone first sees
  // it.
  practice_time: Moment? = none,
}

pub fn Office.is_practice(self) -> Bool { @practice_time is not none }

// Its building is whole, and each report is from a home in it, and each job is on a part of it.
// This isn't a claim on the type, since an office that was restored before backups were checked
// would then be unreadable.
pub spec fn Office.is_whole(self) -> Bool {
  @building.is_whole()
    and (every entry in @desk.entries { @building.homes.has(entry.report.home) })
    and every job in @desk.jobs { @building.has_part(job.part) }
}

pub type Change =
  | receive(Report)
  | correct(ReportId, seen: Report, corrected: Report)
  | hold(ReportId, Hold)
  | return_to_inbox(ReportId)
  | join(Plan)
  | finish(JobId, note: Text, given_time: Moment?)
  | reopen(JobId)
  | mark_told(News, reports: List<ReportId>)
  | mark_called_off(Ask)
  | set_access(Access, is_agreed: Bool)
  | book(JobId, Visit)
  | cancel_visit(JobId)
  | answer(Ask, Answer?)
  | set_home(Address, Home)
  | skip_to_morning

pub fn Office.apply(edit self, change: Change, real_time: Moment) {
  claim succeeds == fits(old self, change, old @practice_time else real_time)
  claim if fails { identical(self, old self) }

  now = @practice_time else real_time
  match change {
    :receive(report) => @receive(report)
    :correct(id, seen, report) => @correct(id, seen, report)
    :hold(id, reason) => @hold(id, reason)
    :return_to_inbox(id) => @desk.return_to_inbox(id)
    :join(plan) => @join(plan, now)
    :finish(id, note, given_time) => @finish(id, note, given_time, now)
    :reopen(id) => @reopen(id)
    :mark_told(news, reports) => @contacts.mark_told(news, reports)
    :mark_called_off(ask) => @contacts.mark_called_off(ask)
    :set_access(access, is_agreed) => @contacts.set_access(access, is_agreed)
    :book(id, visit) => @book(id, visit, now)
    :cancel_visit(id) => @contacts.diary.cancel(id)
    :answer(ask, answer) => @contacts.answer(ask, answer, now)
    :set_home(address, home) => @set_home(address, home)
    :skip_to_morning => {}
  }

  // Each change takes a minute of practice time, so that a report can come after a repair.
  if @is_practice() {
    @practice_time = if change is :skip_to_morning {
      time.date(now).start_of_day() + 33h
    } else {
      now + 1m
    }
  }
}

fn Office.receive(edit self, report: Report) {
  if not @building.homes.has(report.home) { fail Stale {} }
  @desk.receive(report)
}

// `seen` is the report that the clerk had in front of them.
fn Office.correct(edit self, id: ReportId, seen: Report, report: Report) {
  if not @building.homes.has(report.home) or @desk.entries.get(id)?.report != seen { fail Stale {} }
  @desk.correct(id, report)

  // What was said to one tenant hasn't reached the other.
  if report.home != seen.home { @contacts.mark_untold(id) }
}

fn Office.hold(edit self, id: ReportId, reason: Hold) {
  @desk.hold(id, reason)

  // Each new hold is worth a call, even if its reason is the same as last time.
  @contacts.mark_untold(id)
}

fn Office.join(edit self, plan: Plan, now: Moment) {
  if not @building.has_part(plan.part) { fail Stale {} }
  kept = @contacts.diary.merger(@desk, plan, now).kept
  job = @desk.join(plan)
  @contacts.diary.join(plan.jobs, job, kept, homes_needed(@building, @desk, job))
}

fn Office.finish(edit self, id: JobId, note: Str, given_time: Moment?, now: Moment) {
  if given_time is some(at) and dating.objection(@desk, id, at, now) is not none { fail Stale {} }

  // A finished job needs no homes, so they're found first.
  needed = homes_needed(@building, @desk, id)
  repaired_at = given_time else now
  @desk.finish(id, Repair { at: repaired_at, note })
  @contacts.diary.finish(id, needed, repaired_at, has_failed: @desk.is_open(id))
}

fn Office.reopen(edit self, id: JobId) {
  @desk.reopen(id)
  @contacts.diary.close(id)
}

fn Office.book(edit self, id: JobId, visit: Visit, now: Moment) {
  if not @desk.is_open(id) or not @desk.has_job(id) or visit.has_passed(now) { fail Stale {} }

  @contacts.diary.book(id, visit)
}

fn Office.set_home(edit self, address: Address, home: Home) {
  tenant = @building.homes.get(address)?.tenant else fail Stale {}
  for service in Service.all {
    line = home.line(service) else continue
    if line != @building.line_of(address, service) and not @building.has_line(service, line) {
      fail Stale {}
    }
  }

  // A new tenant can't be told from a new spelling, so either has to be asked again.
  if home.tenant != tenant { @contacts.withdraw_home(address) }
  @building.homes[address] = home
}
