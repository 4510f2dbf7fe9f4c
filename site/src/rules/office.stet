// Everything that's kept about one building, and each change that the clerk can make to it.
import json { Json }
import time
import ./access { Visit }
import ./building { Address, Building, Home }
import ./calls { Contacts, Point }
import ./desk { Desk, Hold, JobId, Plan, Repair, ReportId, Stale }
import ./report { Report }

pub data Office is Json {
  building: Building,
  desk: Desk = Desk(),
  contacts: Contacts = Contacts {},
  // The sample keeps a clock of its own, so that it's Monday morning whenever someone first sees
  // it.
  practice_time: Moment? = none,
}

pub fn Office.is_practice(self) -> Bool { @practice_time is not none }

pub type Change =
  | receive(Report)
  | correct(ReportId, Report)
  | hold(ReportId, Hold)
  | return_to_inbox(ReportId)
  | join(Plan)
  | finish(JobId, note: Text)
  | reopen(JobId)
  | cover(Point)
  | set_access(Visit, is_agreed: Bool)
  | set_home(Address, Home)
  | skip_to_morning

pub fn Office.apply(edit self, change: Change, real_time: Moment) {
  // No change loses a report, and only a correction alters one.
  claim every id, entry in old @desk.entries {
    id < @desk.entries.size
      and (@desk.entries[id].report == entry.report
        or (change is :correct(corrected, _) and corrected == id))
  }

  if change is :receive(report) | :correct(_, report) and not @building.homes.has(report.home) {
    fail Stale {}
  }

  now = @practice_time else real_time
  match change {
    :receive(report) => @desk.receive(report)
    :correct(id, report) => @desk.correct(id, report)
    :hold(id, reason) => {
      @desk.hold(id, reason)

      // Each new hold is worth a call, even if its reason is the same as last time.
      _ = @contacts.told.swap_remove(id)
    }
    :return_to_inbox(id) => @desk.return_to_inbox(id)
    :join(plan) => @desk.join(plan)
    :finish(id, note) => @desk.finish(id, Repair { at: now, note })
    :reopen(id) => @desk.reopen(id)
    :cover(point) => @contacts.cover(point)
    :set_access(visit, is_agreed) => @contacts.set_access(visit, is_agreed)
    :set_home(address, home) => {
      if not @building.homes.has(address) { fail Stale {} }
      @building.homes[address] = home
    }
    :skip_to_morning => {}
  }

  // Each change takes a minute of practice time, so that a report can come after a repair.
  if @is_practice() {
    @practice_time = if change is :skip_to_morning {
      time.date(now).start_of_day() + 33h
    } else {
      now + 1m
    }
  }
}
