// What no change does to a report: lose it, move it unasked, or make it wait longer.
part of office

pub proof fn reports_are_kept_as_filed(before: Office, change: Change, now: Moment, after: Office) {
  require becomes(before, change, now, after)

  // No change loses a report, and only a correction alters one.
  claim every id, entry in before.desk.entries {
    id < after.desk.entries.size
      and (after.desk.entries[id].report == entry.report
        or (change is :correct(corrected, _, _) and corrected == id))
  }

  // Nor does a correction replace anything but the report that the clerk had in front of them.
  claim if change is :correct(id, seen, _) { before.desk.entries.get(id)?.report == seen }

  // What's logged or corrected is filed just as it was given, and nothing else adds a report.
  claim match change {
    :receive(report) =>
      after.desk.entries == before.desk.entries + [Entry { report, place: :inbox }]
    :correct(id, _, report) => after.desk.entries.size == before.desk.entries.size
      and after.desk.entries[id].report == report
    else => after.desk.entries.size == before.desk.entries.size
  }
}

pub proof fn reports_stay_in_place(before: Office, change: Change, now: Moment, after: Office) {
  require becomes(before, change, now, after)

  // A report only moves if the change names it, or the job that it's on.
  claim every id, entry in before.desk.entries {
    after.desk.entries[id].place == place_after(before.desk, change, id, entry)
  }
}

spec fn place_after(desk: Desk, change: Change, id: ReportId, entry: Entry) -> Place {
  match change {
    :hold(named, reason) if named == id => :held(reason)
    :correct(named, _, _) | :return_to_inbox(named) if named == id => :inbox
    :join(plan) if plan.moves(id, entry) => :job(plan.jobs.first() else desk.jobs.size)
    else => entry.place
  }
}

pub proof fn no_report_waits_longer(before: Office, change: Change, now: Moment, after: Office) {
  require becomes(before, change, now, after)

  // No report is then handled less urgently or with a later deadline, unless the clerk corrected
  // it, or took it or another off its job.
  claim every id in 0..before.desk.entries.size {
    if not may_ease(before.desk, change, id) {
      Int(handling(after.desk, id).0) >= Int(handling(before.desk, id).0)
        and handling(after.desk, id).1 <= handling(before.desk, id).1
    }
  }
}

spec fn may_ease(desk: Desk, change: Change, id: ReportId) -> Bool {
  match change {
    :correct(corrected, _, _) => corrected == id
    :return_to_inbox(taken_off) => desk.entries[id].place is :job(_)
      and desk.entries.get(taken_off)?.place == desk.entries[id].place
    else => false
  }
}
