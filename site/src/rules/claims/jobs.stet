// What a change may do to a job, and to the repairs that it has on record.
part of office

pub proof fn gone_jobs_stay_gone(before: Office, change: Change, now: Moment, after: Office) {
  require becomes(before, change, now, after)

  // No change brings back a job that has gone, or gives its number to another.
  claim after.desk.jobs.size >= before.desk.jobs.size
  claim every id in 0..before.desk.jobs.size {
    before.desk.has_job(id) or not after.desk.has_job(id)
  }
}

pub proof fn no_report_is_buried(before: Office, change: Change, now: Moment, after: Office) {
  require becomes(before, change, now, after)

  // A job is only closed by finishing it.
  claim every id in 0..before.desk.jobs.size {
    if before.desk.is_open(id) and not after.desk.is_open(id) {
      change is :finish(finished, _, _) and finished == id
    }
  }

  // No change closes a report with a repair from before it came in. This isn't a claim on the type,
  // since a desk that was saved before this rule may have such a report, and has to open.
  claim every id: ReportId {
    if is_buried(after.desk, id) { is_buried(before.desk, id) }
  }
}

// The report is on a finished job, and came in after its repair.
spec fn is_buried(desk: Desk, id: ReportId) -> Bool {
  desk.entries.get(id) is some(entry)
    and entry.place is :job(job)
    and desk.jobs[job].repair is some(repair)
    and entry.report.came_after(repair.at)
}

pub proof fn repairs_keep_their_times(before: Office, change: Change, now: Moment, after: Office) {
  require becomes(before, change, now, after)

  // A repair has exactly the time that was given, or else the time on the desk's clock. It's on
  // record as failed, and the job stays open, just if one of the job's reports came in after it.
  claim match change {
    :finish(id, note, given_time) =>
      is_recorded(before.desk, id, Repair { at: given_time else now, note }, after.desk.jobs[id])
    :reopen(id) => is_reopened(before.desk.jobs[id], after.desk.jobs[id])
    :join(_) => true
    else => after.desk.jobs == before.desk.jobs
  }

  // No repair is dated in the future, and dating one doesn't set the sample's clock back.
  claim if change is :finish(_, _, given_time) {
    (given_time else now) <= now and (not after.is_practice() or after.practice_time == now + 1m)
  }
}

pub proof fn repairs_stay_on_record(before: Office, change: Change, now: Moment, after: Office) {
  require becomes(before, change, now, after)

  // A job's repairs stay on record with each of its reports that's still on a job, even another.
  claim every id, entry in before.desk.entries {
    if entry.place is :job(was) and after.desk.entries[id].place is :job(its) {
      every repair in before.desk.jobs[was].repairs() { after.desk.jobs[its].repairs().has(repair) }
    }
  }
}
