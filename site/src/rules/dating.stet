// Which times the clerk may give a repair.
import ./desk { Desk, JobId }
import ./summary

pub type Objection =
  | still_to_come
  | before_first_report(received: Moment)
  | not_after_failure(failed_at: Moment)

// Why this job's repair can't have been done at that time, if there's a reason.
pub fn objection(desk: Desk, job: JobId, at: Moment, now: Moment) -> Objection? {
  claim (result is none) == is_possible(desk, job, at, now)

  if at > now { return :still_to_come }

  // A report may have seconds, which the clerk can neither see nor type, so its own minute will do.
  first = summary.reports_on(desk, job).map(id => desk.entries[id].report.received).min()
  if first is some(received) and at + 1m <= received { return :before_first_report(received) }

  failed_at = try desk.jobs.get(job)?.failed.map(repair => repair.at).max()
  if at <= failed_at { :not_after_failure(failed_at) } else { none }
}

// The repairs of a job that this one took in don't count.
pub spec fn is_possible(desk: Desk, job: JobId, at: Moment, now: Moment) -> Bool {
  at <= now
    and ((every entry in desk.entries { entry.place != :job(job) })
      or any entry in desk.entries { entry.place == :job(job) and entry.report.received < at + 1m })
    and if desk.jobs.get(job) is some(it) {
      every repair in it.failed { repair.at < at }
    }
}
