// The four lists that the page draws. Between them, they keep every report in sight.
import ./desk { Desk, ReportId }
import ./diary { Diary, Visit }
import ./summary { Summary, describes }

pub data Board {
  unsettled: List<ReportId>,
  on_hold: List<ReportId>,
  open_jobs: List<Summary>,
  finished_jobs: List<Summary>,
}

pub fn of(desk: Desk) -> Board {
  // Each report can be found in just one row of one list.
  claim every id in 0..desk.entries.size {
    result.unsettled.count(it => it == id)
        + result.on_hold.count(it => it == id)
        + result.open_jobs.count(job => job.reports.has(id))
        + result.finished_jobs.count(job => job.reports.has(id))
      == 1
  }

  // Nothing is under the wrong heading, and each job is shown as it is.
  claim every id in result.unsettled { desk.entries.get(id)?.place == :inbox }
  claim every id in result.on_hold { desk.entries.get(id)?.place is some(:held(_)) }
  claim every job in result.open_jobs { describes(desk, job) and desk.is_open(job.id) }
  claim every job in result.finished_jobs { describes(desk, job) and not desk.is_open(job.id) }

  // The latest repair comes first, to the millisecond, whenever it was marked.
  claim every at in 1..result.finished_jobs.size {
    result.finished_jobs[at - 1].job.repair is some(above)
      and result.finished_jobs[at].job.repair is some(below)
      and above.at.ms() >= below.at.ms()
  }

  (unsettled, on_hold) = split_waiting(desk)
  (open_jobs, finished_jobs) = split_jobs(desk)
  Board { unsettled, on_hold, open_jobs, finished_jobs }
}

pub data Booked { job: Summary, visit: Visit }

// The visits of these jobs, by start and then job number.
pub fn booked(jobs: [Summary], diary: Diary) -> List<Booked> {
  claim every it in result { jobs.has(it.job) and diary.visits.get(it.job.id) == it.visit }
  claim every job in jobs {
    if diary.visits.get(job.id) is some(visit) { result.has(Booked { job, visit }) }
  }

  claim every at in 1..result.size {
    (result[at - 1].visit.start, result[at - 1].job.id)
      <= (result[at].visit.start, result[at].job.id)
  }

  jobs
    .filter_map(job => Booked { job, visit: try diary.visits.get(job.id) })
    .sorted_by(it => (it.visit.start, it.job.id))
}

fn split_waiting(desk: Desk) -> (List<ReportId>, List<ReportId>) {
  claim every id: ReportId {
    result.0.count(it => it == id) == if desk.entries.get(id)?.place == :inbox { 1 } else { 0 }
  }

  claim every id: ReportId {
    result.1.count(it => it == id)
      == if desk.entries.get(id)?.place is some(:held(_)) { 1 } else { 0 }
  }

  waiting = summary.waiting(desk)
  (
    waiting.filter(id => desk.entries[id].place == :inbox),
    waiting.filter(id => desk.entries[id].place != :inbox),
  )
}

// The job that was repaired last comes first.
fn split_jobs(desk: Desk) -> (List<Summary>, List<Summary>) {
  claim every id, entry in desk.entries {
    result.0.count(job => job.reports.has(id)) + result.1.count(job => job.reports.has(id))
      == if entry.place is :job(_) { 1 } else { 0 }
  }

  jobs = summary.jobs(desk)
  open_jobs = jobs.filter(it => it.is_open())
  finished_jobs = jobs.filter(it => not it.is_open())
  prove every id, entry in desk.entries {
    open_jobs.count(job => job.reports.has(id)) + finished_jobs.count(job => job.reports.has(id))
      == if entry.place is :job(_) { 1 } else { 0 }
  } by {
    found_on_its_job(desk, jobs, id)
  }

  (open_jobs, finished_jobs.sorted_by(it => -(it.job.repair?.at.ms() else 0)))
}

// A report is in the open and finished jobs as often as its own job is in the whole list.
proof fn found_on_its_job(desk: Desk, jobs: [Summary], id: ReportId) {
  require id < desk.entries.size and jobs.all(job => describes(desk, job))
  claim jobs.filter(it => it.is_open()).count(job => job.reports.has(id))
      + jobs.filter(it => not it.is_open()).count(job => job.reports.has(id))
    == if desk.entries[id].place is :job(own) { jobs.count(job => job.id == own) } else { 0 }

  if not jobs.is_empty() { found_on_its_job(desk, jobs[..jobs.size - 1], id) }
}
