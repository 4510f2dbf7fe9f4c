// What the desk shows: the reports that are waiting, and each job with its urgency and deadline.
import ./building { Address }
import ./desk { Desk, Job, JobId, Plan, ReportId }
import ./report { Urgency }

pub data Summary { key id: JobId, job: Job, reports: List<ReportId>, urgency: Urgency, due: Moment }

pub fn Summary.is_open(self) -> Bool {
  claim result == (@job.repair is none)

  @job.is_open()
}

// Whether a home has a report on this job, or is where its fault is thought to be.
pub fn Summary.involves(self, desk: Desk, home: Address) -> Bool {
  claim if describes(desk, self) {
    result
      == (@job.part == :inside(home)
        or desk.entries.any(entry => entry.place == :job(@id) and entry.report.home == home))
  }

  @job.part == :inside(home) or @reports.any(id => desk.entries[id].report.home == home)
}

pub fn reports_on(desk: Desk, job: JobId) -> List<ReportId> {
  claim every id: ReportId {
    result.has(id) == (id < desk.entries.size and desk.entries[id].place == :job(job))
  }

  claim every id: ReportId { result.count(it => it == id) <= 1 }

  var found = List<ReportId>()
  for id, entry in desk.entries {
    if entry.place == :job(job) { found.push(id) }
  }

  found
}

// A job is as urgent as its most urgent report, and is due when the first of them is. One that has
// no reports left, since it was merged into another or they were all taken off, has no summary.
pub fn summarize(desk: Desk, id: JobId) -> Summary? {
  claim (result is none) == (every entry in desk.entries { entry.place != :job(id) })
  claim if result is some(summary) { describes(desk, summary) and summary.id == id }

  reports = reports_on(desk, id)
  most_urgent = try reports.max_by(each => Int(desk.entries[each].report.urgency))
  first_due = try reports.min_by(each => desk.entries[each].report.due())
  Summary {
    id,
    job: desk.jobs[id],
    reports,
    urgency: desk.entries[most_urgent].report.urgency,
    due: desk.entries[first_due].report.due(),
  }
}

pub spec fn describes(desk: Desk, summary: Summary) -> Bool {
  summary.id < desk.jobs.size
    and summary.job == desk.jobs[summary.id]
    and (every id: ReportId {
      summary.reports.has(id)
        == (id < desk.entries.size and desk.entries[id].place == :job(summary.id))
    })
    and (every id: ReportId { summary.reports.count(it => it == id) <= 1 })
    and (every entry in desk.entries {
      if entry.place == :job(summary.id) {
        Int(summary.urgency) >= Int(entry.report.urgency) and summary.due <= entry.report.due()
      }
    })
    and (any entry in desk.entries {
      entry.place == :job(summary.id) and entry.report.urgency == summary.urgency
    })
    and (any entry in desk.entries {
      entry.place == :job(summary.id) and entry.report.due() == summary.due
    })
}

// Every job that has a report, with the earliest deadline first.
pub fn jobs(desk: Desk) -> List<Summary> {
  claim every summary in result {
    describes(desk, summary) and summarize(desk, summary.id) == summary
  }

  claim every entry in desk.entries {
    if entry.place is :job(id) { result.count(summary => summary.id == id) == 1 }
  }

  claim every at in 1..result.size { result[at - 1].due <= result[at].due }

  var found = List<Summary>()
  for id in 0..desk.jobs.size {
    invariant every job: JobId {
      found.count(summary => summary.id == job)
        == if job < id and summarize(desk, job) is not none { 1 } else { 0 }
    }

    if summarize(desk, id) is some(summary) { found.push(summary) }
  }

  found.sorted_by(summary => summary.due)
}

// Every report that isn't on a job, once, with the earliest deadline first.
pub fn waiting(desk: Desk) -> List<ReportId> {
  claim every id: ReportId { result.has(id) == desk.is_waiting(id) }
  claim every id: ReportId { result.count(it => it == id) <= 1 }
  claim every at in 1..result.size {
    desk.entries[result[at - 1]].report.due() <= desk.entries[result[at]].report.due()
  }

  var found = List<ReportId>()
  for id in 0..desk.entries.size {
    if desk.is_waiting(id) { found.push(id) }
  }

  found.sorted_by(id => desk.entries[id].report.due())
}

// The urgency and the deadline that a report is being handled with: its job's, or else its own.
pub spec fn handling(desk: Desk, id: ReportId) -> (Urgency, Moment) {
  entry = desk.entries[id]
  if entry.place is :job(job) and summarize(desk, job) is some(summary) {
    (summary.urgency, summary.due)
  } else {
    (entry.report.urgency, entry.report.due())
  }
}

pub spec fn joined(desk: Desk, plan: Plan) -> Desk {
  var after = desk
  after.join(plan) catch _ { return desk }
  after
}

// Whatever job it's on, a report gets at least its own urgency, and at most its own time.
pub proof fn no_report_gets_less_than_its_own(desk: Desk, id: ReportId) {
  require id < desk.entries.size
  claim handling(desk, id).0.allowed <= desk.entries[id].report.urgency.allowed
  claim handling(desk, id).1 <= desk.entries[id].report.due()
}

// Whatever is joined, no report on the desk is then handled less urgently, or with a later
// deadline.
pub proof fn joining_harms_nobody(desk: Desk, plan: Plan, id: ReportId) {
  require id < desk.entries.size
  claim Int(handling(joined(desk, plan), id).0) >= Int(handling(desk, id).0)
  claim handling(joined(desk, plan), id).1 <= handling(desk, id).1
}
