// The jobs that a clerk can choose for a report when no suggestion fits. The clerk may know better
// than the model, so these needn't be connected to it.
import ./building { Building, Part }
import ./desk { Desk, JobId, Plan, ReportId }
import ./report { Report }
import ./suggest
import ./suggest_spec { is_behind, is_repeat_on, is_traced, offers_job }
import ./summary
import ./trace

pub type Target = job(JobId) | new_job(Part)

// Every open job, the finished ones that this home was part of, and a new job on each suspect.
pub fn targets(building: Building, desk: Desk, report: Report) -> List<Target> {
  jobs = summary.jobs(desk)
    .filter(job => job.is_open() or job.involves(desk, report.home))
    .sorted_by(job => job.id)
  jobs.map(job => Target.job(job.id))
    + trace.suspects(building, report).map(part => Target.new_job(part))
}

// The jobs that already have this complaint from this home, and can't be suggested for it.
pub fn unconnected_repeats(building: Building, desk: Desk, id: ReportId) -> List<JobId> {
  // A tenant's repeat message is never passed off as new: its job is suggested, or else named here.
  claim every job in 0..desk.jobs.size {
    if desk.is_waiting(id) and is_traced(desk.entries[id].report) and is_repeat_on(desk, id, job) {
      result.has(job)
        or suggest.suggestions(building, desk, id).any(it => offers_job(desk, id, job, it))
    }
  }

  claim every job in result {
    job < desk.jobs.size
      and desk.is_waiting(id)
      and is_repeat_on(desk, id, job)
      and not is_behind(building, desk, id, job)
  }

  if not desk.is_waiting(id) { return [] }
  report = desk.entries[id].report
  if report.symptom is :other | :unclear { return [] }
  var found = List<JobId>()
  for entry in desk.entries {
    :job(job_id) = entry.place else continue
    if entry.report.home != report.home or entry.report.symptom != report.symptom { continue }
    job = desk.jobs[job_id]
    if suggest.is_past_guarantee(job, report) { continue }
    is_connected =
      job.fault == report.symptom.fault and trace.could_cause(building, job.part, report)
    if not is_connected and not found.has(job_id) { found.push(job_id) }
  }

  found
}

pub fn Target.plan(self, desk: Desk, id: ReportId) -> Plan? {
  // A job can be chosen just while it's there.
  claim if self is :job(job) { (result is not none) == desk.has_job(job) }

  // A choice by hand moves only that report, and doesn't change what an existing job is for.
  claim if result is some(plan) {
    plan.reports == [id] and match self {
      :job(job) => plan.jobs == [job]
        and desk.jobs.get(job)?.fault == plan.fault
        and desk.jobs.get(job)?.part == plan.part
      :new_job(part) => plan.jobs.is_empty() and plan.part == part
    }
  }

  match self {
    :job(job_id) => {
      if not desk.has_job(job_id) { return none }
      job = desk.jobs[job_id]
      Plan { reports: [id], jobs: [job_id], fault: job.fault, part: job.part }
    }
    :new_job(part) => {
      entry = try desk.entries.get(id)
      Plan { reports: [id], jobs: [], fault: entry.report.symptom.fault, part }
    }
  }
}
