// The jobs that a clerk can choose for a report when no suggestion fits. The clerk may know better
// than the model, so these needn't be connected to it.
import ./building { Building, Part }
import ./desk { Desk, JobId, Plan, ReportId }
import ./report { Report }
import ./summary
import ./trace

pub type Target = job(JobId) | new_job(Part)

// Every open job, the finished ones that this home was part of, and a new job on each suspect.
pub fn targets(building: Building, desk: Desk, report: Report) -> List<Target> {
  jobs = summary.jobs(desk)
    .filter(job => job.job.repair is none or job.involves(desk, report.home))
    .sorted_by(job => job.id)
  jobs.map(job => Target.job(job.id))
    + trace.suspects(building, report).map(part => Target.new_job(part))
}

pub fn Target.plan(self, desk: Desk, id: ReportId) -> Plan? {
  // A choice by hand moves only that report, and doesn't change what an existing job is for.
  claim if result is some(plan) {
    plan.reports == [id] and match self {
      :job(job) => plan.jobs == [job]
        and desk.jobs.get(job)?.fault == plan.fault
        and desk.jobs.get(job)?.part == plan.part
      :new_job(part) => plan.jobs.is_empty() and plan.part == part
    }
  }

  match self {
    :job(job_id) => {
      job = try desk.jobs.get(job_id)
      Plan { reports: [id], jobs: [job_id], fault: job.fault, part: job.part }
    }
    :new_job(part) => {
      entry = try desk.entries.get(id)
      Plan { reports: [id], jobs: [], fault: entry.report.symptom.fault, part }
    }
  }
}
