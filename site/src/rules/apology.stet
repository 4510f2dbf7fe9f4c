// Who is owed an apology for a repair that didn't hold.
import ./building { Address }
import ./desk { Desk, JobId, Plan, Repair }
import ./summary

// Whether a home that's told of an open job gets an apology for its repair.
pub fn is_owed_apology(desk: Desk, home: Address, job: JobId) -> Bool {
  // It does just if one of the job's own repairs came after a report of theirs on it, and failed.
  claim result == any entry in desk.entries {
    entry.place == :job(job)
      and entry.report.home == home
      and any repair in desk.jobs[job].failed { not entry.report.came_after(repair.at) }
  }

  latest = desk.jobs.get(job)?.failed.map(repair => repair.at).max() else return false
  summary.reports_on(desk, job)
    .map(id => desk.entries[id].report)
    .any(report => report.home == home and not report.came_after(latest))
}

// A home that first complains after a repair reopens its job without an apology, and each home that
// was waiting for that repair gets one.
pub proof fn apologies_go_to_those_let_down(desk: Desk, plan: Plan, job: JobId, home: Address) {
  require desk.accepts(plan) and plan.jobs == [job]

  spec after = summary.joined(desk, plan)
  spec was = desk.jobs[job]
  spec is_newcomer = every entry in desk.entries {
    entry.report.home != home or every repair: Repair {
      if was.repair == repair or was.failed.has(repair) { entry.report.came_after(repair.at) }
    }
  }

  claim if is_newcomer { not is_owed_apology(after, home, job) }

  claim if was.repair is some(repair) and after.is_open(job) {
    every entry in desk.entries {
      if entry.place == :job(job) and not entry.report.came_after(repair.at) {
        is_owed_apology(after, entry.report.home, job)
      }
    }
  }
}
