// What a plan would lead to. It's found by carrying the plan out on a copy of the desk, so what the
// clerk is shown can't differ from what then happens.
import ./access { Access, access_for }
import ./building { Building }
import ./desk { Desk, JobId, Plan }
import ./summary { Summary }

// `before` is none for a new job, and `after` is none for one that stays finished.
pub data Outcome { job: JobId, before: Summary?, after: Summary?, access: List<Access> }

pub fn of(building: Building, desk: Desk, plan: Plan) -> Outcome? {
  spec then = summary.joined(desk, plan)
  claim (result is not none) == desk.accepts(plan)
  claim if result is some(outcome) {
    summary.summarize(then, outcome.job) is some(job)
      and plan.reports.all(id => job.reports.has(id))
      and outcome.before == summary.summarize(desk, outcome.job)
      and (outcome.after is none or outcome.after == job)
      and outcome.access == access_for(building, then, job)
  }

  // An urgency and a deadline are promised just when a crew would be sent.
  claim if result is some(outcome) { (outcome.after is not none) == then.is_open(outcome.job) }

  var joined = copy desk
  job = joined.join(plan) catch _ { return none }
  after = try summary.summarize(joined, job)
  Outcome {
    job,
    before: summary.summarize(desk, job),
    after: if joined.is_open(job) { after } else { none },
    access: access_for(building, joined, after),
  }
}

pub fn Outcome.reopens(self) -> Bool {
  @before is some(was) and not was.is_open() and @after is not none
}
