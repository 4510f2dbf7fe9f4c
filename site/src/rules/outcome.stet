// What a plan would lead to. It's found by carrying the plan out on a copy of the desk, so what the
// clerk is shown can't differ from what then happens.
import ./access { Visit }
import ./building { Building }
import ./desk { Desk, Plan }
import ./summary { Summary }

// `before` is none for a new job.
pub data Outcome { before: Summary?, after: Summary, visits: List<Visit> }

pub fn of(building: Building, desk: Desk, plan: Plan) -> Outcome? {
  claim (result is not none) == desk.accepts(plan)
  claim if result is some(outcome) {
    after = summary.joined(desk, plan)
    summary.summarize(after, outcome.after.id) == outcome.after
      and plan.reports.all(id => outcome.after.reports.has(id))
      and outcome.before == summary.summarize(desk, outcome.after.id)
      and outcome.visits == access.visits_for(building, after, outcome.after)
  }

  var joined = copy desk
  id = joined.join(plan) catch _ { return none }
  after = try summary.summarize(joined, id)
  visits = access.visits_for(building, joined, after)
  Outcome { before: summary.summarize(desk, id), after, visits }
}

pub fn Outcome.reopens(self) -> Bool {
  @before?.job.repair is not none and @after.job.repair is none
}
