// What a plan would lead to. It's found by carrying the plan out on a copy of the desk, so what the
// clerk is shown can't differ from what then happens.
import ./access
import ./building { Address, Building }
import ./desk { Desk, Plan }
import ./summary { Summary }

// `before` is none for a new job.
pub data Outcome { before: Summary?, after: Summary, access: List<Address> }

pub fn of(building: Building, desk: Desk, plan: Plan) -> Outcome? {
  var joined = copy desk
  id = joined.join(plan) catch _ { return none }
  after = try summary.summarize(joined, id)
  access = access.visits_for(building, joined, after).map(visit => visit.home)
  Outcome { before: summary.summarize(desk, id), after, access }
}

pub fn Outcome.reopens(self) -> Bool {
  @before?.job.repair is not none and @after.job.repair is none
}
