// A suggestion as the clerk takes it, after unticking some of what it would take in.
import ./building { Building, Part }
import ./desk { Desk, JobId, Plan, ReportId }
import ./outcome
import ./suggest { Kind, Suggestion }
import ./suggest_spec { explains_all, has_another_home, is_labeled_truly, is_sound }

// What tells a suggestion from the others. Unlike its position, this outlasts a change to the desk.
pub type Subject = shared(Part) | job(JobId) | separate

pub fn subject_of(suggestion: Suggestion) -> Subject {
  if suggestion.kind.is_shared() { return :shared(suggestion.plan.part) }
  if suggestion.plan.jobs.first() is some(job) { :job(job) } else { :separate }
}

// The reports and jobs that the clerk has unticked. The desk may have changed since, so these
// needn't be in the suggestion.
pub data LeftOut { reports: Set<ReportId> = Set(), jobs: Set<JobId> = Set() }

// There's no `kind` if it was a shared fault, and only one home is left.
pub data Choice { kind: Kind?, plan: Plan }

// What's left of the suggestion at `index` for the report `id`.
pub fn of(building: Building, desk: Desk, id: ReportId, index: Size, left_out: LeftOut) -> Choice? {
  spec offered = suggest.suggestions(building, desk, id)
  claim (result is none) == (index >= offered.size)

  // While it has a label, it's as sound and as truly labeled as any suggestion.
  claim if result is some(choice) and choice.kind is some(kind) {
    is_sound(building, desk, id, Suggestion { kind, plan: choice.plan })
      and is_labeled_truly(building, desk, id, Suggestion { kind, plan: choice.plan })
  }

  // It only loses its label along with the last other home, and can still be carried out.
  claim if result is some(choice) and choice.kind is none {
    offered[index].kind.is_shared()
      and not has_another_home(desk, id, choice.plan)
      and desk.accepts(choice.plan)
      and explains_all(building, desk, choice.plan)
  }

  // Just what's unticked is left out. The report itself stays, and so does a job that it's being
  // added to, since neither has a box to tick.
  claim if result is some(choice) {
    (kind, whole, plan) = (offered[index].kind, offered[index].plan, choice.plan)
    plan.part == whole.part
      and plan.fault == whole.fault
      and (kind.is_shared() or choice.kind == kind)
      and (every other: ReportId {
        plan.reports.has(other)
          == (whole.reports.has(other) and (other == id or not left_out.reports.has(other)))
      })
      and every job: JobId {
        plan.jobs.has(job)
          == (whole.jobs.has(job) and not (kind.is_shared() and left_out.jobs.has(job)))
      }
  }

  suggestions = suggest.suggestions(building, desk, id)
  suggestion = try suggestions.get(index)
  whole = suggestion.plan
  reports = whole.reports.filter(other => other == id or not left_out.reports.has(other))
  if not suggestion.kind.is_shared() {
    return Choice { kind: suggestion.kind, plan: Plan { ..whole, reports } }
  }

  plan = Plan { ..whole, reports, jobs: whole.jobs.filter(job => not left_out.jobs.has(job)) }
  home = desk.entries[id].report.home
  if desk.reports_in(plan).all(other => other.home == home) { return Choice { kind: none, plan } }
  Choice { kind: suggest.kind_of_shared(building, desk, plan), plan }
}

// Taking an Emergency's first option leaves it on an open job, whatever is unticked.
pub proof fn an_emergency_is_offered_a_crew_first(
  building: Building,
  desk: Desk,
  id: ReportId,
  left_out: LeftOut,
) {
  require desk.entries.get(id)?.report.urgency == :emergency
  claim if of(building, desk, id, 0, left_out) is some(first) {
    outcome.of(building, desk, first.plan)?.after is not none
  }

  first = of(building, desk, id, 0, left_out) else return
  plan = first.plan
  prove desk.accepts(plan) and plan.reports.has(id)

  // If it's a finished job, the report came in after the repair, and so reopens it.
  prove every job in plan.jobs {
    if desk.jobs[job].repair is some(repair) { desk.entries[id].report.came_after(repair.at) }
  }
}
