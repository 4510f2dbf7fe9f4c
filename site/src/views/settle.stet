// What a plan would lead to, and the button that carries it out.
import icons { Icon }
import widgets/toasts
import ../rules/desk { Plan }
import ../rules/outcome { Outcome }
import ../rules/summary { Summary }
import ../rules/wording { job_number }
import ../screen
import ../state
import ../times
import ./parts { Deadline, VisitTime }

pub view Settle(plan: Plan) {
  live preview = outcome.of(state.building, state.desk, plan)

  result = @preview else return

  if result.after is some(after) {
    <Work plan={plan} result={result} after={after}/>
  } else {
    <p class="alert warning">
      "Job {job_number(result.job)} stays finished, so no crew is sent. The tenant is called to check that the trouble has gone."
    </p>
  }

  <button id="settle" class="primary" on.click={settle(plan, result)}>
    <Icon name={icons.check}/>
    {button_label(plan, result)}
  </button>
}

view Work(plan: Plan, result: Outcome, after: Summary) {
  live merger = state.diary.merger(state.desk, plan, state.now)

  before = result.before

  <dl class="outcome">
    <dt>"Urgency"</dt>
    <dd>
      {after.urgency.label}
      if before is some(was) and was.urgency != after.urgency {
        <small>", up from {was.urgency.name}"</small>
      }
    </dd>
    <dt>"Deadline"</dt>
    <dd>
      <Deadline due={after.due}/>
      if before is some(was) and was.due != after.due {
        <small>", was {times.label(was.due)}"</small>
      } else if result.reopens() {
        <small>", as first promised"</small>
      }
    </dd>
    <dt>"Access"</dt>
    <dd>
      homes = result.access.map(access => access.home)
      if homes.is_empty() { "None needed" } else { "{wording.homes(homes)}" }
      if result.access.first_where(access => access.need is :vent | :shutoff) is some(access) {
        <small>" ({access.home.label()} {access.need.label.lower_ascii()})"</small>
      }
    </dd>
    if @merger.kept is some(visit) {
      <dt>"Visit"</dt>
      <dd>"Keeps " <VisitTime visit={visit} due={after.due}/></dd>
    }
    for (id, visit) in @merger.canceled key id {
      job = state.open_jobs.first_where(it => it.id == id) else continue
      <dt>"Job {job_number(id)}"</dt>
      <dd>"Cancels " <VisitTime visit={visit} due={job.due}/></dd>
    }
  </dl>
}

fn button_label(plan: Plan, result: Outcome) -> Text {
  number = job_number(result.job)
  before = result.before else {
    return if plan.reports.size == 1 {
      "Open job {number}"
    } else {
      "Open job {number} for {plan.reports.size} reports"
    }
  }

  if result.reopens() { return "Reopen job {number}" }
  if plan.jobs.size > 1 { return "Merge into job {number}" }
  if before.job.part != plan.part { "Widen job {number}" } else { "Add to job {number}" }
}

fn settle(plan: Plan, result: Outcome) {
  homes = wording.homes(plan.reports.map(id => state.desk.entries[id].report.home))
  notice = "Put {homes} on job {job_number(result.job)}."
  if state.apply(:join(plan)) {
    toasts.show(notice, kind: :success, duration: 3s)
    screen.show_next_report()
  }
}
