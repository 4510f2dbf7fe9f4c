// What the clerk can do with a report instead of taking a suggestion.
import icons { Icon }
import widgets/menus
import widgets/toasts
import ../rules/by_hand { Target }
import ../rules/desk { Entry, Hold, ReportId }
import ../rules/wording { job_number }
import ../screen
import ../state
import ./reasons

pub view Alternatives(id: ReportId, entry: Entry, on.target: Target) {
  live targets = by_hand.targets(state.building, state.desk, entry.report)

  <div class="actions">
    <menus.Menu>
      view label() { <Icon name={icons.link}/> "Choose a job" }
      for index, target in @targets key index {
        plan = target.plan(state.desk, id) else continue
        is_finished = plan.jobs.any(job => not state.desk.is_open(job))
        <menus.MenuItem on.click={on.target(target)}>
          {reasons.title(plan)}
          if is_finished { " (finished)" }
        </menus.MenuItem>
      }
    </menus.Menu>
    <menus.Menu>
      view label() { <Icon name={icons.pause}/> "Put on hold" }
      for reason in Hold.all {
        <menus.MenuItem on.click={hold(id, reason)}>{reason.label}</menus.MenuItem>
      }
    </menus.Menu>
    <button on.click={screen.open_form(:correction(id))}>
      <Icon name={icons.pencil}/>"Correct"
    </button>
  </div>
}

// Points out the tenant's other reports of the same thing, where no suggestion can.
pub view Repeats(id: ReportId, entry: Entry) {
  live jobs = by_hand.unconnected_repeats(state.building, state.desk, id)

  for job_id in @jobs {
    job = state.desk.jobs[job_id]
    title = wording.job_title(job.fault, job.part)
    <p class="repeat alert warning">
      "{entry.report.home.label()} has also reported this on job {job_number(job_id)} ({title}). "
      "The model doesn't connect them, so use Choose a job to add it there."
    </p>
  }
}

// Says that a report is on hold, or that it should be.
pub view HoldNotice(id: ReportId, entry: Entry) {
  if entry.place is :held(reason) {
    <div class="notice">
      <p><strong>"{reason.label}."</strong> " The deadline is still running."</p>
      <button class="small" on.click={state.apply(:return_to_inbox(id))}>"Take off hold"</button>
    </div>
  } else if entry.report.symptom == :unclear {
    <div class="notice">
      <p>"This doesn't say what's wrong, so there's no pipe or circuit to follow yet."</p>
      <button class="primary" on.click={hold(id, :details)}>
        <Icon name={icons.phone}/>
        "Hold it and call the tenant"
      </button>
    </div>
  }
}

fn hold(id: ReportId, reason: Hold) {
  if state.apply(:hold(id, reason)) {
    toasts.show("Put on hold. Its deadline hasn't changed.")
    screen.show_next_report()
  }
}
