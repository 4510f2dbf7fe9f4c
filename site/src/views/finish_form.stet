// The form that puts a job's repair on record, and what it tells the clerk.
import icons { Icon }
import time
import widgets/toasts
import ../rules/dating { Objection }
import ../rules/desk { JobId }
import ../rules/wording { job_number }
import ../screen
import ../state
import ../times

// A finished job shows no form, but this keeps what was typed, in case the job is reopened.
pub view FinishForm(id: JobId) {
  var note = ""
  var day: time.Date? = none
  var clock: time.TimeOfDay? = none
  var problem: Text? = none

  fn refuse(reason: Str) { @problem = reason }

  fn submit() {
    if @day is none and @clock is none { return finish(none) }
    if @day is none {
      return refuse("Give the day of the repair too, or leave both blank.")
    }

    if @clock is none {
      return refuse("Give the time of the repair too, or leave both blank.")
    }

    at = times.exact_moment_at(@day, @clock)
      else return refuse("There was no such time that day, since the clocks went forward.")
    if dating.objection(state.desk, id, at, state.exact_time()) is some(objection) {
      return refuse(explain(objection))
    }

    finish(at)
  }

  fn finish(given_time: Moment?) {
    // This counts as picking the job, so Jobs opens on it again after the clerk has been away.
    screen.show_job(id)
    if state.apply(:finish(id, @note.trim(), given_time)) {
      (@note, @day, @clock, @problem) = ("", none, none, none)
      announce_repair(id)
      Window.focus("subject")
    }
  }

  if not state.desk.is_open(id) { return }

  <form class="finish" on.input={@problem = none} on.submit={submit()}>
    <label>"What was done" <input placeholder="Optional" value={edit @note}/></label>
    <label>"Repaired on" <input type="date" value={edit @day}/></label>
    <label>"Repaired at" <input type="time" value={edit @clock}/></label>
    <small class="muted">"Leave both blank if it was done just now."</small>
    if @problem is some(text) { <p class="alert danger" role="alert">{text}</p> }
    // The key makes it a new button after a failed repair, so the rest of a double click is
    // dropped.
    <button class="primary" key={state.desk.jobs.get(id)?.failed.size}>
      <Icon name={icons.check}/>"Mark finished"
    </button>
  </form>
}

fn announce_repair(id: JobId) {
  job = state.desk.jobs[id]
  if job.is_open() and job.failed.last() is some(repair) {
    homes = wording.homes(state.desk.reported_after(id, repair.at))
    toasts.show(
      "Job {job_number(id)} stays open, since {homes} reported trouble after that repair. The repair is on record as failed.",
      kind: :warning,
      duration: 15s,
    )
  } else {
    toasts.show(
      "Job {job_number(id)} is finished. Its tenants are on the call list.",
      kind: :success,
    )
  }
}

fn explain(objection: Objection) -> Text {
  match objection {
    :still_to_come => "That time is still to come."
    :before_first_report(received) =>
      "That's before the job's first report, which came in {times.label(received)}."
    :not_after_failure(failed_at) =>
      "It has to be after the repair of {times.label(failed_at)}, which didn't hold."
  }
}
