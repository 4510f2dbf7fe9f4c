// The open and finished jobs, and the one that's being read.
import icons { Icon }
import time
import widgets/dialog
import widgets/toasts
import ../rules/access { access_for }
import ../rules/dating { Objection }
import ../rules/desk { JobId, ReportId }
import ../rules/summary { Summary }
import ../rules/wording { job_number }
import ../screen
import ../state
import ../times
import ./booking { Booking }
import ./cutaway { Cutaway }
import ./parts {
  AnswerField, Deadline, FailedRepairs, RailRow, ReportWords, StandingBadge, UrgencyBadge,
}
import ./scene { Scene }

pub view Jobs() {
  <div class="workspace">
    <nav class="rail" aria-label="Jobs">
      <h2>"Open"</h2>
      if state.open_jobs.is_empty() { <p class="muted">"No open jobs."</p> }
      <ul id="open-jobs">
        for job in state.open_jobs { <JobRow job={job}/> }
      </ul>
      if not state.finished_jobs.is_empty() {
        <h2>"Finished"</h2>
        <ul id="finished-jobs">
          for job in state.finished_jobs { <JobRow job={job}/> }
        </ul>
      }
    </nav>
    if screen.job is some(job) {
      <JobDetail key={job.id} job={job}/>
      <Cutaway key={job.id} scene={scene_of(job)} on.pick={screen.show_home(value)}/>
    } else {
      <article class="detail">
        <div class="all-done">
          <Icon name={icons.wrench}/>
          <h2 id="subject" tabindex="-1">"No jobs yet"</h2>
          <p>"A job is opened when you settle a report."</p>
        </div>
      </article>
      <Cutaway scene={Scene { service: none }} on.pick={screen.show_home(value)}/>
    }
  </div>
}

fn scene_of(job: Summary) -> Scene {
  reports = job.reports.map(id => state.desk.entries[id].report)
  Scene { service: job.job.fault.service, cause: job.job.part, reports }
}

view JobRow(job: Summary) {
  <RailRow is_picked={screen.job?.id == job.id} on.pick={screen.show_job(job.id)}>
    <span class="tile" data-service={job.job.fault.service}>{job_number(job.id)}</span>
    <strong>{wording.job_title(job.job.fault, job.job.part)}</strong>
    <small><Progress job={job}/></small>
    <span class="tags">
      <span class="badge">{job.reports.size.with_noun("report", "reports")}</span>
      if job.is_open() {
        if job.urgency != :routine { <UrgencyBadge urgency={job.urgency}/> }
        if not job.job.failed.is_empty() { <span class="badge danger">"Reopened"</span> }
        <StandingBadge job={job}/>
      }
    </span>
  </RailRow>
}

view Progress(job: Summary) {
  if job.job.repair is some(repair) {
    "finished {times.label(repair.at)}"
  } else {
    <Deadline due={job.due}/>
  }
}

view JobDetail(job: Summary) {
  live needed = access_for(state.building, state.desk, job)

  <article class="detail">
    <header>
      <h2 id="subject" tabindex="-1">{wording.job_title(job.job.fault, job.job.part)}</h2>
      <p class="facts">
        <span class="badge">"Job {job_number(job.id)}"</span>
        <UrgencyBadge urgency={job.urgency}/>
        <Progress job={job}/>
      </p>
    </header>
    <Booking job={job}/>
    <FailedRepairs job={job.job}/>
    <h3 class="eyebrow">"Reports"</h3>
    <ul class="rows" id="job-reports">
      for id in job.reports { <JobReport id={id} job={job}/> }
    </ul>
    if not @needed.is_empty() {
      <h3 class="eyebrow">"Access"</h3>
      <ul class="rows" id="job-access">
        for access in @needed key access.home.label() {
          <li>
            <span><strong>{access.home.label()}</strong> " {access.need.label}"</span>
            if state.contacts.ask_for(access) is some(ask) { <AnswerField ask={ask}/> }
          </li>
        }
      </ul>
    }
    if job.job.repair is some(repair) {
      <div class="notice">
        <p>"Repaired {times.label(repair.at)}. {repair.note}"</p>
        <button on.click={reopen(job.id)}>
          <Icon name={icons.rotate_ccw}/>"It didn't hold: reopen"
        </button>
      </div>
    }
    <FinishForm id={job.id}/>
  </article>
}

view JobReport(id: ReportId, job: Summary) {
  report = state.desk.entries.get(id)?.report else return
  name = "{report.home.label()} {report.symptom.label}"

  <li>
    <ReportWords report={report}/>
    <button
      class="ghost small"
      aria-label="Take off {name}, {times.label(report.received)}"
      on.click={take_off(id, job)}
    >
      "Take off"
    </button>
  </li>
}

// A finished job shows no form, but this keeps what was typed, in case the job is reopened.
view FinishForm(id: JobId) {
  var note = ""
  var day: time.Date? = none
  var clock: time.TimeOfDay? = none
  var problem: Text? = none

  fn refuse(reason: Str) { @problem = reason }

  fn submit() {
    if @day is none and @clock is none { return finish(none) }
    if @day is none {
      return refuse("Give the day of the repair too, or leave both blank.")
    }

    if @clock is none {
      return refuse("Give the time of the repair too, or leave both blank.")
    }

    at = times.exact_moment_at(@day, @clock)
      else return refuse("There was no such time that day, since the clocks went forward.")
    if dating.objection(state.desk, id, at, state.exact_time()) is some(objection) {
      return refuse(explain(objection))
    }

    finish(at)
  }

  fn finish(given_time: Moment?) {
    // The job stays on the screen, though it moves down the list.
    screen.show_job(id)
    if state.apply(:finish(id, @note.trim(), given_time)) {
      (@note, @day, @clock, @problem) = ("", none, none, none)
      announce_repair(id)
      Window.focus("subject")
    }
  }

  if not state.desk.is_open(id) { return }

  <form class="finish" on.input={@problem = none} on.submit={submit()}>
    <label>"What was done" <input placeholder="Optional" value={edit @note}/></label>
    <label>"Repaired on" <input type="date" value={edit @day}/></label>
    <label>"Repaired at" <input type="time" value={edit @clock}/></label>
    <small class="muted">"Leave both blank if it was done just now."</small>
    if @problem is some(text) { <p class="alert danger" role="alert">{text}</p> }
    // The key makes it a new button after a failed repair, so the rest of a double click is
    // dropped.
    <button class="primary" key={state.desk.jobs.get(id)?.failed.size}>
      <Icon name={icons.check}/>"Mark finished"
    </button>
  </form>
}

fn announce_repair(id: JobId) {
  job = state.desk.jobs[id]
  if job.is_open() and job.failed.last() is some(repair) {
    homes = wording.homes(state.desk.reported_after(id, repair.at))
    toasts.show(
      "Job {job_number(id)} stays open, since {homes} reported trouble after that repair. The repair is on record as failed.",
      kind: :warning,
      duration: 15s,
    )
  } else {
    toasts.show(
      "Job {job_number(id)} is finished. Its tenants are on the call list.",
      kind: :success,
    )
  }
}

fn explain(objection: Objection) -> Text {
  match objection {
    :still_to_come => "That time is still to come."
    :before_first_report(received) =>
      "That's before the job's first report, which came in {times.label(received)}."
    :not_after_failure(failed_at) =>
      "It has to be after the repair of {times.label(failed_at)}, which didn't hold."
  }
}

fn reopen(id: JobId) {
  screen.show_job(id)
  if state.apply(:reopen(id)) { Window.focus("subject") }
}

// A job goes with its last report, so this asks first if a record of a repair would go too.
action take_off(id: ReportId, job: Summary) {
  skip if running

  if job.reports.size == 1 and not job.job.repairs().is_empty() {
    is_sure = await dialog.confirm(
      "Take off job {job_number(job.id)}'s last report?",
      detail: "The job will go, along with its record of what was repaired.",
      accept: "Take it off",
      is_destructive: true,
    )
    if not is_sure or not state.jobs.has(job) { return }
  }

  if state.apply(:return_to_inbox(id)) {
    toasts.show("The report is back with the ones to settle.")
    Window.focus("subject")
  }
}
