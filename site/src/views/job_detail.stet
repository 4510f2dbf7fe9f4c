// One job: its visit, its reports, the homes that it needs and its repairs.
import icons { Icon }
import ../rules/access { access_for }
import ../rules/desk { JobId }
import ../rules/summary { Summary }
import ../rules/wording { job_number }
import ../screen
import ../state
import ../times
import ./booking { Booking }
import ./finish_form { FinishForm }
import ./job_report { JobReport }
import ./parts { AnswerField, FailedRepairs, Progress, UrgencyBadge }

pub view JobDetail(job: Summary) {
  live needed = access_for(state.building, state.desk, job)

  <article class="detail">
    <header>
      <h2 id="subject" tabindex="-1">{wording.job_title(job.job.fault, job.job.part)}</h2>
      <p class="facts">
        <span class="badge">"Job {job_number(job.id)}"</span>
        <UrgencyBadge urgency={job.urgency}/>
        <Progress job={job}/>
      </p>
    </header>
    <Booking job={job}/>
    <FailedRepairs job={job.job}/>
    <h3 class="eyebrow">"Reports"</h3>
    <ul class="rows" id="job-reports">
      for id in job.reports { <JobReport id={id} job={job}/> }
    </ul>
    if not @needed.is_empty() {
      <h3 class="eyebrow">"Access"</h3>
      <ul class="rows" id="job-access">
        for access in @needed key access.home.label() {
          <li>
            <span><strong>{access.home.label()}</strong> " {access.need.label}"</span>
            if state.contacts.ask_for(access) is some(ask) { <AnswerField ask={ask}/> }
          </li>
        }
      </ul>
    }
    if job.job.repair is some(repair) {
      <div class="notice">
        <p>"Repaired {times.label(repair.at)}. {repair.note}"</p>
        <button on.click={reopen(job.id)}>
          <Icon name={icons.rotate_ccw}/>"It didn't hold: reopen"
        </button>
      </div>
    }
    <FinishForm id={job.id}/>
  </article>
}

fn reopen(id: JobId) {
  screen.show_job(id)
  if state.apply(:reopen(id)) { Window.focus("subject") }
}
