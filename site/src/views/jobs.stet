// The list of open and finished jobs, beside the one that's being read.
import icons { Icon }
import ../rules/summary { Summary }
import ../rules/wording { job_number }
import ../screen
import ../state
import ./cutaway { Cutaway }
import ./job_detail { JobDetail }
import ./parts { Progress, RailRow, StandingBadge, UrgencyBadge }
import ./scene { Scene }

pub view Jobs() {
  <div class="workspace">
    <nav class="rail" aria-label="Jobs">
      <h2>"Open"</h2>
      if state.open_jobs.is_empty() { <p class="muted">"No open jobs."</p> }
      <ul id="open-jobs">
        for job in state.open_jobs { <JobRow job={job}/> }
      </ul>
      if not state.finished_jobs.is_empty() {
        <h2>"Finished"</h2>
        <ul id="finished-jobs">
          for job in state.finished_jobs { <JobRow job={job}/> }
        </ul>
      }
    </nav>
    if screen.job is some(job) {
      <JobDetail key={job.id} job={job}/>
      <Cutaway key={job.id} scene={scene_of(job)} on.pick={screen.show_home(value)}/>
    } else {
      <article class="detail">
        <div class="all-done">
          <Icon name={icons.wrench}/>
          <h2 id="subject" tabindex="-1">"No jobs yet"</h2>
          <p>"A job is opened when you settle a report."</p>
        </div>
      </article>
      <Cutaway scene={Scene { service: none }} on.pick={screen.show_home(value)}/>
    }
  </div>
}

fn scene_of(job: Summary) -> Scene {
  reports = job.reports.map(id => state.desk.entries[id].report)
  Scene { service: job.job.fault.service, cause: job.job.part, reports }
}

view JobRow(job: Summary) {
  <RailRow is_picked={screen.job?.id == job.id} on.pick={screen.show_job(job.id)}>
    <span class="tile" data-service={job.job.fault.service}>{job_number(job.id)}</span>
    <strong>{wording.job_title(job.job.fault, job.job.part)}</strong>
    <small><Progress job={job}/></small>
    <span class="tags">
      <span class="badge">{job.reports.size.with_noun("report", "reports")}</span>
      if job.is_open() {
        if job.urgency != :routine { <UrgencyBadge urgency={job.urgency}/> }
        if not job.job.failed.is_empty() { <span class="badge danger">"Reopened"</span> }
        <StandingBadge job={job}/>
      }
    </span>
  </RailRow>
}
