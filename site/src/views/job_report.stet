// One of a job's reports, and taking it off that job.
import widgets/dialog
import widgets/toasts
import ../rules/desk { ReportId }
import ../rules/summary { Summary }
import ../rules/wording { job_number }
import ../state
import ../times
import ./parts { ReportWords }

pub view JobReport(id: ReportId, job: Summary) {
  report = state.desk.entries.get(id)?.report else return
  name = "{report.home.label()} {report.symptom.label}"

  <li>
    <ReportWords report={report}/>
    <button
      class="ghost small"
      aria-label="Take off {name}, {times.label(report.received)}"
      on.click={take_off(id, job)}
    >
      "Take off"
    </button>
  </li>
}

// A job goes with its last report, so this asks first if a record of a repair would go too.
action take_off(id: ReportId, job: Summary) {
  skip if running

  if job.reports.size == 1 and not job.job.repairs().is_empty() {
    is_sure = await dialog.confirm(
      "Take off job {job_number(job.id)}'s last report?",
      detail: "The job will go, along with its record of what was repaired.",
      accept: "Take it off",
      is_destructive: true,
    )
    if not is_sure or not state.jobs.has(job) { return }
  }

  if state.apply(:return_to_inbox(id)) {
    toasts.show("The report is back with the ones to settle.")
    Window.focus("subject")
  }
}
