// What the clerk is looking at. None of this is saved.
import ./rules/building { Address }
import ./rules/desk { JobId, ReportId }
import ./state

pub table Tab | label: Str {
  reports     | "Reports"
  jobs        | "Jobs"
  calls       | "Calls and access"
  building    | "Building"
  visits      | "Visits"
}

pub type Form = new_report | correction(ReportId) | help | new_building | backups

pub var tab = Tab.reports
pub var form: Form? = none
var picked_report: ReportId? = none
var picked_home: Address? = none

// The last job that the clerk picked, which Jobs opens on whenever they come back to it.
var job_to_return_to: JobId? = none

// The job that Jobs is showing now, picked or not. It's none while another screen is showing.
var job_on_screen: JobId? = none

// When the report that was picked is settled, the most pressing of the rest takes its place.
pub live report: ReportId? = if @picked_report is some(id) and state.desk.is_waiting(id) {
  id
} else {
  state.unsettled.first()
}

pub live job = state.jobs.first_where(it => it.id == (@job_on_screen else @job_to_return_to))
  else state.open_jobs.first()
  else state.finished_jobs.first()

// A job stays on the screen, even if nobody picked it, until the clerk leaves or the job has gone.
task stay_on_job {
  restart on @tab, @job?.id

  @job_on_screen = if @tab == :jobs { @job?.id } else { none }
}

pub live home = if @picked_home is some(it) and state.building.homes.has(it) {
  it
} else {
  Address { floor: 1, door: 1 }
}

// Forgets what was picked, when another building comes into use.
pub fn start_over() {
  (@tab, @form) = (:reports, none)
  (@picked_report, @job_to_return_to, @picked_home) = (none, none, none)
}

pub fn show_tab(chosen: Tab) { @tab = chosen }

pub fn open_form(chosen: Form) { @form = chosen }

pub fn close_form() { @form = none }

pub fn show_report(id: ReportId) { (@tab, @picked_report) = (:reports, id) }

pub fn show_job(id: JobId) { (@tab, @job_to_return_to, @job_on_screen) = (:jobs, id, id) }

// The button that was pressed is about to go, so the focus moves to the next report's heading.
pub fn show_next_report() {
  @picked_report = none
  Window.focus("subject")
}

// Goes to what a home has on the tab that's showing, or else to whatever else there is about it.
pub fn show_home(address: Address) {
  its_report = state.waiting.first_where(id => state.desk.entries[id].report.home == address)
  its_job = state.open_jobs.first_where(it => it.involves(state.desk, address))?.id
  match (@tab, its_report, its_job) {
    (:building, _, _) | (_, none, none) => (@tab, @picked_home) = (:building, address)
    (:jobs, _, some(id)) | (_, none, some(id)) => show_job(id)
    (_, some(id), _) => show_report(id)
  }
}

// Moves up or down the list at the side.
pub fn step(rows: Int) {
  if @tab == :reports and neighbor(state.unsettled + state.on_hold, @report, rows) is some(id) {
    show_report(id)
  }

  job_ids = state.jobs.map(it => it.id)
  if @tab == :jobs and neighbor(job_ids, @job?.id, rows) is some(id) { show_job(id) }
}

fn neighbor(ids: [Size], current: Size?, rows: Int) -> Size? {
  position = if current is some(id) { (try ids.find(id)) + rows } else { 0 }
  ids.get(position)
}
