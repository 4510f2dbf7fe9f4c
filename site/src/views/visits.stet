// One day's visits, with all that the crew needs to know about each.
import fields
import icons { Icon }
import time
import extra/data_table
import ../rules/access { Access, access_for }
import ../rules/board
import ../rules/building { max_doors, max_floors }
import ../rules/diary { Visit }
import ../rules/summary { Summary }
import ../rules/wording { job_number }
import ../state
import ../times
import ./parts { Deadline, FailedRepairs, ReportWords, StandingBadge, UrgencyBadge, VisitTime }

pub view Visits() {
  var day: time.Date? = times.day_of(state.now)

  live booked =
    board.booked(state.open_jobs, state.diary).filter(it => times.day_of(it.visit.start) == @day)

  <div class="visits">
    <header>
      <h2>"Visits"</h2>
      <input type="date" aria-label="Day" value={edit @day}/>
      <button disabled={@booked.is_empty()} on.click={Window.print()}>
        <Icon name={icons.printer}/>"Print"
      </button>
    </header>
    if @day is not some(day) {
      <p class="notice">"Choose a day to see its visits."</p>
      return
    }

    if @booked.is_empty() {
      <p class="notice">"Nothing is booked for {times.full_date(day)}."</p>
    }
    for it in @booked key it.job.id { <VisitPage job={it.job} visit={it.visit}/> }
  </div>
}

// On paper this is a page to itself, which may be read on another day. So it has the visit's date,
// and the date that "today" and "tomorrow" count from.
view VisitPage(job: Summary, visit: Visit) {
  <article class="visit" data-job={job_number(job.id)}>
    <header>
      <p class="eyebrow">"{state.name} · {times.full_date(times.day_of(visit.start))}"</p>
      <p class="when"><VisitTime visit={visit} due={job.due}/></p>
      <h3>"Job {job_number(job.id)}: {wording.job_title(job.job.fault, job.job.part)}"</h3>
      <p class="facts">
        <UrgencyBadge urgency={job.urgency}/>
        <Deadline due={job.due}/>
        <StandingBadge job={job}/>
      </p>
    </header>
    <FailedRepairs job={job.job}/>
    <h4 class="eyebrow">"Reports"</h4>
    <ul class="rows">
      for id in job.reports {
        report = state.desk.entries.get(id)?.report else continue
        <li><ReportWords report={report}/></li>
      }
    </ul>
    <h4 class="eyebrow">"Access"</h4>
    <HomeTable job={job} visit={visit}/>
    <small class="printed muted">"Printed {times.now_label()}"</small>
  </article>
}

data HomeRow { home: Text, tenant: Text, phone: Text, why: Text, answer: Text }
pub HomeRow is fields.Fields

view HomeTable(job: Summary, visit: Visit) {
  live rows = access_for(state.building, state.desk, job).map(access => row_for(access, visit))
  live columns = [
    data_table.column("home", "Home", sortable: false),
    data_table.column("tenant", "Tenant", sortable: false, cell_class: "wrap"),
    data_table.column("phone", "Phone", sortable: false, cell_class: "wrap"),
    data_table.column("why", "Why", sortable: false, cell_class: "wrap"),
    data_table.column("answer", "Answer", sortable: false),
  ]

  // The one page has room for every home, so that they're all drawn and printed.
  live query = data_table.Query { page_size: max_floors * max_doors }
  live table = data_table.table(@rows, row => row.home, @columns, @query)

  <data_table.Table table={@table} label="Access for job {job_number(job.id)}">
    view cell(row, field) {
      match field {
        "home" => <strong>{row.home}</strong>
        "phone" if row.phone.is_blank() => <span class="muted">"No number on file"</span>
        "phone" => <a href="tel:{row.phone}">{row.phone}</a>
        else => "{@table.cell_text(row, field)}"
      }
    }
  </data_table.Table>
}

fn row_for(access: Access, visit: Visit) -> HomeRow {
  HomeRow {
    home: access.home.label(),
    tenant: parts.tenant_of(access.home),
    phone: state.building.homes.get(access.home)?.phone else "",
    why: access.need.label,
    answer: state.diary.answer_to(access.ask(visit))?.label else "Not asked",
  }
}
