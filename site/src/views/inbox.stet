// The list of reports that aren't on a job, and the one that's being read.
import ../rules/desk { ReportId }
import ../rules/report { Report }
import ../rules/suggest { Kind }
import ../screen
import ../state
import ../times
import ./cutaway { Cutaway, Scene }
import ./parts { Deadline, SymptomIcon, UrgencyBadge }

pub view Inbox() {
  <div class="workspace">
    <nav class="rail" aria-label="Waiting reports">
      <h2>"To settle"</h2>
      if screen.unsettled.is_empty() { <p class="muted">"Nothing new."</p> }
      <ul id="unsettled">
        for id in screen.unsettled { <ReportRow id={id}/> }
      </ul>
      if not screen.on_hold.is_empty() {
        <h2>"On hold"</h2>
        <ul id="on-hold">
          for id in screen.on_hold { <ReportRow id={id}/> }
        </ul>
      }
    </nav>
    if screen.report is some(id) and state.desk.entries.get(id) is some(entry) {
      <article class="detail"><Message report={entry.report}/></article>
      <Cutaway key={id} scene={best_scene(id, entry.report)} on.pick={screen.show_home(value)}/>
    }
  </div>
}

fn best_scene(id: ReportId, report: Report) -> Scene {
  plan = suggest.suggestions(state.building, state.desk, id).first()?.plan
  reports = (plan?.reports else [id]).map(other => state.desk.entries[other].report)
  Scene { service: report.symptom.fault.service, cause: plan?.part, reports, focus: report.home }
}

view ReportRow(id: ReportId) {
  live best = suggest.suggestions(state.building, state.desk, id).first()

  entry = state.desk.entries.get(id) else return
  report = entry.report
  title = "{report.home.label()} {report.symptom.label}"

  <li>
    <button
      class="plain rail-row"
      aria-current={screen.report == id}
      on.click={screen.show_report(id)}
    >
      <SymptomIcon symptom={report.symptom}/>
      <strong>{title}</strong>
      <small><Deadline due={report.due()}/></small>
      <span class="tags">
        if entry.place is :held(reason) {
          <span class="badge">{reason.label}</span>
        } else if @best is some(best) {
          <KindBadge kind={best.kind}/>
        } else {
          <span class="badge">"Needs a call"</span>
        }
        if report.urgency != :routine { <UrgencyBadge urgency={report.urgency}/> }
      </span>
    </button>
  </li>
}

pub view KindBadge(kind: Kind) {
  <span class="badge kind" data-kind={kind}>{kind.label}</span>
}

view Message(report: Report) {
  <header>
    <h2>"{report.symptom.label} in {report.home.label()}"</h2>
    <p class="facts"><UrgencyBadge urgency={report.urgency}/> <Deadline due={report.due()}/></p>
  </header>
  <figure class="message">
    if not report.message.is_blank() { <blockquote>{report.message}</blockquote> }
    <figcaption>"{parts.tenant_of(report.home)}, {times.label(report.received)}"</figcaption>
  </figure>
}
