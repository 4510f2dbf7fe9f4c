// The list of reports that aren't on a job, and the one that's being read.
import icons { Icon }
import ../rules/desk { ReportId }
import ../rules/suggest
import ../screen
import ../state
import ./cutaway { Cutaway }
import ./decision { Decision }
import ./parts { Deadline, KindBadge, RailRow, SymptomIcon, UrgencyBadge }
import ./scene { Scene }

pub view Inbox() {
  <div class="workspace">
    <nav class="rail" aria-label="Waiting reports">
      <h2>"To settle"</h2>
      if state.unsettled.is_empty() { <p class="muted">"Nothing new."</p> }
      <ul id="unsettled">
        for id in state.unsettled { <ReportRow id={id}/> }
      </ul>
      if not state.on_hold.is_empty() {
        <h2>"On hold"</h2>
        <ul id="on-hold">
          for id in state.on_hold { <ReportRow id={id}/> }
        </ul>
      }
    </nav>
    if screen.report is some(id) and state.desk.entries.get(id) is some(entry) {
      <Decision key={(id, entry.report)} id={id} entry={entry}/>
    } else {
      <AllSettled/>
    }
  </div>
}

view AllSettled() {
  on_jobs = state.desk.entries.size - state.waiting.size

  <article class="detail">
    <div class="all-done">
      if state.desk.entries.is_empty() {
        <Icon name={icons.inbox}/>
        <h2 id="subject" tabindex="-1">"No messages yet"</h2>
        <button class="primary" on.click={screen.open_form(:new_report)}>
          "Log the first one"
        </button>
      } else {
        <Icon name={icons.circle_check_big}/>
        <h2 id="subject" tabindex="-1">"Nothing left to settle"</h2>
        <p id="tally">
          "{on_jobs.with_noun("report is", "reports are")} on jobs, "
          "and {state.on_hold.size.with_noun("is", "are")} on hold."
        </p>
        <button class="primary" on.click={screen.show_tab(:calls)}>"See who to call"</button>
      }
    </div>
  </article>
  <Cutaway scene={Scene { service: none }} on.pick={screen.show_home(value)}/>
}

view ReportRow(id: ReportId) {
  live best = suggest.suggestions(state.building, state.desk, id).first()

  entry = state.desk.entries.get(id) else return
  report = entry.report
  title = "{report.home.label()} {report.symptom.label}"

  <RailRow is_picked={screen.report == id} on.pick={screen.show_report(id)}>
    <SymptomIcon symptom={report.symptom}/>
    <strong>{title}</strong>
    <small><Deadline due={report.due()}/></small>
    <span class="tags">
      if entry.place is :held(reason) {
        <span class="badge">{reason.label}</span>
      } else if @best is some(best) {
        <KindBadge kind={best.kind}/>
      } else {
        <span class="badge">"Needs a call"</span>
      }
      if report.urgency != :routine { <UrgencyBadge urgency={report.urgency}/> }
    </span>
  </RailRow>
}
