// One waiting report, the ways to settle it, and the drawing of whichever is chosen.
import icons { Icon }
import widgets/toasts
import ../rules/desk { Entry, JobId, Plan, ReportId }
import ../rules/outcome { Outcome }
import ../rules/report { Report }
import ../rules/suggest { Kind }
import ../rules/wording { job_number }
import ../screen
import ../state
import ../times
import ./cutaway { Cutaway, Scene }
import ./parts { Deadline, KindBadge, UrgencyBadge }
import ./reasons

// Give this a key for the report, so that no choice is carried over to the next one.
pub view Decision(id: ReportId, entry: Entry) {
  var picked = 0
  var left_out = LeftOut {}

  live offered = suggest.suggestions(state.building, state.desk, id)
  live chosen = if @picked < @offered.size { @picked } else { 0 }
  live plan = @offered.get(@chosen).map(it => @left_out.trim(it.plan))

  fn choose(index: Int) { (@picked, @left_out) = (index, LeftOut {}) }

  report = entry.report

  <article class="detail">
    <Message report={report}/>
    if not @offered.is_empty() {
      <fieldset class="options">
        <legend class="eyebrow">"What the building suggests"</legend>
        for index, suggestion in @offered key index {
          <Option
            title={reasons.title(suggestion.plan)}
            kind={suggestion.kind}
            is_chosen={index == @chosen}
            on.choose={choose(index)}
          >
            <p class="why">{reasons.why(suggestion, report)}</p>
            <Members
              id={id}
              plan={suggestion.plan}
              is_shared={suggestion.kind.is_shared()}
              left_out={edit @left_out}
            />
            if @plan is some(plan) { <Settle plan={plan}/> }
          </Option>
        }
      </fieldset>
    }
  </article>
  <Cutaway key={@chosen} scene={scene_of(report, @plan)} on.pick={screen.show_home(value)}/>
}

fn scene_of(report: Report, plan: Plan?) -> Scene {
  Scene {
    service: plan?.fault.service else report.symptom.fault.service,
    cause: plan?.part,
    reports: if plan is some(it) { state.desk.reports_in(it) } else { [report] },
    focus: report.home,
  }
}

view Message(report: Report) {
  <header>
    <h2 id="subject" tabindex="-1">"{report.symptom.label} in {report.home.label()}"</h2>
    <p class="facts"><UrgencyBadge urgency={report.urgency}/> <Deadline due={report.due()}/></p>
  </header>
  <figure class="message">
    if not report.message.is_blank() { <blockquote>{report.message}</blockquote> }
    <figcaption>"{parts.tenant_of(report.home)}, {times.label(report.received)}"</figcaption>
  </figure>
}

view Option(title: Str, kind: Kind, is_chosen: Bool, on.choose, children: view()) {
  <div class="option" class.chosen={is_chosen}>
    <label>
      <input
        type="radio"
        name="option"
        aria-label={title}
        checked={is_chosen}
        on.change={on.choose()}
      />
      <strong>{title}</strong>
      <KindBadge kind={kind}/>
    </label>
    if is_chosen { children() }
  </div>
}

// The reports and jobs that the clerk has unticked from a suggestion.
data LeftOut { reports: Set<ReportId> = Set(), jobs: Set<JobId> = Set() }

fn LeftOut.trim(self, plan: Plan) -> Plan {
  Plan {
    ..plan,
    reports: plan.reports.filter(id => not @reports.has(id)),
    jobs: plan.jobs.filter(id => not @jobs.has(id)),
  }
}

fn toggle(edit left_out: Set<Size>, id: Size) {
  if left_out.has(id) { _ = left_out.swap_remove(id) } else { _ = left_out.add(id) }
}

// What else a suggestion takes in, besides the report `id`.
view Members(id: ReportId, plan: Plan, is_shared: Bool, edit left_out: LeftOut) {
  <div class="members">
    for other in plan.reports if other != id {
      report = state.desk.entries[other].report
      <label>
        <input
          type="checkbox"
          checked={not @left_out.reports.has(other)}
          on.change={toggle(edit @left_out.reports, other)}
        />
        "With {report.home.label()}: {report.symptom.label.lower_ascii()}, {times.label(report.received)}"
      </label>
    }
    for job_id in plan.jobs if is_shared {
      job = state.desk.jobs[job_id]
      <label>
        <input
          type="checkbox"
          checked={not @left_out.jobs.has(job_id)}
          on.change={toggle(edit @left_out.jobs, job_id)}
        />
        "With job {job_number(job_id)}: {wording.job_title(job.fault, job.part)}"
      </label>
    }
  </div>
}

// What a plan would lead to, and the button that carries it out.
view Settle(plan: Plan) {
  live preview = outcome.of(state.building, state.desk, plan)

  result = @preview else return
  (before, after) = (result.before, result.after)

  <dl class="outcome">
    <dt>"Urgency"</dt>
    <dd>
      {after.urgency.label}
      if before is some(was) and was.urgency != after.urgency {
        <small>", up from {was.urgency.name}"</small>
      }
    </dd>
    <dt>"Deadline"</dt>
    <dd>
      <Deadline due={after.due}/>
      if before is some(was) and was.due != after.due {
        <small>", was {times.label(was.due)}"</small>
      } else if result.reopens() {
        <small>", as first promised"</small>
      }
    </dd>
    <dt>"Access"</dt>
    <dd>
      if result.access.is_empty() { "None needed" } else { {wording.homes(result.access)} }
    </dd>
  </dl>
  <button id="settle" class="primary" on.click={settle(plan, result)}>
    <Icon name={icons.check}/>
    {button_label(plan, result)}
  </button>
}

fn button_label(plan: Plan, result: Outcome) -> Text {
  number = job_number(result.after.id)
  before = result.before else {
    return if plan.reports.size == 1 {
      "Open job {number}"
    } else {
      "Open job {number} for {plan.reports.size} reports"
    }
  }

  if result.reopens() { return "Reopen job {number}" }
  if plan.jobs.size > 1 { return "Merge into job {number}" }
  if before.job.part != plan.part { "Widen job {number}" } else { "Add to job {number}" }
}

fn settle(plan: Plan, result: Outcome) {
  homes = wording.homes(plan.reports.map(id => state.desk.entries[id].report.home))
  notice = "Put {homes} on job {job_number(result.after.id)}."
  if state.apply(:join(plan)) {
    toasts.show(notice, kind: :success)
    screen.show_report(none)
    Window.focus("subject")
  }
}
