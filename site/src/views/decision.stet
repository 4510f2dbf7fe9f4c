// One waiting report, the ways to settle it, and the drawing of whichever is chosen.
import ../rules/by_hand { Target }
import ../rules/choice { Choice, LeftOut, Subject }
import ../rules/desk { Entry, Plan, ReportId }
import ../rules/report { Report }
import ../rules/suggest { Kind, Suggestion }
import ../rules/wording { job_number }
import ../screen
import ../state
import ../times
import ./alternatives { Alternatives, HoldNotice, Repeats }
import ./cutaway { Cutaway }
import ./parts { Deadline, KindBadge, UrgencyBadge }
import ./reasons
import ./scene { Scene }
import ./settle { Settle }

// Give this a key for the report, so that no choice is carried over to the next one.
pub view Decision(id: ReportId, entry: Entry) {
  var picked: Subject? = none
  var left_out = LeftOut {}
  var target: Target? = none

  live offered = suggest.suggestions(state.building, state.desk, id)
  live own_plan = @target?.plan(state.desk, id)
  live chosen: Size? = if @own_plan is not none {
    none
  } else {
    @offered.find_where(it => choice.subject_of(it) == @picked) else 0
  }

  live ticked = if @chosen is some(index) {
    choice.of(state.building, state.desk, id, index, @left_out)
  } else {
    none
  }

  live plan = @own_plan else @ticked?.plan

  fn choose(subject: Subject) { (@picked, @left_out, @target) = (subject, LeftOut {}, none) }

  // The choice goes with its job, since Undo can free that job's number for another.
  task forget_gone_job {
    run while @target is not none and @own_plan is none

    @target = none
  }

  report = entry.report

  <article class="detail">
    <Message report={report}/>
    <HoldNotice id={id} entry={entry}/>
    <Repeats id={id} entry={entry}/>
    if @plan is some(plan) {
      <fieldset class="options">
        <legend class="eyebrow">"Where it might belong"</legend>
        for index, suggestion in @offered key index {
          shown = if index == @chosen and @ticked is some(it) {
            it
          } else {
            Choice { kind: suggestion.kind, plan: suggestion.plan }
          }
          <Option
            title={reasons.title(shown.plan)}
            kind={shown.kind}
            is_chosen={index == @chosen}
            on.choose={choose(choice.subject_of(suggestion))}
          >
            <p class="why">{reasons.why(shown, report)}</p>
            <Members id={id} suggestion={suggestion} left_out={edit @left_out}/>
            <Settle plan={plan}/>
          </Option>
        }
        if @chosen is none {
          <Option title={reasons.title(plan)} kind={none} is_chosen>
            if reasons.warning(plan, report) is some(warning) {
              <p class="why alert warning">{warning}</p>
            }
            <Settle plan={plan}/>
          </Option>
        }
      </fieldset>
    }
    <Alternatives id={id} entry={entry} on.target={@target = value}/>
  </article>
  <Cutaway
    key={(@chosen, @target)}
    scene={scene_of(report, @plan)}
    on.pick={screen.show_home(value)}
  />
}

fn scene_of(report: Report, plan: Plan?) -> Scene {
  Scene {
    service: plan?.fault.service else report.symptom.fault.service,
    cause: plan?.part,
    reports: if plan is some(it) { state.desk.reports_in(it) } else { [report] },
    focus: report.home,
  }
}

view Message(report: Report) {
  <header>
    <h2 id="subject" tabindex="-1">"{report.symptom.label} in {report.home.label()}"</h2>
    <p class="facts"><UrgencyBadge urgency={report.urgency}/> <Deadline due={report.due()}/></p>
  </header>
  <figure class="message">
    if not report.message.is_blank() { <blockquote>{report.message}</blockquote> }
    <figcaption>"{parts.tenant_of(report.home)}, {times.label(report.received)}"</figcaption>
  </figure>
}

view Option(title: Str, kind: Kind?, is_chosen: Bool, on.choose, children: view()) {
  <div class="option" class.chosen={is_chosen}>
    <label>
      <input
        type="radio"
        name="option"
        aria-label={title}
        checked={is_chosen}
        on.change={on.choose()}
      />
      <strong>{title}</strong>
      if kind is some(suggested) {
        <KindBadge kind={suggested}/>
      } else {
        <span class="badge">"Your choice"</span>
      }
    </label>
    if is_chosen { children() }
  </div>
}

fn toggle(edit left_out: Set<Size>, id: Size) {
  if left_out.has(id) { _ = left_out.swap_remove(id) } else { _ = left_out.add(id) }
}

// What else a suggestion takes in, besides the report `id`.
view Members(id: ReportId, suggestion: Suggestion, edit left_out: LeftOut) {
  plan = suggestion.plan

  <div class="members">
    for other in plan.reports if other != id {
      Entry { report, place } = state.desk.entries[other]
      <label>
        <input
          type="checkbox"
          checked={not @left_out.reports.has(other)}
          on.change={toggle(edit @left_out.reports, other)}
        />
        <span>
          "With {report.home.label()}: {report.symptom.label.lower_ascii()}, {times.label(report.received)}"
          if place is :held(reason) {
            " " <strong>"(on hold, {reason.label.lower_ascii()})"</strong>
          }
        </span>
      </label>
    }
    for job_id in plan.jobs if suggestion.kind.is_shared() {
      job = state.desk.jobs[job_id]
      <label>
        <input
          type="checkbox"
          checked={not @left_out.jobs.has(job_id)}
          on.change={toggle(edit @left_out.jobs, job_id)}
        />
        "With job {job_number(job_id)}: {wording.job_title(job.fault, job.part)}"
      </label>
    }
  </div>
}
