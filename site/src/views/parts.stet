// Small pieces that several screens share.
import icons { Icon }
import ../rules/building { Address }
import ../rules/desk { Job }
import ../rules/diary { Answer, Ask, Visit }
import ../rules/report { Report, Symptom, Urgency }
import ../rules/standing
import ../rules/suggest { Kind }
import ../rules/summary { Summary }
import ../rules/wording
import ../state
import ../times

pub fn symptom_icon(symptom: Symptom) -> icons.Drawing {
  match symptom {
    :wet_ceiling => icons.cloud_drizzle
    :leak => icons.droplet
    :slow_drain => icons.bath
    :no_water => icons.droplet_off
    :no_heat => icons.snowflake
    :dead_outlet => icons.unplug
    :flicker => icons.lightbulb
    :no_power => icons.zap_off
    :sparks => icons.flame
    :other => icons.wrench
    :unclear => icons.message_circle_question_mark
  }
}

pub fn tenant_of(address: Address) -> Text {
  name = state.building.homes.get(address)?.tenant else ""
  if name.is_blank() { "The tenant of {address.label()}" } else { name }
}

pub view SymptomIcon(symptom: Symptom) {
  <span class="tile" data-service={symptom.fault.service}>
    <Icon name={symptom_icon(symptom)}/>
  </span>
}

pub view UrgencyBadge(urgency: Urgency) {
  <span class="badge" class.warning={urgency == :urgent} class.danger={urgency == :emergency}>
    {urgency.label}
  </span>
}

pub view Deadline(due: Moment) {
  <span class="deadline" class.overdue={due < state.now}>{times.deadline(due)}</span>
}

// An open job's deadline, or when a finished one was repaired.
pub view Progress(job: Summary) {
  if job.job.repair is some(repair) {
    "finished {times.label(repair.at)}"
  } else {
    <Deadline due={job.due}/>
  }
}

// `due` is the deadline of the visit's job.
pub view VisitTime(visit: Visit, due: Moment) {
  <span class="visit-time">
    {times.span(visit)}
    if visit.is_after(due) { " " <span class="badge danger">"After the deadline"</span> }
  </span>
}

pub view StandingBadge(job: Summary) {
  live standing = standing.of(state.building, state.desk, state.diary, job, state.now)

  <span
    class="badge standing"
    class.success={@standing == :ready}
    class.warning={@standing is :waiting(_, _)}
    class.danger={@standing is :passed | :blocked(_)}
  >
    match @standing {
      :not_booked => "Not booked"
      :passed => "Visit passed"
      :blocked(homes) => "Blocked by {wording.homes(homes)}"
      :waiting(agreed, needed) => "Waiting, {agreed} of {needed} agreed"
      :ready => "Ready"
    }
  </span>
}

// A home's answer to a visit, which the clerk can change or clear.
pub view AnswerField(ask: Ask) {
  <select
    class="answer"
    aria-label="Answer from {ask.home.label()} for job {wording.job_number(ask.job)}"
    value={state.diary.answer_to(ask)}
    on.change={state.apply(:answer(ask, value))}
  >
    <option value="">"Not asked"</option>
    for answer in Answer.all { <option value={answer.name}>{answer.label}</option> }
  </select>
}

pub view FailedRepairs(job: Job) {
  for index, repair in job.inherited key index {
    <p class="alert danger failure">
      "The repair of {times.label(repair.at)}, on a job that this one took in, didn't hold. {repair.note}"
    </p>
  }
  for index, repair in job.failed key index {
    <p class="alert danger failure">
      "The repair of {times.label(repair.at)} didn't hold. {repair.note}"
    </p>
  }
}

pub view ReportWords(report: Report) {
  <div>
    <strong>"{report.home.label()} {report.symptom.label}"</strong>
    <small>" {report.urgency.label}, {times.label(report.received)}"</small>
    if not report.message.is_blank() { <p class="said">{report.message}</p> }
  </div>
}

pub view KindBadge(kind: Kind) {
  <span class="badge kind" data-kind={kind}>{kind.label}</span>
}

// A row of the list at the side. The one that's picked is kept in view.
pub view RailRow(is_picked: Bool, is_compact: Bool = false, on.pick, children: view()) {
  task stay_in_view {
    run while is_picked

    await next_draw()
    Window.scroll_into_view("picked")
  }

  <li id={if is_picked { "picked" } else { none }}>
    <button
      class="plain rail-row"
      class.compact={is_compact}
      aria-current={is_picked}
      on.click={on.pick()}
    >
      children()
    </button>
  </li>
}
