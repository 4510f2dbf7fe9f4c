// The sentences that tell the clerk why something is suggested.
import ../rules/building { Part }
import ../rules/choice { Choice }
import ../rules/desk { Plan }
import ../rules/report { Report }
import ../rules/suggest
import ../rules/trace
import ../rules/wording { job_number }
import ../state
import ../times

pub fn title(plan: Plan) -> Text {
  name = wording.job_title(plan.fault, plan.part)
  id = plan.jobs.first() else return "New job: {name}"
  if state.desk.jobs[id].part == plan.part {
    "Job {job_number(id)}: {name}"
  } else {
    "Wider job: {name}"
  }
}

pub fn why(choice: Choice, report: Report) -> Text {
  kind =
    choice.kind else return "No other home is ticked, so nothing here points to a shared fault."
  plan = choice.plan
  reports = state.desk.reports_in(plan).filter(it => kind.is_shared() or it == report)
  link = connection(plan.part, reports)
  match kind {
    :duplicate => "{report.home.label()} first reported this {first_reported(plan, report)}. It needs a call back, and not a second job."
    :known_fault => "{link} A fault that would cause this is already open there."
    :already_fixed => "{link} It was repaired after this message came in, {repair(plan)}"
    :failed_fix =>
      "{link} The trouble is back within {suggest.guarantee_days} days of a repair, {repair(plan)}"
    :remote_failure =>
      "{link} This home wasn't affected last time, but there was a repair {repair(plan)}"
    :shared_fault => "{link} One fault there would explain each report."
    :building_wide => "{link} No single line accounts for them."
    :remote_shared => if only_line(plan, reports) is some(line) {
      "{link} They're all on {line}, so the fault is more likely there."
    } else {
      "{link} They aren't all on one line, so this may be a coincidence."
    }
    :separate => if plan.reports.size > 1 {
      "{report.home.label()} has written {plan.reports.size} times about this, which is still only one home."
    } else {
      "Look in the nearest place, {wording.part_name(plan.part)}, and assume no link to other reports."
    }
  }
}

// What's odd about a job that the clerk has chosen by hand, if anything.
pub fn warning(plan: Plan, report: Report) -> Text? {
  if plan.fault != report.symptom.fault { return "That job is for a different kind of fault." }
  if trace.could_cause(state.building, plan.part, report) { return none }
  "The building model doesn't connect {wording.part_name(plan.part)} to this report."
}

// How the model connects a part to the homes, as in "Riser 2 serves 2B, 4D and 5C."
fn connection(part: Part, reports: [Report]) -> Text {
  wet = reports.filter(it => it.symptom == :wet_ceiling).map(it => it.home)
  origins = wording.homes(reports.filter_map(it => trace.origin(state.building, it)))
  overhead = if wet.is_empty() { "" } else { ", and runs above {wording.homes(wet)}" }
  match part {
    :inside(home) if not wet.is_empty() => "{home.label()} is directly above {wording.homes(wet)}."
    :inside(home) => "There's a job on record in {home.label()} itself."
    :line(service, line) => "{wording.line_name(service, line)} serves {origins}{overhead}."
    :source(_) => "The {wording.part_name(part).strip_prefix("the ") else ""} serves {origins}."
    :roof => "The roof is directly above {wording.homes(wet)}."
  }
}

// The name of the line that all of these homes are on, if there's such a line.
fn only_line(plan: Plan, reports: [Report]) -> Text? {
  service = try plan.fault.service
  lines = reports.map(it => state.building.line_of(it.home, service))
  line = try try lines.first()
  if lines.all(other => other == line) { wording.line_name(service, line) } else { none }
}

fn first_reported(plan: Plan, report: Report) -> Text {
  same = state.desk.reports_in(plan)
    .filter(it => it.home == report.home and it.symptom == report.symptom)
  times.label(same.map(it => it.received).min() else report.received)
}

fn repair(plan: Plan) -> Text {
  done = state.desk.jobs[plan.jobs[0]].repair else panic("this is only asked about a finished job")
  if done.note.is_blank() {
    "{times.label(done.at)}."
  } else {
    "{times.label(done.at)}: “{done.note}”"
  }
}
