// Works out what a waiting report might belong to. The clerk decides, and nothing here changes the
// desk.
import ./building { Address, Building, Part }
import ./desk { Desk, JobId, Plan, ReportId }
import ./summary
import ./trace { connects, could_cause }

// A complaint that comes back within this time counts against the repair.
pub const guarantee_days = 30

// The cases run from the most convincing to the least.
pub table Kind   | label: Str {
  duplicate      | "Duplicate"
  known_fault    | "Known fault"
  already_fixed  | "Already repaired"
  failed_fix     | "Failed repair"
  building_wide  | "Shared fault"
  shared_fault   | "Shared fault"
  separate       | "Separate fault"
  remote_failure | "Less likely"
  remote_shared  | "Less likely"
}

pub fn Kind.is_shared(self) -> Bool { self is :building_wide | :shared_fault | :remote_shared }

pub data Suggestion { kind: Kind, plan: Plan }

// The suggestions for a report, best first. There are none until it's clear what is wrong.
pub fn suggestions(building: Building, desk: Desk, id: ReportId) -> List<Suggestion> {
  claim every suggestion in result { is_sound(building, desk, id, suggestion) }

  if not desk.is_waiting(id) { return [] }
  report = desk.entries[id].report
  if report.symptom == :unclear { return [] }
  if report.symptom == :other { return [on_its_own(building, desk, id)] }

  // New work is only suggested for a part that has no job to answer for it.
  existing = existing_jobs(building, desk, id)
  fresh = (shared_faults(building, desk, id) + [on_its_own(building, desk, id)]).filter(
    new => not existing.any(known => known.plan.part == new.plan.part)
  )
  (existing + fresh).sorted_by(suggestion => Int(suggestion.kind))
}

// A suggestion can be carried out, and the model connects its cause to each report that it would
// put on a job. A fault is only called shared if it's in more than one home.
spec fn is_sound(building: Building, desk: Desk, id: ReportId, suggestion: Suggestion) -> Bool {
  plan = suggestion.plan
  settles_it = desk.accepts(plan) and plan.reports.has(id)
  if suggestion.kind.is_shared() {
    settles_it and explains_all(building, desk, plan) and has_another_home(desk, id, plan)
  } else {
    leaves_cause_alone = plan.jobs.size <= 1
      and every job in plan.jobs { desk.jobs.get(job)?.part == plan.part }
    settles_it
      and leaves_cause_alone
      and every other in plan.reports { explains(building, desk, plan, other) }
  }
}

spec fn explains_all(building: Building, desk: Desk, plan: Plan) -> Bool {
  every id, entry in desk.entries {
    if plan.moves(id, entry) { explains(building, desk, plan, id) }
  }
}

spec fn has_another_home(desk: Desk, id: ReportId, plan: Plan) -> Bool {
  any other, entry in desk.entries {
    plan.moves(other, entry) and desk.entries.get(id)?.report.home != entry.report.home
  }
}

spec fn explains(building: Building, desk: Desk, plan: Plan, id: ReportId) -> Bool {
  desk.entries.get(id) is some(entry)
    and entry.report.symptom.fault == plan.fault
    and connects(building, plan.part, entry.report)
}

// Jobs, open or lately finished, whose fault could be what this tenant is seeing.
fn existing_jobs(building: Building, desk: Desk, id: ReportId) -> List<Suggestion> {
  require desk.is_waiting(id)
  claim every suggestion in result { is_sound(building, desk, id, suggestion) }

  report = desk.entries[id].report
  var found = List<Suggestion>()
  for job_id, job in desk.jobs {
    if job.fault != report.symptom.fault or not could_cause(building, job.part, report) { continue }
    kind = bearing(building, desk, id, job_id) else continue
    plan = Plan { reports: [id], jobs: [job_id], fault: job.fault, part: job.part }
    found.push(Suggestion { kind, plan })
  }

  found
}

// What a job on a connected part says about a report, if anything.
fn bearing(building: Building, desk: Desk, id: ReportId, job_id: JobId) -> Kind? {
  claim if result is some(kind) { not kind.is_shared() }

  (report, job) = (desk.entries[id].report, desk.jobs[job_id])
  earlier = summary.reports_on(desk, job_id).map(other => desk.entries[other].report)
  if earlier.is_empty() { return none }
  from_this_home = earlier.filter(other => other.home == report.home)

  repair = job.repair else {
    is_repeat = from_this_home.any(other => other.symptom == report.symptom)
    return if is_repeat { :duplicate } else { :known_fault }
  }

  if report.received <= repair.at { return :already_fixed }
  if report.received > repair.at + 24h * guarantee_days { return none }

  // One new cold home is thin evidence against last week's boiler repair.
  is_remote = job.part is :source(_)
    and from_this_home.is_empty()
    and not is_widespread(building, desk, gather(building, desk, id, job.part))
  if is_remote { :remote_failure } else { :failed_fix }
}

// Follows the report's trace outward, and stops at each part that explains more than the last.
fn shared_faults(building: Building, desk: Desk, id: ReportId) -> List<Suggestion> {
  require desk.is_waiting(id)
  claim every suggestion in result { is_sound(building, desk, id, suggestion) }

  report = desk.entries[id].report
  var found = List<Suggestion>()
  for part in trace.suspects(building, report) {
    plan = gather(building, desk, id, part)
    if desk.reports_in(plan).all(other => other.home == report.home) { continue }
    if found.any(nearer => nearer.plan.reports == plan.reports and nearer.plan.jobs == plan.jobs) {
      continue
    }

    found.push(Suggestion { kind: kind_of_shared(building, desk, plan), plan })
  }

  found
}

fn kind_of_shared(building: Building, desk: Desk, plan: Plan) -> Kind {
  if plan.part is not :source(_) { return :shared_fault }
  if is_widespread(building, desk, plan) { :building_wide } else { :remote_shared }
}

// Everything that a fault in `part` would explain: waiting reports, and open jobs that blame
// something nearer home.
fn gather(building: Building, desk: Desk, id: ReportId, part: Part) -> Plan {
  require desk.is_waiting(id) and could_cause(building, part, desk.entries[id].report)
  claim desk.accepts(result) and result.reports.has(id) and explains_all(building, desk, result)

  fault = desk.entries[id].report.symptom.fault
  explained = desk.entries.map(entry => {
    entry.report.symptom.fault == fault and could_cause(building, part, entry.report)
  })

  var jobs = List<JobId>()
  for job_id, job in desk.jobs {
    if not desk.is_open(job_id) or distance(job.part) >= distance(part) { continue }
    reports = summary.reports_on(desk, job_id)
    if not reports.is_empty() and reports.all(other => explained[other]) { jobs.push(job_id) }
  }

  Plan { reports: summary.waiting(desk).filter(other => explained[other]), jobs, fault, part }
}

table distance(part: Part) -> Int {
  :inside(_)           => 0
  :line(_, _) or :roof => 1
  :source(_)           => 2
}

// One home off the worst line may be a coincidence, but two point past the lines to their source.
fn is_widespread(building: Building, desk: Desk, plan: Plan) -> Bool {
  service = plan.fault.service else return false
  homes = Set.of(desk.reports_in(plan).map(report => report.home))
  lines = homes.map(home => building.line_of(home, service))
  lines.all(line => lines.count(other => other != line) >= 2)
}

// A job on the nearest part. A tenant who has written twice about it gets one job for both.
fn on_its_own(building: Building, desk: Desk, id: ReportId) -> Suggestion {
  require desk.is_waiting(id)
  claim is_sound(building, desk, id, result)

  report = desk.entries[id].report
  reports = summary.waiting(desk).filter(other_id => {
    other = desk.entries[other_id].report
    other_id == id
      or (other.home == report.home and other.symptom == report.symptom and other.symptom != :other)
  })

  part = trace.suspects(building, report)[0]
  Suggestion {
    kind: :separate,
    plan: Plan { reports, jobs: [], fault: report.symptom.fault, part },
  }
}
