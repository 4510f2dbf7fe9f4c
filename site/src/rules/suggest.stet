// Works out what a waiting report might belong to. The clerk decides, and nothing here changes the
// desk.
import ./building { Address, Building, Line, Part }
import ./desk { Desk, Job, JobId, Plan, ReportId }
import ./report { Report, Urgency }
import ./suggest_spec {
  answers_for, could_be_shared, explains_all, is_behind, is_free_to_share, is_labeled_truly,
  is_off_every_line, is_set_aside, is_sound, is_traced, is_true_of, offers_job,
}
import ./summary
import ./trace { could_cause }

// A complaint that comes back within this time counts against the repair.
pub const guarantee_days = 30

// The job was finished too long before the report came in to have any bearing on it.
pub fn is_past_guarantee(job: Job, report: Report) -> Bool {
  claim result == (job.repair is some(repair) and report.came_after(repair.at + 24h * 30))

  job.repair is some(repair) and report.came_after(repair.at + 24h * guarantee_days)
}

// The cases run from the most convincing to the least.
pub table Kind   | label: Str {
  duplicate      | "Duplicate"
  known_fault    | "Known fault"
  already_fixed  | "Already repaired"
  failed_fix     | "Failed repair"
  building_wide  | "Shared fault"
  shared_fault   | "Shared fault"
  separate       | "Separate fault"
  remote_failure | "Less likely"
  remote_shared  | "Less likely"
}

pub fn Kind.is_shared(self) -> Bool { self is :building_wide | :shared_fault | :remote_shared }

pub data Suggestion { kind: Kind, plan: Plan }

// The suggestions for a report, best first. There are none until it's clear what is wrong.
pub fn suggestions(building: Building, desk: Desk, id: ReportId) -> List<Suggestion> {
  claim every suggestion in result { is_sound(building, desk, id, suggestion) }
  claim result.is_empty()
    == (not desk.is_waiting(id) or desk.entries[id].report.symptom == :unclear)

  claim every suggestion in result { is_labeled_truly(building, desk, id, suggestion) }

  // Each job that could be behind the report is offered, under the label that's true of it.
  claim every job in 0..desk.jobs.size {
    if desk.is_waiting(id)
        and is_traced(desk.entries[id].report)
        and is_behind(building, desk, id, job) {
      result.any(it => offers_job(desk, id, job, it))
    }
  }

  // So is a fault that it may share with another home's waiting report, or with a job nearer home.
  claim every part: Part {
    if desk.is_waiting(id) and could_be_shared(building, desk, id, part) {
      result.any(it => answers_for(building, desk, id, part, it) and not is_set_aside(desk, id, it))
    }
  }

  // An Emergency's Already repaired jobs come after everything else, and never alone.
  claim if result.first() is some(first) { not is_set_aside(desk, id, first) }
  claim every later in 0..result.size {
    every it in result[..later] {
      if is_set_aside(desk, id, it) { is_set_aside(desk, id, result[later]) }
    }
  }

  // If an open job on a connected part would explain it, a second crew isn't the first suggestion.
  claim every job in 0..desk.jobs.size {
    if desk.is_waiting(id)
        and is_traced(desk.entries[id].report)
        and desk.is_open(job)
        and is_behind(building, desk, id, job) {
      result.first()?.kind is some(:duplicate | :known_fault)
    }
  }

  // Nor is a separate job put first, if the fault could be shared through a home, a line or the
  // roof.
  claim every part: Part {
    if desk.is_waiting(id)
        and part is not :source(_)
        and could_be_shared(building, desk, id, part) {
      result.first()?.kind != :separate
    }
  }

  // A new fault at a source only comes ahead of anything nearer if no one line accounts for it, or
  // the nearer one would leave an Emergency without a crew.
  claim every later in 0..result.size {
    every it in result[..later] {
      if it.kind.is_shared()
          and it.plan.part is :source(_)
          and result[later].plan.part is not :source(_)
          and not is_set_aside(desk, id, result[later]) {
        is_off_every_line(building, desk, it.plan)
      }
    }
  }

  if not desk.is_waiting(id) { return [] }
  report = desk.entries[id].report
  if report.symptom == :unclear { return [] }
  if report.symptom == :other { return [on_its_own(building, desk, id)] }

  // New work is only suggested for a part that has no job to answer for it.
  existing = existing_jobs(building, desk, id)
  fresh = (shared_faults(building, desk, id) + [on_its_own(building, desk, id)]).filter(
    new => not existing.any(
      known => known.plan.part == new.plan.part and not is_last_resort(known.kind, report.urgency)
    )
  )
  (existing + fresh).sorted_by(it => (is_last_resort(it.kind, report.urgency), Int(it.kind)))
}

// A job that would stay finished sends nobody, so it doesn't answer for an Emergency.
fn is_last_resort(kind: Kind, urgency: Urgency) -> Bool {
  kind == :already_fixed and urgency == :emergency
}

// Jobs, open or lately finished, whose fault could be what this tenant is seeing.
fn existing_jobs(building: Building, desk: Desk, id: ReportId) -> List<Suggestion> {
  require desk.is_waiting(id)
  claim every suggestion in result { is_sound(building, desk, id, suggestion) }
  claim every suggestion in result {
    suggestion.plan.jobs.first() is some(job)
      and is_behind(building, desk, id, job)
      and offers_job(desk, id, job, suggestion)
  }

  claim every job in 0..desk.jobs.size {
    if is_behind(building, desk, id, job) { result.any(it => offers_job(desk, id, job, it)) }
  }

  report = desk.entries[id].report
  var found = List<Suggestion>()
  for job_id, job in desk.jobs {
    if job.fault != report.symptom.fault or not could_cause(building, job.part, report) { continue }
    kind = bearing(building, desk, id, job_id) else continue
    plan = Plan { reports: [id], jobs: [job_id], fault: job.fault, part: job.part }
    found.push(Suggestion { kind, plan })
  }

  found
}

// What a job on a connected part says about a report, if anything.
fn bearing(building: Building, desk: Desk, id: ReportId, job_id: JobId) -> Kind? {
  claim if result is some(kind) { is_true_of(desk, id, job_id, kind) }
  claim (result is none)
    == (not desk.entries.any(entry => entry.place == :job(job_id))
      or (desk.jobs[job_id].repair is some(repair)
        and desk.entries[id].report.came_after(repair.at + 24h * 30)))

  (report, job) = (desk.entries[id].report, desk.jobs[job_id])
  if is_past_guarantee(job, report) or not desk.has_job(job_id) { return none }
  repair = job.repair else {
    is_repeat = reports_from(desk, report.home, job_id).any(it => it.symptom == report.symptom)
    return if is_repeat { :duplicate } else { :known_fault }
  }

  if not report.came_after(repair.at) { return :already_fixed }

  // One new cold home is thin evidence against last week's boiler repair.
  is_remote = job.part is :source(_)
    and reports_from(desk, report.home, job_id).is_empty()
    and not is_widespread(building, desk, gather(building, desk, id, job.part))
  if is_remote { :remote_failure } else { :failed_fix }
}

fn reports_from(desk: Desk, home: Address, job: JobId) -> List<Report> {
  desk.entries.filter(it => it.place == :job(job) and it.report.home == home).map(it => it.report)
}

// Follows the report's trace outward, and stops at each part that explains more than the last.
fn shared_faults(building: Building, desk: Desk, id: ReportId) -> List<Suggestion> {
  require desk.is_waiting(id)
  claim every suggestion in result {
    is_sound(building, desk, id, suggestion) and suggestion.kind.is_shared()
  }

  claim every suggestion in result { is_labeled_truly(building, desk, id, suggestion) }
  claim every part: Part {
    if could_be_shared(building, desk, id, part) {
      result.any(it => answers_for(building, desk, id, part, it))
    }
  }

  report = desk.entries[id].report
  var found = List<Suggestion>()
  suspects = trace.suspects(building, report)
  for at, part in suspects {
    invariant every it in found {
      it.kind.is_shared()
        and explains_all(building, desk, it.plan)
        and suspects[..at].has(it.plan.part)
    }

    invariant every done in suspects[..at] {
      if could_be_shared(building, desk, id, done) {
        found.any(it => answers_for(building, desk, id, done, it))
      }
    }

    plan = gather(building, desk, id, part)
    prove every it in found { it.plan.part is not :source(_) }
    prove every it in found {
      if it.plan.reports == plan.reports and it.plan.jobs == plan.jobs {
        answers_for(building, desk, id, part, it)
      }
    }

    if desk.reports_in(plan).all(other => other.home == report.home) { continue }
    if found.any(nearer => nearer.plan.reports == plan.reports and nearer.plan.jobs == plan.jobs) {
      continue
    }

    found.push(Suggestion { kind: kind_of_shared(building, desk, plan), plan })
  }

  found
}

pub fn kind_of_shared(building: Building, desk: Desk, plan: Plan) -> Kind {
  proved require desk.accepts(plan)
  claim result.is_shared() and (result == :shared_fault) == (plan.part is not :source(_))
  claim if result == :building_wide { is_off_every_line(building, desk, plan) }

  if plan.part is not :source(_) { return :shared_fault }
  if is_widespread(building, desk, plan) { :building_wide } else { :remote_shared }
}

// Everything that a fault in `part` would explain: waiting reports, and open jobs that blame
// something nearer home.
fn gather(building: Building, desk: Desk, id: ReportId, part: Part) -> Plan {
  require desk.is_waiting(id) and could_cause(building, part, desk.entries[id].report)
  claim desk.accepts(result) and result.reports.has(id) and explains_all(building, desk, result)
  claim result.part == part and every job in result.jobs { desk.is_open(job) }
  claim every other, entry in desk.entries {
    result.moves(other, entry) == is_free_to_share(building, desk, part, id, other)
  }

  fault = desk.entries[id].report.symptom.fault
  explained = desk.entries.map(entry => {
    entry.report.symptom.fault == fault and could_cause(building, part, entry.report)
  })

  // One report that this wouldn't explain rules out its whole job.
  var is_ruled_out = List.filled(desk.jobs.size, false)
  for other, entry in desk.entries {
    invariant every job in 0..desk.jobs.size {
      is_ruled_out[job] == any done in 0..other {
        desk.entries[done].place == :job(job) and not explained[done]
      }
    }

    if entry.place is :job(its) and not explained[other] { is_ruled_out[its] = true }
  }

  var jobs = List<JobId>()
  for job_id, job in desk.jobs {
    invariant every other, entry in desk.entries {
      if entry.place is :job(its) {
        jobs.has(its) == (its < job_id and is_free_to_share(building, desk, part, id, other))
      }
    }

    if not desk.is_open(job_id) or distance(job.part) >= distance(part) { continue }
    if not is_ruled_out[job_id] and desk.has_job(job_id) { jobs.push(job_id) }
  }

  Plan { reports: summary.waiting(desk).filter(other => explained[other]), jobs, fault, part }
}

table distance(part: Part) -> Int {
  :inside(_)           => 0
  :line(_, _) or :roof => 1
  :source(_)           => 2
}

// One home off the worst line may be a coincidence, but two point past the lines to their source.
fn is_widespread(building: Building, desk: Desk, plan: Plan) -> Bool {
  proved require desk.accepts(plan)
  claim if result { is_off_every_line(building, desk, plan) }

  service = plan.fault.service else return false
  homes = Set.of(desk.reports_in(plan).map(report => report.home)).map(home => home)
  lines = homes.map(home => building.line_of(home, service))
  is_spread = lines.all(line => lines.count(other => other != line) >= 2)

  // The homes are all different, so two lines that aren't a given one are two homes that are off
  // it.
  prove not homes.is_empty()
  prove every home in homes {
    any report in desk.reports_in(plan) { report.home == home }
  }

  prove every j in 0..homes.size {
    every i in 0..j { homes[i] != homes[j] }
  }

  prove every line: Line {
    if is_spread { lines.count(other => other != line) >= 2 }
  }

  prove every line: Line {
    if is_spread {
      any j in 0..lines.size {
        any i in 0..j { lines[i] != line and lines[j] != line }
      }
    }
  } by {
    two_are_off(lines, line)
  }

  is_spread
}

proof fn two_are_off(lines: [Line?], line: Line) {
  claim if lines.count(other => other != line) >= 2 {
    any j in 0..lines.size {
      any i in 0..j { lines[i] != line and lines[j] != line }
    }
  }

  if not lines.is_empty() { two_are_off(lines[..lines.size - 1], line) }
}

// A job on the nearest part. A tenant who has written twice about it gets one job for both.
fn on_its_own(building: Building, desk: Desk, id: ReportId) -> Suggestion {
  require desk.is_waiting(id)
  claim is_sound(building, desk, id, result)
  claim result.kind == :separate and is_labeled_truly(building, desk, id, result)

  report = desk.entries[id].report
  reports = summary.waiting(desk).filter(other_id => {
    other = desk.entries[other_id].report
    other_id == id
      or (other.home == report.home and other.symptom == report.symptom and other.symptom != :other)
  })

  part = trace.suspects(building, report)[0]
  Suggestion {
    kind: :separate,
    plan: Plan { reports, jobs: [], fault: report.symptom.fault, part },
  }
}
