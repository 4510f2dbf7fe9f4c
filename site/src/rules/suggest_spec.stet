// What the claims about suggestions mean. None of this runs. It's kept apart from the search in
// suggest.stet, and calls none of it, so that one slip can't change both.
import ./building { Building, Line, Part }
import ./desk { Desk, JobId, Plan, ReportId }
import ./report { Report }
import ./suggest { Kind, Suggestion }
import ./trace { connects }

// A suggestion can be carried out, and the model connects its cause to each report that it would
// put on a job. A fault is only called shared if it's in more than one home, and then takes in no
// finished job.
pub spec fn is_sound(building: Building, desk: Desk, id: ReportId, suggestion: Suggestion) -> Bool {
  plan = suggestion.plan
  settles_it = desk.accepts(plan) and plan.reports.has(id)
  if suggestion.kind.is_shared() {
    settles_it
      and explains_all(building, desk, plan)
      and has_another_home(desk, id, plan)
      and every job in plan.jobs { desk.is_open(job) }
  } else {
    leaves_cause_alone = plan.jobs.size <= 1
      and every job in plan.jobs { desk.jobs.get(job)?.part == plan.part }
    settles_it
      and leaves_cause_alone
      and every other in plan.reports { explains(building, desk, plan, other) }
  }
}

pub spec fn explains_all(building: Building, desk: Desk, plan: Plan) -> Bool {
  every id, entry in desk.entries {
    if plan.moves(id, entry) { explains(building, desk, plan, id) }
  }
}

pub spec fn has_another_home(desk: Desk, id: ReportId, plan: Plan) -> Bool {
  any other, entry in desk.entries {
    plan.moves(other, entry) and desk.entries.get(id)?.report.home != entry.report.home
  }
}

spec fn explains(building: Building, desk: Desk, plan: Plan, id: ReportId) -> Bool {
  desk.entries.get(id) is some(entry)
    and entry.report.symptom.fault == plan.fault
    and connects(building, plan.part, entry.report)
}

pub spec fn is_labeled_truly(
  building: Building,
  desk: Desk,
  id: ReportId,
  suggestion: Suggestion,
) -> Bool {
  plan = suggestion.plan
  match suggestion.kind {
    :shared_fault => plan.part is not :source(_)
    :building_wide => plan.part is :source(_) and is_off_every_line(building, desk, plan)
    :remote_shared => plan.part is :source(_)
    :separate => plan.jobs.is_empty()
      and plan.part is :inside(_) | :roof
      and every other in plan.reports {
        desk.entries.get(other)?.report.home == desk.entries.get(id)?.report.home
      }
    else => plan.jobs.first() is some(job)
      and is_behind(building, desk, id, job)
      and offers_job(desk, id, job, suggestion)
  }
}

// The model has nothing to say about the other two.
pub spec fn is_traced(report: Report) -> Bool { report.symptom is not :other | :unclear }

// The job has a report, is for this fault on a connected part, and wasn't finished over 30 days
// before the report came in.
pub spec fn is_behind(building: Building, desk: Desk, id: ReportId, job_id: JobId) -> Bool {
  (report, job) = (desk.entries[id].report, desk.jobs[job_id])
  job.fault == report.symptom.fault
    and connects(building, job.part, report)
    and desk.entries.any(entry => entry.place == :job(job_id))
    and not (job.repair is some(repair) and report.came_after(repair.at + 24h * 30))
}

// The job has the same complaint from the same home, and wasn't finished over 30 days before this
// one came in.
pub spec fn is_repeat_on(desk: Desk, id: ReportId, job_id: JobId) -> Bool {
  (report, job) = (desk.entries[id].report, desk.jobs[job_id])
  desk.entries.any(
    entry => entry.place == :job(job_id)
      and entry.report.home == report.home
      and entry.report.symptom == report.symptom
  ) and not (job.repair is some(repair) and report.came_after(repair.at + 24h * 30))
}

pub spec fn offers_job(desk: Desk, id: ReportId, job: JobId, suggestion: Suggestion) -> Bool {
  suggestion.plan.reports == [id]
    and suggestion.plan.jobs == [job]
    and is_true_of(desk, id, job, suggestion.kind)
}

pub spec fn is_true_of(desk: Desk, id: ReportId, job_id: JobId, kind: Kind) -> Bool {
  (report, job) = (desk.entries[id].report, desk.jobs[job_id])
  is_old_home =
    desk.entries.any(entry => entry.place == :job(job_id) and entry.report.home == report.home)
  is_repeat = desk.entries.any(
    entry => entry.place == :job(job_id)
      and entry.report.home == report.home
      and entry.report.symptom == report.symptom
  )
  is_after_repair = job.repair is some(repair) and report.came_after(repair.at)
  match kind {
    :duplicate => job.repair is none and is_repeat
    :known_fault => job.repair is none and not is_repeat
    :already_fixed => job.repair is not none and not is_after_repair
    :failed_fix => is_after_repair
    :remote_failure => is_after_repair and job.part is :source(_) and not is_old_home
    else => false
  }
}

// The report is an Emergency, and the suggestion is that it has already been repaired.
pub spec fn is_set_aside(desk: Desk, id: ReportId, suggestion: Suggestion) -> Bool {
  desk.entries.get(id)?.report.urgency == :emergency and suggestion.kind == :already_fixed
}

// A fault in `part` would explain both the report `id` and the report `other`.
spec fn explains_both(
  building: Building,
  desk: Desk,
  part: Part,
  id: ReportId,
  other: ReportId,
) -> Bool {
  (one, two) = (desk.entries[id].report, desk.entries[other].report)
  one.symptom.fault == two.symptom.fault
    and connects(building, part, one)
    and connects(building, part, two)
}

// The report `other` is waiting, or is on an open job nearer home that `part` would wholly explain.
pub spec fn is_free_to_share(
  building: Building,
  desk: Desk,
  part: Part,
  id: ReportId,
  other: ReportId,
) -> Bool {
  :job(job) = desk.entries[other].place else return explains_both(building, desk, part, id, other)
  desk.is_open(job) and is_nearer(desk.jobs[job].part, part) and every each, entry in desk.entries {
    if entry.place == :job(job) { explains_both(building, desk, part, id, each) }
  }
}

spec fn is_nearer(one: Part, other: Part) -> Bool {
  (one is :inside(_) and other is not :inside(_)) or (one is not :source(_) and other is :source(_))
}

pub spec fn could_be_shared(building: Building, desk: Desk, id: ReportId, part: Part) -> Bool {
  any other, entry in desk.entries {
    entry.report.home != desk.entries[id].report.home
      and is_free_to_share(building, desk, part, id, other)
  }
}

// The suggestion is a shared fault that takes in all that `part` would explain, or else a job
// that's already on a part which would explain it all.
pub spec fn answers_for(
  building: Building,
  desk: Desk,
  id: ReportId,
  part: Part,
  suggestion: Suggestion,
) -> Bool {
  plan = suggestion.plan
  (suggestion.kind.is_shared() or plan.jobs.size == 1)
    and (plan.part is not :source(_) or part is :source(_))
    and every other, entry in desk.entries {
      if is_free_to_share(building, desk, part, id, other) {
        connects(building, plan.part, entry.report)
          and (plan.moves(other, entry) or not suggestion.kind.is_shared())
      }
    }
}

// Whichever line is picked, two of the plan's homes aren't on it.
pub spec fn is_off_every_line(building: Building, desk: Desk, plan: Plan) -> Bool {
  plan.fault.service is some(service) and every line: Line {
    any one in desk.reports_in(plan) {
      any two in desk.reports_in(plan) {
        one.home != two.home
          and building.line_of(one.home, service) != line
          and building.line_of(two.home, service) != line
      }
    }
  }
}
