// The repairs desk: every report that has come in, every job, and which belongs to which.
import json { Json }
import ./building { Address, Part }
import ./report { Fault, Report }

// Nothing is ever removed from the desk's lists, so a position serves as an id.
pub type ReportId = Size
pub type JobId = Size

pub table Hold | label: Str {
  details      | "Waiting for details"
  no_answer    | "Tenant didn't answer"
  inspection   | "Waiting for an inspection"
}

// A report has one place, so it can't be on two jobs, or on none without waiting.
pub type Place = inbox | held(Hold) | job(JobId)
pub Place is Json

pub data Entry is Json { report: Report, place: Place }

pub data Repair is Json { at: Moment, note: Text = "" }

// A job has no urgency or deadline of its own. Both are worked out from its reports, in
// summary.stet. It's open while it has no `repair`, and `failed` has the repairs that didn't hold.
// Those of the jobs that it took in are kept apart, since its own tenants were never promised them.
pub data Job is Json {
  fault: Fault,
  part: Part,
  repair: Repair? = none,
  failed: List<Repair> = [],
  inherited: List<Repair> = [],
}

pub fn Job.is_open(self) -> Bool { @repair is none }

// Every repair that the job has on record, whether or not it held.
pub fn Job.repairs(self) -> List<Repair> {
  claim every it: Repair {
    result.has(it) == (@repair == it or @failed.has(it) or @inherited.has(it))
  }

  if @repair is some(repair) { @inherited + @failed + [repair] } else { @inherited + @failed }
}

// Waiting reports and existing jobs that are to become one job, on `part`. The first of the jobs
// takes in the rest, and if there are none, a new job is opened.
pub data Plan { reports: List<ReportId>, jobs: List<JobId>, fault: Fault, part: Part }

// What was asked for no longer fits the desk, as when another tab has already settled the report.
pub data Stale {}

pub type Desk { pub readonly entries: List<Entry> = [], pub readonly jobs: List<Job> = [] }
  // No report is attached to a job that doesn't exist.
  claim every entry in @entries {
    if entry.place is :job(id) { id < @jobs.size }
  }

pub Desk is Json

pub fn Desk.new() -> Desk { Desk {} }

pub fn Desk.is_waiting(self, id: ReportId) -> Bool {
  claim result == (@entries.get(id)?.place is some(:inbox | :held(_)))

  id < @entries.size and @entries[id].place is not :job(_)
}

// A job goes with its last report, or when it's merged into another, though it keeps its place in
// `jobs`.
pub fn Desk.has_job(self, id: JobId) -> Bool {
  claim result == any entry in @entries { entry.place == :job(id) }

  @entries.any(entry => entry.place == :job(id))
}

pub fn Desk.is_open(self, id: JobId) -> Bool {
  claim result == (@jobs.get(id) is some(job) and job.repair is none)

  id < @jobs.size and @jobs[id].is_open()
}

pub fn Desk.receive(edit self, report: Report) -> ignorable ReportId {
  claim @entries == old @entries + [Entry { report, place: :inbox }]
  claim result == old @entries.size
  claim @jobs == old @jobs

  @entries.push(Entry { report, place: :inbox })
  @entries.size - 1
}

// Only a waiting report can be corrected, so a correction never changes a job's deadline.
pub fn Desk.correct(edit self, id: ReportId, report: Report) {
  claim succeeds == old @is_waiting(id)
  claim if fails {
    identical(self, old self)
  } else {
    @entries[id] == Entry { report, place: :inbox }
  }

  claim keeps_all_but_report(old self, self, id)

  if not @is_waiting(id) { fail Stale {} }
  @entries[id] = Entry { report, place: :inbox }
}

pub fn Desk.hold(edit self, id: ReportId, reason: Hold) {
  claim succeeds == old @is_waiting(id)
  claim if fails { identical(self, old self) } else { @entries[id].place == :held(reason) }
  claim keeps_reports(old self, self) and keeps_all_but_report(old self, self, id)

  if not @is_waiting(id) { fail Stale {} }
  @entries[id].place = :held(reason)
}

// Takes a report off its job, or off hold.
pub fn Desk.return_to_inbox(edit self, id: ReportId) {
  claim succeeds == (id < old @entries.size)
  claim if fails { identical(self, old self) } else { @entries[id].place == :inbox }
  claim keeps_reports(old self, self) and keeps_all_but_report(old self, self, id)

  if id >= @entries.size { fail Stale {} }
  @entries[id].place = :inbox
}

// Puts a repair on record. If a report on the job came in after it, it failed, and the job stays
// open.
pub fn Desk.finish(edit self, id: JobId, repair: Repair) {
  claim succeeds == old @is_open(id)
  claim if fails { identical(self, old self) } else { is_recorded(old self, id, repair, @jobs[id]) }
  claim @entries == old @entries
  claim @jobs.size == old @jobs.size and keeps_other_jobs(old self, self, id)

  if not @is_open(id) { fail Stale {} }
  @jobs[id].repair = repair
  if not @reported_after(id, repair.at).is_empty() { @jobs[id].reopen() }
}

// The home of each report on a job that came in after that time.
pub fn Desk.reported_after(self, id: JobId, at: Moment) -> List<Address> {
  @entries
    .filter(entry => entry.place == :job(id) and entry.report.came_after(at))
    .map(entry => entry.report.home)
}

pub fn Desk.reopen(edit self, id: JobId) {
  claim succeeds == (id < old @jobs.size and not old @is_open(id))
  claim if fails { identical(self, old self) } else { is_reopened(old @jobs[id], @jobs[id]) }
  claim @jobs.get(id)?.fault == old @jobs.get(id)?.fault
    and @jobs.get(id)?.part == old @jobs.get(id)?.part
  claim @entries == old @entries
  claim @jobs.size == old @jobs.size and keeps_other_jobs(old self, self, id)

  if id >= @jobs.size or @is_open(id) { fail Stale {} }
  @jobs[id].reopen()
}

fn Job.reopen(edit self) {
  if @repair.take() is some(repair) { @failed.push(repair) }
}

pub fn Desk.accepts(self, plan: Plan) -> Bool {
  not plan.reports.is_empty()
    and plan.reports.all(id => @is_waiting(id))
    and plan.jobs.all(id => @has_job(id))
    and (plan.jobs.size == 1 or plan.jobs.all(id => @is_open(id)))
}

// Carries out a plan, and returns the job that everything in it is now on.
pub fn Desk.join(edit self, plan: Plan) -> ignorable JobId {
  claim succeeds == old @accepts(plan)
  claim if fails { identical(self, old self) }
  claim keeps_reports(old self, self)

  // What the plan names ends up on the one job, and nothing else moves.
  claim if succeeds {
    every id, before in old @entries {
      @entries[id].place == if plan.moves(id, before) { :job(result) } else { before.place }
    }
  }

  claim if succeeds { result == (plan.jobs.first() else old @jobs.size) }

  claim if succeeds {
    @jobs[result].fault == plan.fault and @jobs[result].part == plan.part
  }

  // A complaint is never buried in a repair that was finished before it came in.
  claim if succeeds and @jobs[result].repair is some(repair) {
    every id in plan.reports { not @entries[id].report.came_after(repair.at) }
  }

  // A job that has gone doesn't come back.
  claim every id in 0..old @jobs.size { old @has_job(id) or not @has_job(id) }

  // Work that was under way isn't closed by a join, and a repair is only undone by a later report.
  claim every id, before in old @entries {
    if before.place is :job(was) and (old self).is_open(was) {
      @entries[id].place is :job(now) and @is_open(now)
    }
  }

  claim if succeeds { keeps_other_jobs(old self, self, result) }
  claim if succeeds and (old @jobs).get(result) is some(was) {
    if was.repair is some(repair)
        and plan.reports.any(id => @entries[id].report.came_after(repair.at)) {
      is_reopened(was, @jobs[result])
    } else {
      @jobs[result].repair == was.repair and @jobs[result].failed == was.failed
    }
  }

  // The job has the repairs of all that went into it on record.
  claim if succeeds {
    every id in plan.jobs {
      every repair in old @jobs[id].repairs() { @jobs[result].repairs().has(repair) }
    }
  }

  claim if succeeds and plan.jobs.is_empty() {
    @jobs == old @jobs + [Job { fault: plan.fault, part: plan.part }]
  } else {
    @jobs.size == old @jobs.size
  }

  if not @accepts(plan) { fail Stale {} }
  target = plan.jobs.first() else @jobs.size
  if plan.jobs.is_empty() { @jobs.push(Job { fault: plan.fault, part: plan.part }) }
  (@jobs[target].fault, @jobs[target].part) = (plan.fault, plan.part)
  taken_in = plan.jobs.filter(id => id != target).flat_map(id => @jobs[id].repairs())
  @jobs[target].inherited += taken_in
  if @jobs[target].repair is some(repair)
      and plan.reports.any(id => @entries[id].report.came_after(repair.at)) {
    @jobs[target].reopen()
  }

  for id, edit entry in @entries {
    if plan.moves(id, entry) { entry.place = :job(target) }
  }

  target
}

// Every report that would be on a plan's job.
pub fn Desk.reports_in(self, plan: Plan) -> List<Report> {
  claim every report in result {
    any id, entry in @entries { plan.moves(id, entry) and entry.report == report }
  }

  claim every id, entry in @entries {
    if plan.moves(id, entry) { result.has(entry.report) }
  }

  var reports = List<Report>()
  for id, entry in @entries {
    if plan.moves(id, entry) { reports.push(entry.report) }
  }

  reports
}

pub fn Plan.moves(self, id: ReportId, entry: Entry) -> Bool {
  claim result == (@reports.has(id) or any job in @jobs { entry.place == :job(job) })

  @reports.has(id) or (entry.place is :job(job) and @jobs.has(job))
}

// No report has been lost, added or altered, though some may have moved.
pub spec fn keeps_reports(before: Desk, after: Desk) -> Bool {
  after.entries.size == before.entries.size
    and every id, entry in before.entries { after.entries[id].report == entry.report }
}

// Every job is as it was, and so is every report but one, along with its place.
spec fn keeps_all_but_report(before: Desk, after: Desk, changed: ReportId) -> Bool {
  after.jobs == before.jobs
    and after.entries.size == before.entries.size
    and every id, entry in before.entries { id == changed or after.entries[id] == entry }
}

spec fn keeps_other_jobs(before: Desk, after: Desk, changed: JobId) -> Bool {
  every id, job in before.jobs { id == changed or after.jobs.get(id) == job }
}

pub spec fn has_later_report(desk: Desk, id: JobId, at: Moment) -> Bool {
  any entry in desk.entries { entry.place == :job(id) and entry.report.came_after(at) }
}

// `after` is the job with this repair, which has failed just if a report on it came in later.
pub spec fn is_recorded(before: Desk, id: JobId, repair: Repair, after: Job) -> Bool {
  was = before.jobs[id]
  after.fault == was.fault
    and after.part == was.part
    and after.inherited == was.inherited
    and if has_later_report(before, id, repair.at) {
      after.repair is none and after.failed == was.failed + [repair]
    } else {
      after.repair == repair and after.failed == was.failed
    }
}

// The job is open again, and remembers the repair that didn't hold.
pub spec fn is_reopened(before: Job, after: Job) -> Bool {
  before.repair is some(repair)
    and after.repair is none
    and after.failed == before.failed + [repair]
}
