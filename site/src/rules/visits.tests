// Drawn days of booking and calling, against a record that's kept from the tenants' side.
import random { Rng }
import ./access { access_list }
import ./backup
import ./building { Address }
import ./calls
import ./desk { JobId }
import ./diary { Answer, Ask, Visit }
import ./office { Change, Office }
import ./standing { Standing }
import ./summary
import ./helpers { any_change, block, hour, marking, one_of }

// It follows the changes, and never looks at the office's diary.
data Model {
  booked: Map<JobId, Visit> = Map(),
  agreed: Set<Ask> = Set(),
  refused: Set<Ask> = Set(),
  waiting_in: Set<Ask> = Set(),
}

fn needed(office: Office, job: JobId) -> List<Address> {
  access_list(office.building, office.desk).filter(it => it.terms.job == job).map(it => it.home)
}

fn drop(edit asks: Set<Ask>, is_meant: fn(Ask) -> Bool) {
  asks = Set.of(asks.map(it => it).filter(it => not is_meant(it)))
}

fn Model.ask_again(edit self, is_meant: fn(Ask) -> Bool) {
  drop(edit @agreed, is_meant)
  drop(edit @refused, is_meant)
}

fn moved(asks: Set<Ask>, jobs: [JobId]) -> Set<Ask> {
  Set.of(asks.map(it => if jobs.has(it.job) { Ask { ..it, job: jobs[0] } } else { it }))
}

// `office` is as it was before the change.
fn Model.follow(edit self, office: Office, change: Change, now: Moment) {
  match change {
    :book(job, visit) => @booked[job] = visit
    :cancel_visit(job) => _ = @booked.swap_remove(job)
    :answer(ask, answer) => @hear(ask, answer)
    :set_access(access, true) =>
      @ask_again(it => it.home == access.home and it.job == access.terms.job)
    :mark_called_off(ask) => {
      drop(edit @waiting_in, it => it == ask)
      @ask_again(it => it == ask)
    }
    :set_home(address, home) if office.building.homes.get(address)?.tenant != home.tenant =>
      @ask_again(it => it.home == address)
    :finish(job, _, given_time) => {
      at = given_time else now
      has_failed =
        office.desk.entries.any(it => it.place == :job(job) and it.report.received >= at + 1m)
      if has_failed and @booked.get(job) is some(visit) and at < visit.start {
        return @ask_again(it => it.job == job and it.visit != visit)
      }

      if @booked.swap_remove(job) is some(visit) and visit.start <= at {
        for home in needed(office, job) { _ = @waiting_in.swap_remove(Ask { home, job, visit }) }
      }

      @ask_again(it => it.job == job)
    }
    :join(plan) if plan.jobs.size > 1 => {
      visits = plan.jobs
        .filter_map(job => @booked.get(job))
        .sorted_by(it => it.end)
        .sorted_by(it => it.start)
      for job in plan.jobs { _ = @booked.swap_remove(job) }
      if visits.first_where(it => it.end > now) is some(visit) { @booked[plan.jobs[0]] = visit }
      @agreed = moved(@agreed, plan.jobs)
      @refused = moved(@refused, plan.jobs)
      @waiting_in = moved(@waiting_in, plan.jobs)
    }
    else => {}
  }
}

fn Model.hear(edit self, ask: Ask, answer: Answer?) {
  if @agreed.has(ask) or answer == :refused { _ = @waiting_in.swap_remove(ask) }
  if answer is none | some(:no_answer) { return @ask_again(it => it == ask) }
  @ask_again(it => it.home == ask.home and it.job == ask.job)
  if answer == :refused {
    _ = @refused.add(ask)
  } else {
    _ = @agreed.add(ask)
    _ = @waiting_in.add(ask)
  }
}

fn Model.asks(self, office: Office, job: JobId) -> List<Ask> {
  visit = @booked.get(job) else return []
  needed(office, job).map(home => Ask { home, job, visit })
}

fn Model.standing(self, office: Office, job: JobId, now: Moment) -> Standing {
  visit = @booked.get(job) else return :not_booked
  if now >= visit.end { return :passed }
  asks = @asks(office, job)
  if asks.any(it => @refused.has(it)) {
    return :blocked(asks.filter(it => @refused.has(it)).map(it => it.home))
  }

  if asks.all(it => @agreed.has(it)) { return :ready }
  :waiting(asks.count(it => @agreed.has(it)), asks.size)
}

fn Model.check(self, office: Office, now: Moment) {
  (building, desk) = (office.building, office.desk)
  jobs = summary.jobs(desk).filter(it => it.job.repair is none)
  for job in jobs {
    expect standing.of(building, desk, office.contacts.diary, job, now)
      == @standing(office, job.id, now)
  }

  coming = jobs.flat_map(job => @asks(office, job.id)).filter(it => it.visit.end > now)
  owed = calls.owed(building, desk, office.contacts, now)
  var asked = List<Ask>(), called_off = List<Ask>()
  for point in owed.flat_map(call => call.points) {
    match point {
      :ask_time(ask, _) => asked.push(ask)
      :call_off(ask) => called_off.push(ask)
      :ask_access(access) => expect not @booked.has(access.terms.job)
      :tell(_, _) => {}
    }
  }

  expect_same(asked, coming.filter(it => not @agreed.has(it) and not @refused.has(it)))
  expect_same(
    called_off,
    @waiting_in.map(it => it).filter(it => it.visit.end > now and not coming.has(it)),
  )

  // Each call begins with its most pressing line, and takes its place in the list by that.
  for call in owed {
    expect call.points == call.points.sorted_by(it => turn_of(office, it))
  }

  expect owed == owed.sorted_by(call => turn_of(office, call.points[0]))
}

// Visits that are off lead, and checks on repairs are last. The rest go by deadline, and on a tie a
// job comes before a report on hold.
fn turn_of(office: Office, point: calls.Point) -> (Int, Moment, Bool) {
  entries = office.desk.entries
  job = match point {
    :call_off(_) => return (0, hour(0), false)
    :tell(:repaired(_, _), _) => return (2, hour(0), false)
    :tell(:held(_), reports) => return (1, entries[reports[0]].report.due(), true)
    :tell(:on_job(terms), _) => terms.job
    :ask_access(access) => access.terms.job
    :ask_time(ask, _) => ask.job
  }

  due = entries.filter(it => it.place == :job(job)).map(it => it.report.due()).min()
  (1, due else panic("a job that's called about has a report"), false)
}

fn expect_same(found: [Ask], wanted: [Ask]) {
  expect found.size == wanted.size and Set.of(found) == Set.of(wanted)
}

// There are few times to choose from, so that visits often tie, or move back to where they were.
fn any_visit_change(edit rng: Rng, office: Office, model: Model, hours: Int) -> Change? {
  job = (try one_of(edit rng, summary.jobs(office.desk).filter(it => it.job.repair is none))).id
  match rng.below(10) {
    0..=2 => {
      start = hours - hours % 12 + 12 * rng.below(2)
      :book(job, Visit { start: hour(start), end: hour(start + 12 + rng.below(2)) })
    }
    3 if model.booked.has(job) => :cancel_visit(job)
    4..=7 => {
      answers: List<Answer?> = [:agreed, :agreed, :agreed, :refused, :no_answer, none]
      :answer(try one_of(edit rng, model.asks(office, job)), answers[rng.below(answers.size)])
    }
    else => {
      owed = calls.owed(office.building, office.desk, office.contacts, hour(hours))
      points = owed.flat_map(call => call.points).filter(it => it is not :tell(_, _))
      marking(try one_of(edit rng, points))
    }
  }
}

test "whatever the clerk does, the standings and the calls are what the tenants would expect" (
  seed: u32,
) {
  set_time_limit(120s)
  var office = Office { building: block() }, model = Model {}, rng = random.new(seed)
  for step in 0..150 {
    hours = step / 4
    drawn = if step % 2 == 0 {
      any_change(edit rng, office, hours)
    } else {
      any_visit_change(edit rng, office, model, hours)
    }

    change = drawn else continue
    model.follow(office, change, hour(hours))
    office.apply(change, hour(hours))
    model.check(office, hour(hours))
  }

  expect backup.parse(backup.write(office)) == office
}
