// When the crew is booked for each job, and what each home has said to that.
import json { Json }
import ./building { Address }
import ./desk { Desk, JobId, Plan, Stale }

// The time that a job's crew is booked for. Saved desks and backups call it a slot.
pub data Visit is Json { start: Moment, end: Moment } where start < end

pub fn Visit.has_passed(self, now: Moment) -> Bool {
  claim result == (now >= @end)

  @end <= now
}

pub fn Visit.is_after(self, deadline: Moment) -> Bool {
  claim result == (@end > deadline)

  deadline < @end
}

// What a home is asked: to let one job's crew in, at one time.
pub data Ask { home: Address, job: JobId, visit: Visit }
pub Ask is Json { visit as "slot" }

pub table Answer | label: Str {
  agreed         | "Agreed"
  refused        | "Refused"
  no_answer      | "No answer"
}

// An agreement that's withdrawn no longer lets the crew in. It's kept because someone may still be
// waiting in for that visit. `known_as` is the job that the home would know the visit by, which may
// since have been merged into another.
pub data Reply is Json {
  ask: Ask,
  answer: Answer,
  at: Moment,
  known_as: JobId,
  is_withdrawn: Bool = false,
}

// This is kept apart from the desk, which alone decides each job's urgency and deadline.
// A reply isn't touched when its visit moves, so it counts again if the visit moves back.
pub data Diary { visits: Map<JobId, Visit> = Map(), replies: List<Reply> = [] }
pub Diary is Json { visits as "slots" }

pub fn Diary.has(self, ask: Ask, answer: Answer) -> Bool {
  @replies.any(it => it.ask == ask and it.answer == answer and not it.is_withdrawn)
}

// The home's last word on that visit was Agreed, and it hasn't been told that it's off.
pub spec fn Diary.is_expected(self, ask: Ask) -> Bool {
  @replies.any(it => it.ask == ask and it.answer == :agreed)
}

// Each visit that a home is expecting and that hasn't passed, once, whether or not it's still on.
pub fn Diary.expected(self, now: Moment) -> List<Ask> {
  claim every ask: Ask {
    result.has(ask) == (@is_expected(ask) and now < ask.visit.end)
  }

  agreed = @replies.filter(it => it.answer == :agreed and not it.ask.visit.has_passed(now))
  Set.of(agreed.map(it => it.ask)).map(ask => ask)
}

// A merge can leave a home with two answers for one time, and then a refusal counts first.
pub fn Diary.answer_to(self, ask: Ask) -> Answer? {
  if @has(ask, :refused) { return :refused }
  if @has(ask, :agreed) { return :agreed }
  if @has(ask, :no_answer) { :no_answer } else { none }
}

// When the home was tried, and didn't answer.
pub fn Diary.tries(self, ask: Ask) -> List<Moment> {
  @replies
    .filter(it => it.ask == ask and it.answer == :no_answer and not it.is_withdrawn)
    .map(it => it.at)
}

// The job to name when telling a home that a visit is off.
pub fn Diary.known_as(self, ask: Ask) -> JobId {
  @replies.first_where(it => it.ask == ask and it.answer == :agreed)?.known_as else ask.job
}

// A job that's already booked has its visit moved.
pub fn Diary.book(edit self, job: JobId, visit: Visit) { @visits[job] = visit }

pub fn Diary.cancel(edit self, job: JobId) { _ = @visits.swap_remove(job) else fail Stale {} }

// Records an answer in place of the one that the home has, or with none, clears that.
pub fn Diary.record(edit self, ask: Ask, answer: Answer?, now: Moment) {
  claim @visits == old @visits
  claim @answer_to(ask) == answer

  // Agreeing or refusing ends what the home said about the job's other times. A try doesn't.
  claim every other: Ask {
    other == ask
      or @answer_to(other)
        == if answer is some(:agreed | :refused)
            and other.home == ask.home
            and other.job == ask.job {
              none
            } else {
              old @answer_to(other)
            }
  }

  claim every other: Ask {
    other == ask or @is_expected(other) == old @is_expected(other)
  }

  if answer is some(:agreed | :refused) {
    @forget(ask)
    @withdraw(it => it.home == ask.home and it.job == ask.job)
  } else {
    @replies.retain(
      it => it.ask != ask or it.is_withdrawn or (it.answer == :no_answer and answer == :no_answer)
    )
  }

  if answer is some(given) {
    @replies.push(Reply { ask, answer: given, at: now, known_as: ask.job })
  }
}

// These answers no longer count, so their homes are asked again.
pub fn Diary.withdraw(edit self, is_meant: fn(Ask) -> Bool) {
  claim every ask: Ask {
    every answer: Answer {
      @has(ask, answer) == (not is_meant(ask) and old @has(ask, answer))
    }
  }

  claim every ask: Ask { @is_expected(ask) == old @is_expected(ask) }

  @replies = @replies
    .map(it => Reply { ..it, is_withdrawn: it.is_withdrawn or is_meant(it.ask) })
    .filter(it => it.answer == :agreed or not it.is_withdrawn)
}

pub fn Diary.forget(edit self, ask: Ask) { @replies.retain(it => it.ask != ask) }

// All that a repair does to its job's visit. `needed` has the homes that the job needed until then.
pub fn Diary.finish(
  edit self,
  job: JobId,
  needed: [Address],
  repaired_at: Moment,
  has_failed: Bool,
) {
  // An answer for the job only outlasts a failed repair, and only if it's to a visit after that.
  claim every ask: Ask {
    every answer: Answer {
      @has(ask, answer)
        == (old @has(ask, answer)
          and (ask.job != job
            or (has_failed
              and old @visits.get(job) == ask.visit
              and ask.visit.start > repaired_at)))
    }
  }

  claim every ask: Ask {
    @is_expected(ask)
      == (old @is_expected(ask)
        and not (ask.job == job
          and old @visits.get(job) == ask.visit
          and ask.visit.start <= repaired_at
          and needed.has(ask.home)))
  }

  visit = @visits.get(job) else return @close(job)
  if visit.start <= repaired_at {
    // The crew has been, so those homes aren't told that it won't be coming.
    @replies.retain(it => it.ask.job != job or it.ask.visit != visit or not needed.has(it.ask.home))
    @close(job)
  } else if has_failed {
    // The job still needs the visit that was to come, but asks again about any other time.
    @withdraw(it => it.job == job and it.visit != visit)
  } else {
    @close(job)
  }
}

// The job has been finished or reopened, so whatever visit it has next is a new one.
pub fn Diary.close(edit self, job: JobId) {
  _ = @visits.swap_remove(job)
  @withdraw(it => it.job == job)
}

// What a plan does to the visits of its jobs. Each that's canceled is given with its job.
pub data Merger { kept: Visit?, canceled: List<(JobId, Visit)> }

pub fn Diary.merger(self, desk: Desk, plan: Plan, now: Moment) -> Merger {
  // A new job has no visit, and nor has one that's reopened.
  claim if result.kept is some(kept) {
    any id in plan.jobs { desk.is_open(id) and @visits.get(id) == kept }
  }

  // A job keeps its visit when a report joins it, even if that has passed.
  claim if plan.jobs.size == 1 and desk.is_open(plan.jobs[0]) {
    result.kept == @visits.get(plan.jobs[0])
  }

  // Jobs that merge keep the earliest that hasn't passed, by start and then end.
  claim if plan.jobs.size > 1 and result.kept is some(kept) { now < kept.end }
  claim every id in plan.jobs {
    if desk.is_open(id) and @visits.get(id) is some(visit) and now < visit.end {
      result.kept is some(kept)
        and (kept.start < visit.start or (kept.start == visit.start and kept.end <= visit.end))
    }
  }

  claim every id: JobId {
    every visit: Visit {
      result.canceled.has((id, visit))
        == (plan.jobs.has(id)
          and desk.is_open(id)
          and @visits.get(id) == visit
          and result.kept != visit)
    }
  }

  var booked = List<(JobId, Visit)>()
  for id in plan.jobs {
    if desk.is_open(id) and @visits.get(id) is some(visit) { booked.push((id, visit)) }
  }

  kept = booked
    .map(((_, visit)) => visit)
    .filter(visit => plan.jobs.size == 1 or not visit.has_passed(now))
    .min_by(visit => (visit.start, visit.end))
  Merger { kept, canceled: booked.filter(((_, visit)) => visit != kept) }
}

// `jobs` have become `target`, which needs these homes. It takes over every reply, so that the
// answers for the time that's kept still count, and whoever agreed to another is told.
pub fn Diary.join(edit self, jobs: [JobId], target: JobId, kept: Visit?, needed: [Address]) {
  claim every id: JobId {
    @visits.get(id)
      == if id == target { kept } else if jobs.has(id) { none } else { old @visits.get(id) }
  }

  claim every ask: Ask {
    every answer: Answer {
      @has(ask, answer)
        == ((not jobs.has(ask.job) and old @has(ask, answer))
          or (ask.job == target and any job in jobs { (old self).has(Ask { ..ask, job }, answer) }))
    }
  }

  claim every ask: Ask {
    @is_expected(ask)
      == ((not jobs.has(ask.job) and old @is_expected(ask))
        or (ask.job == target and any job in jobs { (old self).is_expected(Ask { ..ask, job }) }))
  }

  @visits.retain((id, _) => id != target and not jobs.has(id))
  if kept is some(visit) { @visits[target] = visit }
  @replies = @replies.map(it => {
    if not jobs.has(it.ask.job) { return it }
    is_on = it.ask.visit == kept and needed.has(it.ask.home)
    Reply {
      ..it,
      ask: Ask { ..it.ask, job: target },
      known_as: if is_on { target } else { it.known_as },
    }
  })
}
