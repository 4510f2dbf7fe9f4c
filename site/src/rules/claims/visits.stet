// What a change may do to a job's visit, and to the homes' answers about it.
part of office

pub proof fn booking_moves_no_deadline(before: Office, change: Change, now: Moment, after: Office) {
  require becomes(before, change, now, after)

  // Booking, moving or canceling a visit leaves every job its urgency and deadline.
  claim if change is :book(_, _) | :cancel_visit(_) {
    every id: JobId { summarize(after.desk, id) == summarize(before.desk, id) }
  }
}

pub proof fn visits_stay_as_booked(before: Office, change: Change, now: Moment, after: Office) {
  require becomes(before, change, now, after)

  // A job's visit only changes if the change names that job.
  claim every id: JobId {
    after.contacts.diary.visits.get(id) == visit_after(before, change, now, id)
  }
}

spec fn visit_after(office: Office, change: Change, now: Moment, id: JobId) -> Visit? {
  match change {
    :book(named, visit) if named == id => visit
    :cancel_visit(named) | :reopen(named) if named == id => none
    :finish(named, _, given_time) if named == id => visit_kept(office, id, given_time else now)
    :join(plan) if id == (plan.jobs.first() else office.desk.jobs.size) =>
      office.contacts.diary.merger(office.desk, plan, now).kept
    :join(plan) if plan.jobs.has(id) => none
    else => office.contacts.diary.visits.get(id)
  }
}

// A visit only outlasts a repair that failed, and only if it starts after that repair's time.
spec fn visit_kept(office: Office, id: JobId, repaired_at: Moment) -> Visit? {
  visit = try office.contacts.diary.visits.get(id)
  if has_later_report(office.desk, id, repaired_at) and visit.start > repaired_at {
    visit
  } else {
    none
  }
}

pub proof fn no_answer_is_made_up(before: Office, change: Change, now: Moment, after: Office) {
  require becomes(before, change, now, after)

  // No answer to a visit outlasts its tenant's name.
  claim every ask: Ask {
    if is_renamed(before.building, after.building, ask.home) {
      after.contacts.diary.answer_to(ask) is none
    }
  }

  // Nothing makes an answer or gives it another time, apart from the clerk's marks, which
  // only_the_clerk_marks covers.
  claim if change is not :answer(_, _) | :mark_called_off(_) {
    every ask: Ask {
      every answer: Answer {
        after.contacts.diary.has(ask, answer) == stands_after(before, change, now, ask, answer)
      }
    }
  }
}

spec fn stands_after(
  office: Office,
  change: Change,
  now: Moment,
  ask: Ask,
  answer: Answer,
) -> Bool {
  diary = office.contacts.diary
  match change {
    :join(plan) if plan.jobs.has(ask.job) => plan.jobs.first() == ask.job
      and any job in plan.jobs { diary.has(Ask { ..ask, job }, answer) }
    :finish(id, _, given_time) if id == ask.job =>
      visit_kept(office, id, given_time else now) == ask.visit and diary.has(ask, answer)
    :reopen(id) if id == ask.job => false
    :set_access(access, true) if access.ask(ask.visit) == ask => false
    :set_home(address, home) if address == ask.home =>
      office.building.homes.get(address)?.tenant == home.tenant and diary.has(ask, answer)
    else => diary.has(ask, answer)
  }
}

pub proof fn no_home_is_left_waiting(before: Office, change: Change, now: Moment, after: Office) {
  require becomes(before, change, now, after)

  // A home that agreed goes on expecting the crew, whatever becomes of the visit, the job or the
  // tenant's name, until it's told, refuses or has had the visit. The clerk may also take its
  // Agreed back.
  claim every ask: Ask {
    is_taken_back(before.contacts.diary, change, ask)
      or after.contacts.diary.is_expected(ask) == is_expected_after(before, change, now, ask)
  }
}

spec fn is_expected_after(office: Office, change: Change, now: Moment, ask: Ask) -> Bool {
  diary = office.contacts.diary
  is_on = diary.visits.get(ask.job) == ask.visit
    and is_needed(office.building, office.desk, ask.job, ask.home)
  match change {
    :answer(named, some(:agreed)) if named == ask => true
    :answer(named, some(:refused)) | :mark_called_off(named) if named == ask => false
    :finish(id, _, given_time)
      if id == ask.job and is_on and ask.visit.start <= (given_time else now) => false
    :join(plan) if plan.jobs.has(ask.job) => plan.jobs.first() == ask.job
      and any job in plan.jobs { diary.is_expected(Ask { ..ask, job }) }
    else => diary.is_expected(ask)
  }
}

// The clerk clears a home's Agreed, or changes it to No answer.
spec fn is_taken_back(diary: Diary, change: Change, ask: Ask) -> Bool {
  change is :answer(named, none | some(:no_answer)) and named == ask and diary.has(ask, :agreed)
}
