// The saved record of the calls: what each tenant has been told, and what each has agreed to.
import json { Json }
import ./access { Access, Terms }
import ./building { Address }
import ./desk { Hold, JobId, ReportId }
import ./diary { Answer, Ask, Diary }

pub type News = held(Hold) | on_job(Terms) | repaired(job: JobId, at: Moment)
pub News is Json

// `agreed` has the homes that agreed to a job's deadline, and to no particular time.
pub type Contacts {
  pub readonly told: Map<ReportId, News> = Map(),
  pub readonly agreed: List<(Address, Terms)> = [],
  pub diary: Diary = Diary {},
}

pub Contacts is Json

pub fn Contacts.new() -> Contacts { Contacts {} }

// While a job is booked, its homes are asked for that visit, and not for the job's deadline.
pub fn Contacts.ask_for(self, access: Access) -> Ask? {
  access.ask(try @diary.visits.get(access.terms.job))
}

// Whether the home has said yes to whichever of those it's being asked for.
pub fn Contacts.counts_as_agreed(self, access: Access) -> Bool {
  ask = @ask_for(access) else return @has_access(access)
  @diary.answer_to(ask) == :agreed
}

// Whether the home has agreed to the job's deadline.
pub fn Contacts.has_access(self, access: Access) -> Bool {
  // An agreement only holds for the terms that it was made on.
  claim if result { @agreed.has((access.home, access.terms)) }

  @agreed.has((access.home, access.terms))
    and not @agreed.any(
      ((home, terms)) => home == access.home
        and terms.job == access.terms.job
        and terms != access.terms
    )
}

pub fn Contacts.set_access(edit self, access: Access, is_agreed: Bool) {
  // Access is agreed for one home and one job, on just these terms.
  claim every other: Access {
    @has_access(other)
      == if other.home == access.home and other.terms.job == access.terms.job {
        is_agreed and other.terms == access.terms
      } else {
        old @has_access(other)
      }
  }

  claim @told == old @told

  @agreed.retain(((home, terms)) => home != access.home or terms.job != access.terms.job)
  if is_agreed {
    @agreed.push((access.home, access.terms))
    @diary.withdraw(it => it.home == access.home and it.job == access.terms.job)
  }
}

// Once a home has agreed to a time or refused it, its agreement to the job's deadline is gone.
pub fn Contacts.answer(edit self, ask: Ask, answer: Answer?, now: Moment) {
  claim @told == old @told and @diary.answer_to(ask) == answer

  @diary.record(ask, answer, now)
  if answer is some(:agreed | :refused) {
    @agreed.retain(((home, terms)) => home != ask.home or terms.job != ask.job)
  }
}

// Nothing that the home has agreed to or refused counts any longer, for any job.
pub fn Contacts.withdraw_home(edit self, home: Address) {
  @agreed.retain(((other, _)) => other != home)
  @diary.withdraw(it => it.home == home)
}

pub fn Contacts.mark_told(edit self, news: News, reports: [ReportId]) {
  // A call only covers what was said on it.
  claim @agreed == old @agreed and every id: ReportId {
    @told.get(id) == if reports.has(id) { news } else { old @told.get(id) }
  }

  for id in reports { @told[id] = news }
}

// The report's tenant will be called again, whatever they've heard.
pub fn Contacts.mark_untold(edit self, id: ReportId) { _ = @told.swap_remove(id) }

pub fn Contacts.mark_called_off(edit self, ask: Ask) {
  claim @told == old @told and @agreed == old @agreed and not @diary.is_expected(ask)

  @diary.forget(ask)
}
