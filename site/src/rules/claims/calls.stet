// What a change may do to the record of what tenants were told, and of who agreed to a deadline.
part of office

pub proof fn only_the_clerk_marks(before: Office, change: Change, now: Moment, after: Office) {
  require becomes(before, change, now, after)

  // Only the clerk marks a tenant as told, or access as agreed. What a report's tenant was told is
  // forgotten when it's put on hold, or turns out to be another home's.
  claim if change is not :mark_told(_, _) {
    every id: ReportId {
      after.contacts.told.get(id)
        == if is_news_again(before.desk, change, id) { none } else { before.contacts.told.get(id) }
    }
  }

  // Marking a call or an agreement records just that one.
  claim match change {
    :mark_told(news, reports) => after.contacts.agreed == before.contacts.agreed
      and every id: ReportId {
        after.contacts.told.get(id)
          == if reports.has(id) { news } else { before.contacts.told.get(id) }
      }
    :mark_called_off(ask) => answers_only(before.contacts, after.contacts, ask, none)
      and not after.contacts.diary.is_expected(ask)
    :set_access(access, is_agreed) => sets_only(before.contacts, after.contacts, access, is_agreed)
    :answer(ask, answer) => answers_only(before.contacts, after.contacts, ask, answer)
    else => true
  }
}

spec fn is_news_again(desk: Desk, change: Change, id: ReportId) -> Bool {
  match change {
    :hold(held, _) => held == id
    :correct(corrected, _, report) =>
      corrected == id and desk.entries.get(id)?.report.home != report.home
    else => false
  }
}

spec fn sets_only(before: Contacts, after: Contacts, access: Access, is_agreed: Bool) -> Bool {
  after.has_access(access) == is_agreed and every other: Access {
    (other.home == access.home and other.terms.job == access.terms.job)
      or after.has_access(other) == before.has_access(other)
  }
}

// Agreeing or refusing replaces all that the home has said about that job. Nothing else changes.
spec fn answers_only(before: Contacts, after: Contacts, ask: Ask, answer: Answer?) -> Bool {
  is_final = answer is some(:agreed | :refused)
  after.diary.answer_to(ask) == answer
    and (every other: Ask {
      other == ask
        or after.diary.answer_to(other)
          == if is_final and other.home == ask.home and other.job == ask.job {
            none
          } else {
            before.diary.answer_to(other)
          }
    })
    and every home: Address {
      every terms: Terms {
        after.agreed.has((home, terms))
          == (before.agreed.has((home, terms))
            and not (is_final and home == ask.home and terms.job == ask.job))
      }
    }
}

pub proof fn a_new_name_ends_access(before: Office, change: Change, now: Moment, after: Office) {
  require becomes(before, change, now, after)

  // Whatever the change, no crew goes in on the word of a tenant whose name has left the home.
  claim every access: Access {
    if is_renamed(before.building, after.building, access.home) {
      not after.contacts.has_access(access)
    }
  }

  // Only that takes an agreement away unasked, and it leaves none for the old name to get back.
  claim if change is not :set_access(_, _) | :answer(_, _) {
    every home: Address {
      every terms: Terms {
        after.contacts.agreed.has((home, terms))
          == (before.contacts.agreed.has((home, terms))
            and not is_renamed(before.building, after.building, home))
      }
    }
  }
}
