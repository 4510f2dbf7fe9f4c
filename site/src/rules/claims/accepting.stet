// Which changes are accepted, and what it means for one to be.
part of office

// The change is accepted, and turns `before` into `after`. `now` is the time on the desk's clock,
// whatever the real time may be. The claims in this folder needn't cover a change that's refused,
// since Office.apply claims that it leaves everything as it was.
spec fn becomes(before: Office, change: Change, now: Moment, after: Office) -> Bool {
  any real_time: Moment {
    now == (before.practice_time else real_time)
      and applied(before, change, real_time) is some(result)
      and identical(result, after)
  }
}

// Only claims call this. It isn't a spec function, since one of those can't rely on a call that
// edits.
fn applied(office: Office, change: Change, real_time: Moment) -> Office? {
  var after = office
  after.apply(change, real_time) catch _ { return none }
  after
}

// The changes that are accepted. Any other was meant for a desk that has since moved on.
spec fn fits(office: Office, change: Change, now: Moment) -> Bool {
  (building, desk) = (office.building, office.desk)
  match change {
    :receive(report) => building.homes.has(report.home)
    :correct(id, seen, report) =>
      building.homes.has(report.home) and desk.is_waiting(id) and desk.entries[id].report == seen
    :hold(id, _) => desk.is_waiting(id)
    :return_to_inbox(id) => id < desk.entries.size
    :join(plan) => desk.accepts(plan) and building.has_part(plan.part)
    :finish(id, _, none) => desk.is_open(id)
    :finish(id, _, some(at)) => desk.is_open(id) and dating.is_possible(desk, id, at, now)
    :reopen(id) => id < desk.jobs.size and not desk.is_open(id)
    :book(id, visit) =>
      desk.is_open(id) and desk.entries.any(it => it.place == :job(id)) and visit.end > now
    :cancel_visit(id) => office.contacts.diary.visits.has(id)
    :set_home(address, home) => building.homes.has(address) and every service: Service {
      if home.line(service) is some(line) {
        building.has_line(service, line) or building.line_of(address, service) == line
      }
    }
    :mark_told(_, _) | :mark_called_off(_) | :set_access(_, _) | :answer(_, _) => true
    :skip_to_morning => true
  }
}

// Whatever the model connects to a waiting report, the desk lets the clerk open a job on it or join
// one. That covers every suggestion, whatever is unticked from it.
pub proof fn connected_plans_are_accepted(office: Office, plan: Plan, id: ReportId) {
  require office.is_whole() and office.desk.accepts(plan) and plan.reports.has(id)
  require trace.connects(office.building, plan.part, office.desk.entries[id].report)
  claim every now: Moment { fits(office, :join(plan), now) }
}
