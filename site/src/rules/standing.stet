// How near an open job is to having its crew let in.
import ./access { access_for, need_for }
import ./building { Address, Building }
import ./desk { Desk }
import ./diary { Ask, Diary }
import ./summary { Summary }

pub type Standing =
  | not_booked
  | passed
  | blocked(by: List<Address>)
  | waiting(agreed: Size, needed: Size)
  | ready

pub fn of(building: Building, desk: Desk, diary: Diary, job: Summary, now: Moment) -> Standing {
  claim (result == :not_booked) == (diary.visits.get(job.id) is none)
  claim (result == :passed) == (diary.visits.get(job.id) is some(visit) and now >= visit.end)

  // It's Blocked by just the homes that it needs and that refused this time.
  claim if diary.visits.get(job.id) is some(visit) and now < visit.end {
    every home: Address {
      (result is :blocked(homes) and homes.has(home))
        == (need_for(building, desk, job, home) is not none
          and diary.has(Ask { home, job: job.id, visit }, :refused))
    }
  }

  claim if result is :blocked(homes) { not homes.is_empty() }

  // It's Ready just if every home that it needs has agreed to this very time.
  claim (result == :ready)
    == (diary.visits.get(job.id) is some(visit) and now < visit.end and every home: Address {
      need_for(building, desk, job, home) is none
        or (diary.has(Ask { home, job: job.id, visit }, :agreed)
          and not diary.has(Ask { home, job: job.id, visit }, :refused))
    })

  visit = diary.visits.get(job.id) else return :not_booked
  if visit.has_passed(now) { return :passed }
  needed = access_for(building, desk, job)
  refused = needed.filter(access => diary.answer_to(access.ask(visit)) == :refused)
  if not refused.is_empty() { return :blocked(refused.map(access => access.home)) }
  agreed = needed.count(access => diary.answer_to(access.ask(visit)) == :agreed)
  if agreed < needed.size { :waiting(agreed, needed.size) } else { :ready }
}
