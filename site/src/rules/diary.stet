// When the crew is booked for each job.
import json { Json }
import ./desk { JobId }

// The time of one visit by the crew.
pub data Slot is Json { start: Moment, end: Moment } where start < end

pub fn Slot.has_passed(self, now: Moment) -> Bool {
  claim result == (now >= @end)

  @end <= now
}

pub fn Slot.is_after(self, deadline: Moment) -> Bool {
  claim result == (@end > deadline)

  deadline < @end
}

// This is kept apart from the desk, which alone decides each job's urgency and deadline.
pub data Diary is Json { slots: Map<JobId, Slot> = Map() }
