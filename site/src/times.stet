// Times as the clerk reads them, by the desk's clock.
import locale
import time
import ./rules/diary { Visit }
import ./rules/office { Office }
import ./state

pub fn day_of(at: Moment) -> time.Date {
  locale.local_date(at, zone: state.time_zone) else time.date(at)
}

// By that office's own clock, which isn't the desk's if it has been put away.
pub fn today_at(office: Office) -> time.Date {
  now = office.practice_time else Clock.now()
  locale.local_date(now, zone: state.zone_of(office)) else time.date(now)
}

// The time of day, without its seconds.
pub fn minute_of(at: Moment) -> time.TimeOfDay? {
  local = time.time_of_day(at + try locale.utc_offset(at, zone: state.time_zone))
  time.TimeOfDay.of(local.hour, local.minute, 0)
}

pub fn moment_at(day: time.Date?, minute: time.TimeOfDay?) -> Moment? {
  locale.moment_at(try day, try minute, zone: state.time_zone)
}

// This is none for a time that the clocks skipped, which moment_at would move forward.
pub fn exact_moment_at(day: time.Date?, minute: time.TimeOfDay?) -> Moment? {
  at = try moment_at(day, minute)
  if day_of(at) == day and minute_of(at) == minute { at } else { none }
}

fn clock(at: Moment) -> Text { locale.moment_time(at, zone: state.time_zone) }

// Such as "today 6:50 AM" or "Thu Jan 14, 4:20 PM". The year is given unless it's this one.
pub fn label(at: Moment) -> Text {
  if nearby_day(at) is some(word) { "{word} {clock(at)}" } else { "{date_of(at)}, {clock(at)}" }
}

// Such as "today at 9:03 AM".
pub fn day_and_time(at: Moment) -> Text { "{nearby_day(at) else date_of(at)} at {clock(at)}" }

fn nearby_day(at: Moment) -> Text? {
  match time.days_between(day_of(state.now), day_of(at)) {
    -1 => "yesterday"
    0 => "today"
    1 => "tomorrow"
    else => none
  }
}

fn date_of(at: Moment) -> Text {
  (day, today) = (day_of(at), day_of(state.now))
  date = locale.date(day, if day.year == today.year { :month_and_day } else { :medium })
  "{locale.date(day, :short_weekday)} {date}"
}

// Such as "today 1:00 PM to 3:00 PM".
pub fn span(visit: Visit) -> Text { "{label(visit.start)} to {clock(visit.end)}" }

// Such as "Monday, January 11, 2027".
pub fn full_date(day: time.Date) -> Text { locale.date(day, :full) }

pub fn now_label() -> Text {
  day = day_of(state.now)
  "{locale.date(day, :weekday)}, {locale.date(day, :month_and_day)}, {clock(state.now)}"
}

pub fn deadline(due: Moment) -> Text {
  if due < state.now { "overdue since {label(due)}" } else { "due {label(due)}" }
}
