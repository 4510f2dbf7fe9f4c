// Telling the homes that agreed to a visit that the crew won't be coming.
import test_tabs { css, open_tab }
import ../helpers {
  accept, book, book_105, choose, finish_at, go_to_calls, go_to_reports, make_calls, mark, open_job,
  rename, standing_of, to_call, to_say, visit_shown,
}

with test_tabs

const off_105 = "Say that the crew won't be coming for job 105, today 1:00 PM to 3:00 PM."
const check_104 = "Job 104 is finished. Check that the trouble (no heat) has gone."

test "a move is called off, and moving back restores the answer unless the home has been told" {
  set_time_limit(120s)
  tab = open_tab("/")
  book(tab, 103, 13, "10:00", "12:00")
  mark(tab, "4B", "Agreed")
  go_to_reports(tab)
  accept(tab, ["3B Wet ceiling"])
  book(tab, 103, 11, "16:00", "17:00")
  expect visit_shown(tab) == ["today 4:00 PM to 5:00 PM"]
  expect standing_of(tab, 103) == "Waiting, 0 of 2 agreed" and to_call(tab) == "4B 3B"
  off = "Say that the crew won't be coming for job 103, Wed Jan 13, 10:00 AM to 12:00 PM."
  news = "Say that their report (leaking pipe) is on job 103, due tomorrow 6:50 AM."
  expect to_say(tab, "4B")[..2] == [off, news] and not to_say(tab, "3B").has(off)

  book(tab, 103, 13, "10:00", "12:00")
  expect standing_of(tab, 103) == "Waiting, 1 of 2 agreed"
  expect to_call(tab) == "4B 3B" and to_say(tab, "4B") == [news]

  book(tab, 103, 11, "16:00", "17:00")
  go_to_calls(tab)
  tab.click("Done, 4B: {off}")
  book(tab, 103, 13, "10:00", "12:00")
  expect standing_of(tab, 103) == "Waiting, 0 of 2 agreed" and to_call(tab) == "4B 3B"
  expect to_say(tab, "4B") == [
    news,
    "Ask for access for job 103, Wed Jan 13, 10:00 AM to 12:00 PM. The fault is likely in their apartment.",
  ]
}

test "a home that's no longer needed is told, and so is each that agreed if the job is done early" {
  set_time_limit(120s)
  tab = open_tab("/")
  book_105(tab)
  make_calls(tab)
  open_job(tab, 105)
  tab.click("Take off 4D No heat, yesterday 10:05 PM")
  expect standing_of(tab, 105) == "Ready"
    and to_call(tab) == "4D"
    and to_say(tab, "4D") == [off_105]

  rename(tab, "5C", "Paul Novak")
  expect standing_of(tab, 105) == "Waiting, 2 of 3 agreed" and to_call(tab) == "4D 5C"
  expect to_say(tab, "5C") == ["Ask for access for job 105, today 1:00 PM to 3:00 PM."]

  open_job(tab, 105)
  tab.click("Mark finished")
  check = "Job 105 is finished. Check that the trouble (no heat) has gone."
  expect to_call(tab) == "2B 4D 5C 5D"
  expect tab.texts(css(".script")) == [off_105, check, off_105, off_105, check, off_105]

  choose(tab, "Skip to tomorrow morning")
  expect to_call(tab) == "2B 5C" and tab.texts(css(".script")) == [check, check]
}

test "a visit that had begun isn't called off when its job is finished, but is if the job goes" {
  tab = open_tab("/")
  book(tab, 104, 11, "09:00", "10:00")
  mark(tab, "4A", "Agreed")
  open_job(tab, 104)
  tab.click("Mark finished")
  expect to_call(tab) == "4A"
  expect to_say(tab, "4A") == [check_104]
  open_job(tab, 104)
  tab.click("It didn't hold: reopen")
  expect standing_of(tab, 104) == "Not booked"
  expect to_call(tab) == "4A" and to_say(tab, "4A")[0].starts_with("Apologize")

  for _ in 0..2 { tab.click("Undo") }
  expect standing_of(tab, 104) == "Ready"
  tab.click("Take off 4A No heat, Fri Jan 8, 11:00 AM")
  expect tab.texts(css("#open-jobs .tile")) == ["102", "103"] and to_call(tab) == "4A"
  expect to_say(tab, "4A")
    == ["Say that the crew won't be coming for job 104, today 9:00 AM to 10:00 AM."]
}

test "a repair that's marked after its visit has passed needs only the usual check" {
  tab = open_tab("/")
  book(tab, 104, 11, "10:00", "11:00")
  mark(tab, "4A", "Agreed")
  choose(tab, "Skip to tomorrow morning")
  open_job(tab, 104)
  finish_at(tab, "2027-01-11", "10:40")
  expect tab.is_visible("Repaired yesterday 10:40 AM.") and to_call(tab) == "4A"
  expect to_say(tab, "4A") == [check_104]
}

test "a visit that's under way is called off if the repair was done before it began" {
  set_time_limit(120s)
  tab = open_tab("/")
  book(tab, 104, 11, "08:00", "12:00")
  mark(tab, "4A", "Agreed")
  off = "Say that the crew won't be coming for job 104, today 8:00 AM to 12:00 PM."
  open_job(tab, 104)
  finish_at(tab, "2027-01-11", "08:00")
  expect to_call(tab) == "4A" and to_say(tab, "4A") == [check_104]
  tab.click("Undo")
  open_job(tab, 104)
  finish_at(tab, "2027-01-11", "07:59")
  expect to_call(tab) == "4A" and to_say(tab, "4A") == [off, check_104]
  choose(tab, "Skip to tomorrow morning")
  expect to_say(tab, "4A") == [check_104]
}

test "a call about a visit that's off comes before those about more urgent jobs" {
  tab = open_tab("/")
  accept(tab, ["2B No heat"])
  book(tab, 104, 14, "09:00", "11:00")
  tab.type("Answer from 4A for job 104", "Agreed")
  tab.click("Cancel visit")
  expect to_call(tab) == "4A 2B 4D 5C 5D"
  expect to_say(tab, "4A") == [
    "Say that the crew won't be coming for job 104, Thu Jan 14, 9:00 AM to 11:00 AM.",
    "Ask for access for job 104, due Fri Jan 15, 11:00 AM. The fault is likely in their apartment.",
  ]
}
