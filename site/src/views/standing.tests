// How a job's standing follows its visit and its homes' answers.
import test_tabs { css, open_tab, wait }
import ../helpers {
  accept, book, book_105, choose, download_backup, facts, go_to_calls, go_to_reports, mark,
  open_first_job, restore_in_another_browser, set_up, standing_of, to_call, to_say, visit_shown,
}

with test_tabs

test "a job waits for its homes, is blocked by a refusal, and is Ready once that's changed" {
  set_time_limit(120s)
  tab = open_tab("/")
  book_105(tab)
  expect standing_of(tab, 105) == "Waiting, 0 of 4 agreed"
  expect facts(tab) == "Job 105 Urgent due today 7:20 PM"
  for _ in 0..2 { mark(tab, "5D", "No answer") }
  expect tab.value(css("#access select[aria-label*='5D']")) == "no_answer"
  for home in ["2B", "4D", "5C"] { mark(tab, home, "Agreed") }
  expect standing_of(tab, 105) == "Waiting, 3 of 4 agreed"
  mark(tab, "5D", "Refused")
  expect to_call(tab) == "2B 4D 5C" and standing_of(tab, 105) == "Blocked by 5D"
  go_to_calls(tab)
  tab.type("Answer from 5D for job 105", "Agreed")
  expect standing_of(tab, 105) == "Ready"
  tab.reload()
  expect standing_of(tab, 105) == "Ready"

  other = restore_in_another_browser(download_backup(tab))
  expect standing_of(other, 105) == "Ready"
}

test "the access list gives the time and each answer, and clearing one asks again" {
  tab = open_tab("/")
  book(tab, 102, 13, "07:00", "08:31")
  for home in ["3A", "1A"] { tab.type("Answer from {home} for job 102", "Refused") }
  expect standing_of(tab, 102) == "Blocked by 1A and 3A" and to_call(tab) == ""
  time = "Wed Jan 13, 7:00 AM to 8:31 AM After the deadline"
  expect tab.texts(css("#access .visit-time")) == [time, time]
  expect tab.value("Answer from 3A for job 102") == "refused"
  tab.type("Answer from 3A for job 102", "Not asked")
  expect to_call(tab) == "3A" and standing_of(tab, 102) == "Blocked by 1A"
  tab.click("Cancel visit")
  expect standing_of(tab, 102) == "Not booked"
}

test "a new urgency and deadline are news on a booked job, but its answers stand" {
  tab = open_tab("/")
  book(tab, 103, 13, "10:00", "12:00")
  mark(tab, "4B", "Agreed")
  expect standing_of(tab, 103) == "Ready"
  go_to_reports(tab)
  accept(tab, ["3B Wet ceiling"])
  expect standing_of(tab, 103) == "Waiting, 1 of 2 agreed"
  expect visit_shown(tab) == ["Wed Jan 13, 10:00 AM to 12:00 PM After the deadline"]
  go_to_calls(tab)
  expect to_say(tab, "4B")
    == ["Say that their report (leaking pipe) is on job 103, due tomorrow 6:50 AM."]
}

test "a visit that has passed says so, whatever was answered, until it's moved" {
  tab = open_tab("/")
  book(tab, 102, 11, "10:00", "11:00")
  mark(tab, "1A", "Agreed")
  mark(tab, "3A", "Refused")
  choose(tab, "Skip to tomorrow morning")
  expect standing_of(tab, 102) == "Visit passed"
  book(tab, 102, 12, "14:00", "16:00")
  expect standing_of(tab, 102) == "Waiting, 0 of 2 agreed"
}

test "on the real clock, a visit passes at its end, with nothing pressed" {
  tab = open_tab("/")
  wait(7s)
  tab.reload()
  set_up(tab, "Birch House")
  open_first_job(tab)
  tab.type("Start", "08:00")
  tab.type("End", "09:02")
  tab.click("Book visit")
  wait(100s)
  expect tab.texts(css("#booking .standing")) == ["Waiting, 0 of 1 agreed"]
  wait(14s)
  expect tab.texts(css("#booking .standing")) == ["Visit passed"]
}
