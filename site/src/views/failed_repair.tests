// Finishing a job with a repair from before one of its reports. The sample opens on Monday,
// January 11, at 9:00.
import test_tabs { BrowserTab, css, open_tab }
import ../helpers {
  accept, book, book_105, choose, facts, finish_at, go_to_reports, log_message, mark, open_job,
  standing_of, to_call, to_say, visit_shown,
}

with test_tabs

fn failures(tab: BrowserTab) -> List<Text> { tab.texts(css(".failure")) }

fn finish_103_on_friday(tab: BrowserTab) {
  open_job(tab, 103)
  tab.type("What was done", "Resealed the bath.")
  finish_at(tab, "2027-01-08", "09:00")
}

const bath_failed = "The repair of Fri Jan 8, 9:00 AM didn't hold. Resealed the bath."

test "Friday's repair leaves Monday's report open, whichever the clerk deals with first" {
  set_time_limit(120s)
  tab = open_tab("/")
  if each(true, false) {
    accept(tab, ["3B Wet ceiling"])
    finish_103_on_friday(tab)
    expect tab.is_visible(
      "Job 103 stays open, since 3B reported trouble after that repair. The repair is on record as failed."
    )
  } else {
    finish_103_on_friday(tab)
    go_to_reports(tab)
    accept(tab, ["3B Wet ceiling"])
    open_job(tab, 103)
  }

  expect facts(tab) == "Job 103 Urgent due tomorrow 6:50 AM"
  expect tab.texts(css("#picked .badge")) == ["2 reports", "Urgent", "Reopened", "Not booked"]
  expect failures(tab) == [bath_failed] and to_call(tab) == "4B 3B"
  expect tab.texts(css(".script")) == [
    "Apologize that the repair didn't hold (leaking pipe). Job 103 is open again, due tomorrow 6:50 AM.",
    "Ask for access for job 103, due tomorrow 6:50 AM. The fault is likely in their apartment.",
    "Say that their report (wet ceiling) is on job 103, due tomorrow 6:50 AM.",
    "Ask for access for job 103, due tomorrow 6:50 AM.",
  ]
}

test "after a failed repair the form is blank for the next, and one Undo takes back each" {
  set_time_limit(120s)
  tab = open_tab("/")
  accept(tab, ["3B Wet ceiling"])
  finish_103_on_friday(tab)
  expect ["What was done", "Repaired on", "Repaired at"].all(field => tab.value(field) == "")
  tab.click("Mark finished")
  expect tab.texts(css(".detail .notice p")) == ["Repaired today 9:02 AM."]
  expect failures(tab) == [bath_failed]
  for _ in 0..2 { tab.click("Undo") }
  expect facts(tab) == "Job 103 Urgent due tomorrow 6:50 AM" and failures(tab) == []
  expect tab.texts(css("#job-reports strong")) == ["4B Leaking pipe", "3B Wet ceiling"]
}

test "Monday's sparks keep their crew and their visit when Friday's repair is put on record" {
  set_time_limit(120s)
  tab = open_tab("/")
  open_job(tab, 101)
  tab.click("It didn't hold: reopen")
  log_message(tab, "Sparks from the outlet in 2C")
  tab.click("Add to job 101")
  book(tab, 101, 11, "10:00", "11:00")
  for home in ["2A", "2C", "2D"] { mark(tab, home, "Agreed") }
  open_job(tab, 101)
  finish_at(tab, "2027-01-08", "16:00")
  expect facts(tab) == "Job 101 Emergency due today 1:01 PM"
  expect standing_of(tab, 101) == "Ready" and visit_shown(tab) == ["today 10:00 AM to 11:00 AM"]
  expect failures(tab) == [
    "The repair of Thu Jan 7, 2:30 PM didn't hold. Replaced the breaker on the landing.",
    "The repair of Fri Jan 8, 4:00 PM didn't hold.",
  ]
  expect to_call(tab) == "2D 2A 2C"
  expect tab.texts(css(".script")) == [
    "Apologize that the repair didn't hold (dead outlet). Job 101 is open again, due today 1:01 PM.",
    "Apologize that the repair didn't hold (flickering lights). Job 101 is open again, due today 1:01 PM.",
    "Say that their report (sparks or burning) is on job 101, due today 1:01 PM.",
  ]
}

test "a visit that had begun by the failed repair is over, so access is asked for again" {
  set_time_limit(120s)
  tab = open_tab("/")
  book(tab, 104, 11, "10:00", "11:00")
  mark(tab, "4A", "Agreed")
  choose(tab, "Skip to tomorrow morning")
  log_message(tab, "No heat in 4A")
  expect tab.texts(css(".option.chosen .kind")) == ["Duplicate"]
  tab.click("Add to job 104")
  open_job(tab, 104)
  finish_at(tab, "2027-01-11", "10:40")
  expect facts(tab) == "Job 104 Urgent due tomorrow 9:00 AM"
  expect standing_of(tab, 104) == "Not booked" and to_call(tab) == "4A"
  expect to_say(tab, "4A") == [
    "Apologize that the repair didn't hold (no heat). Job 104 is open again, due tomorrow 9:00 AM.",
    "Ask for access for job 104, due tomorrow 9:00 AM. The fault is likely in their apartment.",
  ]
}

test "a repair from its last report's own minute finishes a job, and one a minute sooner doesn't" {
  set_time_limit(120s)
  tab = open_tab("/")
  accept(tab, ["1A Slow drain"])
  open_job(tab, 102)
  finish_at(tab, "2027-01-11", "08:10")
  expect facts(tab) == "Job 102 Routine finished today 8:10 AM"
  tab.click("Undo")
  finish_at(tab, "2027-01-11", "08:09")
  expect facts(tab) == "Job 102 Routine due Wed Jan 13, 8:30 AM"
}

test "a visit that's kept has only the answers for its own time" {
  set_time_limit(120s)
  tab = open_tab("/")
  accept(tab, ["3B Wet ceiling"])
  book(tab, 103, 11, "13:00", "14:00")
  mark(tab, "4B", "Agreed")
  book(tab, 103, 11, "16:00", "17:00")
  mark(tab, "3B", "Refused")
  finish_103_on_friday(tab)
  expect standing_of(tab, 103) == "Blocked by 3B"
  book(tab, 103, 11, "13:00", "14:00")
  expect standing_of(tab, 103) == "Waiting, 0 of 2 agreed"
}

test "a job that an older page finished over a later report stays finished" {
  tab = open_tab("/")
  accept(tab, ["1A Slow drain"])
  open_job(tab, 102)
  finish_at(tab, "2027-01-11", "08:15")
  saved = tab.stored(:local, "repairs-desk") else ""
  tab.store(:local, "repairs-desk", saved.replace("2027-01-11T08:15", "2027-01-08T15:00"))
  tab.reload()
  accept(tab, ["2B No heat"])
  open_job(tab, 102)
  expect facts(tab) == "Job 102 Routine finished Fri Jan 8, 3:00 PM" and failures(tab) == []
}

test "a double click that records a failed repair doesn't go on to finish the job" {
  set_time_limit(120s)
  tab = open_tab("/")
  (width, height) = each((1400, 600), (1400, 1200), (390, 800))
  tab.resize(width, height)
  accept(tab, ["3B Wet ceiling"])
  open_job(tab, 103)
  tab.type("Repaired on", "2027-01-08")
  tab.type("Repaired at", "09:00")
  tab.double_click("Mark finished")
  expect facts(tab) == "Job 103 Urgent due tomorrow 6:50 AM" and failures(tab).size == 1
}

test "a visit that starts after a failed repair stays booked, even if it has since passed" {
  set_time_limit(120s)
  tab = open_tab("/")
  book_105(tab)
  mark(tab, "2B", "Agreed")
  choose(tab, "Skip to tomorrow morning")
  open_job(tab, 105)
  finish_at(tab, "2027-01-10", "21:00")
  expect tab.is_visible(
    "Job 105 stays open, since 4D and 5C reported trouble after that repair. The repair is on record as failed."
  )
  expect standing_of(tab, 105) == "Visit passed"
  expect visit_shown(tab) == ["yesterday 1:00 PM to 3:00 PM"] and to_call(tab) == "2B 4D 5C"
  expect tab.texts(css(".script")) == [
    "Apologize that the repair didn't hold (no heat). Job 105 is open again, overdue since yesterday 7:20 PM.",
    "Say that their report (no heat) is on job 105, overdue since yesterday 7:20 PM.",
    "Say that their report (no heat) is on job 105, overdue since yesterday 7:20 PM.",
  ]
}
