// Saying when a repair was really done. The sample opens on Monday, January 11, at 9:00.
import test_tabs { BrowserTab, css, open_tab, wait }
import ../helpers {
  download_backup, finish_at, go_to_reports, log_message, open_first_job, open_job, open_tab_in,
  pick, restore_in_another_browser, set_up, to_call, to_say,
}

with test_tabs

fn repair_shown(tab: BrowserTab) -> List<Text> { tab.texts(css(".detail .notice p")) }

fn refusal(tab: BrowserTab) -> List<Text> { tab.texts(css(".finish [role=alert]")) }

// The label and the title of a waiting report's first option.
fn first_option(tab: BrowserTab, report: Str) -> List<Text> {
  go_to_reports(tab)
  pick(tab, report)
  [tab.texts(css(".option .kind"))[0], tab.texts(css(".option strong"))[0]]
}

test "Friday's repair keeps its time, so Monday's report says that it failed" {
  set_time_limit(120s)
  tab = open_tab("/")
  open_job(tab, 102)
  tab.type("What was done", "Cleared the stack.")
  finish_at(tab, "2027-01-08", "15:00")
  expect tab.texts(css("#where")) == ["Alder Court (sample) · Monday, Jan 11, 9:01 AM"]
  other = restore_in_another_browser(download_backup(tab))
  tab.reload()
  for it in [tab, other] {
    open_job(it, 102)
    expect repair_shown(it) == ["Repaired Fri Jan 8, 3:00 PM. Cleared the stack."]
    expect it.texts(css("#picked small")) == ["finished Fri Jan 8, 3:00 PM"]
  }

  expect to_call(tab) == "1A 3A"
  for home in ["1A", "3A"] {
    expect to_say(tab, home)
      == ["Job 102 is finished. Check that the trouble (slow drain) has gone."]
  }

  expect first_option(tab, "1A Slow drain") == ["Failed repair", "Job 102: Blockage on Stack A"]
  tab.click(css("#settle"))
  open_job(tab, 102)
  expect tab.texts(css(".facts .deadline")) == ["due Wed Jan 13, 8:30 AM"]
  expect tab.texts(css(".failure"))
    == ["The repair of Fri Jan 8, 3:00 PM didn't hold. Cleared the stack."]
  expect to_call(tab) == "1A 3A"
  for home in ["1A", "3A"] { expect to_say(tab, home)[0].starts_with("Apologize") }
}

test "blank fields date a repair now, and a report of its own minute is Already repaired" {
  set_time_limit(120s)
  tab = open_tab("/")
  cases = [
    ("", "", "Repaired today 9:00 AM.", "Already repaired"),
    ("2027-01-11", "08:10", "Repaired today 8:10 AM.", "Already repaired"),
    ("2027-01-11", "08:09", "Repaired today 8:09 AM.", "Failed repair"),
  ]
  for (day, clock, shown, label) in cases {
    open_job(tab, 102)
    expect tab.value("Repaired on") == "" and tab.value("Repaired at") == ""
    finish_at(tab, day, clock)
    expect repair_shown(tab) == [shown]
    expect first_option(tab, "1A Slow drain") == [label, "Job 102: Blockage on Stack A"]
    tab.click("Undo")
  }
}

test "a time that can't be right is refused, with the reason, and what's typed is kept" {
  set_time_limit(120s)
  tab = open_tab("/")
  open_job(tab, 104)
  tab.type("What was done", "Bled the radiator.")
  too_early = "That's before the job's first report, which came in Fri Jan 8, 11:00 AM."
  refused = [
    ("2027-01-11", "", "Give the time of the repair too, or leave both blank."),
    ("", "08:00", "Give the day of the repair too, or leave both blank."),
    ("2027-01-11", "09:01", "That time is still to come."),
    ("2027-01-08", "10:59", too_early),
    ("9999-12-31", "23:59", "That time is still to come."),
    ("1027-01-08", "15:00", too_early),
  ]
  for (day, clock, reason) in refused {
    finish_at(tab, day, clock)
    expect refusal(tab) == [reason] and tab.is_disabled("Undo")
    expect tab.texts(css("#open-jobs .tile")).has("104")
    expect ["What was done", "Repaired on", "Repaired at"].map(field => tab.value(field))
      == ["Bled the radiator.", day, clock]
  }

  finish_at(tab, "2027-01-08", "11:00")
  expect repair_shown(tab) == ["Repaired Fri Jan 8, 11:00 AM. Bled the radiator."]
  tab.click("Undo")
  finish_at(tab, "2027-01-11", "09:00")
  expect repair_shown(tab) == ["Repaired today 9:00 AM."]
}

test "a half-typed day or time isn't taken for a blank one" {
  set_time_limit(120s)
  tab = open_tab("/")
  open_job(tab, 104)
  finish_at(tab, "2027-01-12", "08:00")
  expect refusal(tab) == ["That time is still to come."]

  // The field objects to a short year itself, so the form's last reason mustn't linger.
  finish_at(tab, "0027-01-08", "")
  expect refusal(tab) == [] and tab.count(css(".finish input:invalid")) == 1
  expect tab.is_disabled("Undo") and tab.value("Repaired on") == "0027-01-08"
  for (job, field) in [(102, "Repaired on"), (103, "Repaired at")] {
    open_job(tab, job)
    tab.press_in(field, "8")
    tab.click("Mark finished")
    expect tab.is_disabled("Undo") and tab.count(css(".finish input:invalid")) == 1
  }
}

test "the Finished list and the apology go by the times that were given" {
  set_time_limit(120s)
  tab = open_tab("/")
  for (job, day, clock) in [(104, "10", "10:00"), (103, "08", "09:00"), (102, "07", "09:00")] {
    open_job(tab, job)
    finish_at(tab, "2027-01-{day}", clock)
  }

  expect tab.texts(css("#finished-jobs .tile")) == ["104", "103", "101", "102"]
  expect first_option(tab, "3B Wet ceiling") == ["Failed repair", "Job 103: Leak in 4B"]
  tab.click(css("#settle"))
  expect to_call(tab) == "4B 3B 1A 3A 4A"
  expect to_say(tab, "4B")[0].starts_with("Apologize that the repair didn't hold")
  expect to_say(tab, "3B")[0]
    == "Say that their report (wet ceiling) is on job 103, due tomorrow 6:50 AM."
}

test "a reopened job's repair has to come after the one that failed" {
  set_time_limit(120s)
  tab = open_tab("/")
  open_job(tab, 101)
  tab.click("It didn't hold: reopen")
  for (day, clock) in [("2027-01-06", "09:00"), ("2027-01-07", "14:30")] {
    finish_at(tab, day, clock)
    expect refusal(tab)
      == ["It has to be after the repair of Thu Jan 7, 2:30 PM, which didn't hold."]
  }

  finish_at(tab, "2027-01-08", "16:00")
  expect repair_shown(tab) == ["Repaired Fri Jan 8, 4:00 PM."]
  expect tab.texts(css(".failure"))
    == ["The repair of Thu Jan 7, 2:30 PM didn't hold. Replaced the breaker on the landing."]
  title = "Job 101: Wiring fault on Circuit 2"
  expect first_option(tab, "2D Dead outlet") == ["Failed repair", title]
  tab.click("Undo")
  open_job(tab, 101)
  finish_at(tab, "2027-01-10", "10:00")
  expect first_option(tab, "2D Dead outlet") == ["Already repaired", title]
}

test "a typed time stays with its job, and is judged by what another tab has done meanwhile" {
  (tab, other) = (open_tab("/"), open_tab("/"))
  open_job(tab, 103)
  tab.type("Repaired on", "2027-01-08")
  open_job(tab, 102)
  expect tab.value("Repaired on") == ""
  tab.type("Repaired on", "2027-01-06")
  tab.type("Repaired at", "10:00")
  open_job(other, 102)
  other.click("Take off 1A Slow drain, Wed Jan 6, 8:30 AM")
  tab.click("Mark finished")
  expect refusal(tab) == ["That's before the job's first report, which came in Wed Jan 6, 1:05 PM."]
}

// The wait gives the job's report some seconds, which the page doesn't show.
fn own_job(zone: Str, received_on: Str?) -> BrowserTab {
  tab = open_tab_in(zone)
  set_up(tab, "Birch House")
  wait(10s)
  open_first_job(tab, received_on: received_on)
  tab
}

test "the clerk's own repairs are in local time, and their 30 days run from it" {
  set_time_limit(120s)
  tab = own_job(each("Asia/Kolkata", "America/Los_Angeles"), "2027-01-20")
  finish_at(tab, "2027-01-31", "15:00")
  expect repair_shown(tab) == ["Repaired Sun Jan 31, 3:00 PM."]
  log_message(tab, "No power in 2C")
  expect first_option(tab, "2C No power") == ["Failed repair", "Job 101: Wiring fault in 2C"]

  for _ in 0..2 { tab.click("Undo") }
  open_job(tab, 101)
  finish_at(tab, "2027-01-28", "15:00")
  log_message(tab, "No power in 2C")
  expect first_option(tab, "2C No power") == ["Separate fault", "New job: Wiring fault in 2C"]
  expect tab.count(css(".option")) == 1
}

test "on the real clock, the minute that a report came in will do, and the next is still to come" {
  set_time_limit(120s)
  tab = own_job("Asia/Tokyo", none)
  finish_at(tab, "2027-03-01", "18:01")
  expect refusal(tab) == ["That time is still to come."]
  finish_at(tab, "2027-03-01", "17:59")
  expect refusal(tab) == ["That's before the job's first report, which came in today 6:00 PM."]
  finish_at(tab, "2027-03-01", "18:00")
  expect repair_shown(tab) == ["Repaired today 6:00 PM."]
}

test "a time that the clocks skipped is refused, and one that they repeated is kept" {
  set_time_limit(120s)
  tab = own_job("America/New_York", "2026-03-01")
  finish_at(tab, "2026-03-08", "02:30")
  expect refusal(tab) == ["There was no such time that day, since the clocks went forward."]
  finish_at(tab, "2026-11-01", "01:30")
  expect repair_shown(tab) == ["Repaired Sun Nov 1, 2026, 1:30 AM."]
}

test "a report from its repair's own minute gets the apology, whatever its seconds" {
  set_time_limit(120s)
  tab = own_job("UTC", none)
  finish_at(tab, "2027-03-01", "09:00")
  expect repair_shown(tab) == ["Repaired today 9:00 AM."]
  tab.click("It didn't hold: reopen")
  expect to_call(tab) == "2C" and to_say(tab, "2C")[0].starts_with("Apologize")
}

test "a report from a repair's own minute is Already repaired, and the next minute's isn't" {
  set_time_limit(120s)
  tab = own_job("UTC", none)
  tab.click("Mark finished")
  wait(20s)
  log_message(tab, "No power in 2C")
  expect tab.texts(css(".option .kind")) == ["Separate fault", "Already repaired"]
  tab.click("Undo")
  wait(40s)
  log_message(tab, "No power in 2C")
  expect tab.texts(css(".option .kind")) == ["Failed repair"]
}
