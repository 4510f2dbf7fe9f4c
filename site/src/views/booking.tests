import test_tabs { css, open_tab }
import ../helpers {
  book, choose, download_backup, facts, mark, open_first_job, open_job, open_tab_in,
  restore_in_another_browser, set_up, standing_of, to_call, visit_shown,
}

with test_tabs

test "a time is refused, with the reason, unless its end is after its start and still to come" {
  tab = open_tab("/")
  refused = [
    ("15:00", "13:00", "The visit has to end after it starts."),
    ("13:00", "13:00", "The visit has to end after it starts."),
    ("08:00", "09:00", "That time has already passed."),
    ("13:00", "", "Say when the visit ends."),
    ("", "15:00", "Say when the visit starts."),
  ]
  for (start, end, reason) in refused {
    book(tab, 102, 11, start, end)
    expect tab.texts(css("#booking [role=alert]")) == [reason]
    expect visit_shown(tab) == [] and tab.is_disabled("Undo")
  }

  tab.type("Day", "")
  tab.click("Book visit")
  expect tab.texts(css("#booking [role=alert]")) == ["Choose the day of the visit."]
  book(tab, 102, 11, "08:00", "10:00")
  expect visit_shown(tab) == ["today 8:00 AM to 10:00 AM"]
  expect tab.count(css("#booking [role=alert]")) == 0
}

test "a visit that ends after the deadline is marked, and the deadline stays as it was" {
  tab = open_tab("/")
  book(tab, 102, 13, "07:00", "08:30")
  expect visit_shown(tab) == ["Wed Jan 13, 7:00 AM to 8:30 AM"]
  book(tab, 102, 13, "07:00", "08:31")
  expect visit_shown(tab) == ["Wed Jan 13, 7:00 AM to 8:31 AM After the deadline"]
  expect facts(tab) == "Job 102 Routine due Wed Jan 13, 8:30 AM"
}

test "a visit can be canceled, undone and reloaded, and the form follows it" {
  tab = open_tab("/")
  book(tab, 102, 12, "10:00", "11:00")
  tab.click("Cancel visit")
  expect visit_shown(tab) == [] and tab.value("Day") == "2027-01-11" and tab.value("End") == ""
  tab.click("Undo")
  expect ["Day", "Start", "End"].map(field => tab.value(field)) == ["2027-01-12", "10:00", "11:00"]
  tab.reload()
  open_job(tab, 103)
  expect visit_shown(tab) == []
  open_job(tab, 102)
  expect visit_shown(tab) == ["tomorrow 10:00 AM to 11:00 AM"]
}

test "a finished job can't be booked, and has no visit when it's reopened" {
  tab = open_tab("/")
  book(tab, 102, 12, "10:00", "11:00")
  tab.click("Mark finished")
  expect tab.count(css("#booking")) == 0
  tab.click("It didn't hold: reopen")
  expect visit_shown(tab) == [] and tab.is_visible("Book visit")
}

test "the clerk's own building is booked in local time" {
  tab = open_tab_in("Asia/Tokyo")
  set_up(tab, "Birch House")
  open_first_job(tab)

  // It's 6:00 in the evening there.
  tab.type("Start", "17:00")
  tab.type("End", "18:00")
  tab.click("Book visit")
  expect tab.is_visible("That time has already passed.")
  tab.type("End", "18:05")
  tab.click("Book visit")
  expect visit_shown(tab) == ["today 5:00 PM to 6:05 PM"]
}

test "a desk or a backup from before there were visits opens with nothing booked" {
  tab = open_tab("/")
  choose(tab, "Skip to tomorrow morning")
  (saved, backup) = (tab.stored(:local, "repairs-desk") else "", download_backup(tab))
  diary = `,"diary":{"slots":[],"replies":[]}`
  expect saved.contains(diary) and backup.contains(diary)

  tab.store(:local, "repairs-desk", saved.replace(diary, ""))
  tab.reload()
  other = restore_in_another_browser(backup.replace(diary, ""))
  for it in [tab, other] {
    expect it.has_text(css("#where"), "Tuesday") and to_call(it) == ""
    expect standing_of(it, 102) == "Not booked"
  }
}

test "two tabs can work on one visit, and each sees what the other has done" {
  (tab, other) = (open_tab("/"), open_tab("/"))
  book(tab, 102, 12, "10:00", "11:00")
  mark(other, "1A", "Agreed")
  tab.type("Answer from 3A for job 102", "Agreed")
  expect standing_of(other, 102) == "Ready"
  book(tab, 102, 12, "14:00", "15:00")
  expect other.value("Start") == "14:00" and standing_of(other, 102) == "Waiting, 0 of 2 agreed"
  mark(other, "1A", "Done")
  book(tab, 102, 12, "10:00", "11:00")
  expect to_call(other) == "1A"
}

test "a visit on the last day that can be typed doesn't spoil what's saved" {
  tab = open_tab_in("America/Los_Angeles")
  set_up(tab, "Birch House")
  open_first_job(tab)
  tab.type("Day", "9999-12-31")
  tab.type("Start", "22:00")
  tab.type("End", "23:00")
  tab.click("Book visit")
  tab.reload()
  expect tab.count(css("#unreadable")) == 0
  open_job(tab, 101)
  expect visit_shown(tab) == ["Fri Dec 31, 9999, 10:00 PM to 11:00 PM After the deadline"]
}
