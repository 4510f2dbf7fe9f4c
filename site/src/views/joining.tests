// What becomes of a visit when a report joins its job, or jobs merge.
import test_tabs { BrowserTab, css, open_tab }
import ../helpers {
  book, book_105, go_to_reports, log_message, make_calls, mark, pick, standing_of, to_call, to_say,
  visit_shown,
}

with test_tabs

fn visits_in_outcome(tab: BrowserTab) -> List<Text> {
  tab.texts(css(".outcome dd:has(.visit-time)"))
}

test "an option gives the visit that its job keeps, marked by the deadline that it would have" {
  tab = open_tab("/")
  book(tab, 103, 13, "10:00", "12:00")
  expect visit_shown(tab) == ["Wed Jan 13, 10:00 AM to 12:00 PM"]
  go_to_reports(tab)
  expect visits_in_outcome(tab) == []
  pick(tab, "3B Wet ceiling")
  expect visits_in_outcome(tab) == ["Keeps Wed Jan 13, 10:00 AM to 12:00 PM After the deadline"]
}

test "jobs that merge keep the earlier visit with its answers, and the other is called off" {
  set_time_limit(120s)
  tab = open_tab("/")
  book_105(tab)
  make_calls(tab)
  book(tab, 104, 14, "09:00", "11:00")
  mark(tab, "4A", "Agreed")
  log_message(tab, "It's 1A. No heat.")
  expect tab.texts(css(".option.chosen strong")) == ["Wider job: Heating fault at the boiler"]
  expect visits_in_outcome(tab)
    == ["Keeps today 1:00 PM to 3:00 PM", "Cancels Thu Jan 14, 9:00 AM to 11:00 AM"]
  tab.click("Merge into job 104")

  expect standing_of(tab, 104) == "Waiting, 3 of 5 agreed"
  expect visit_shown(tab) == ["today 1:00 PM to 3:00 PM"]
  expect to_call(tab).starts_with("5D 4A ")
  expect tab.texts(css(".call:has(.asking) .tile")) == ["4A", "1A"]
  expect to_say(tab, "4A")[0]
    == "Say that the crew won't be coming for job 104, Thu Jan 14, 9:00 AM to 11:00 AM."
  expect to_say(tab, "5D")
    == ["Say that the crew won't be coming for job 105, today 1:00 PM to 3:00 PM."]

  // A home that came over with the visit knows it by its new job.
  book(tab, 104, 11, "16:00", "17:00")
  _ = to_call(tab)
  expect to_say(tab, "2B")[0]
    == "Say that the crew won't be coming for job 104, today 1:00 PM to 3:00 PM."

  for _ in 0..2 { tab.click("Undo") }
  expect standing_of(tab, 104) == "Ready"
  expect visit_shown(tab) == ["Thu Jan 14, 9:00 AM to 11:00 AM"]
  expect standing_of(tab, 105) == "Ready" and visit_shown(tab) == ["today 1:00 PM to 3:00 PM"]
}
