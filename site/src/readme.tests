// The example in README.md, step by step.
import test_tabs { css, open_tab }
import ./helpers { facts, go_to_jobs, go_to_visits, make_calls, to_call, to_say }

with test_tabs

test "README.md's example goes from a waiting report to a visit that's Ready" {
  set_time_limit(120s)
  tab = open_tab("/")
  expect tab.texts(css("#subject")) == ["No heat in 2B"]
  expect tab.texts(css(".option strong"))[0] == "New job: Heating fault on Riser 2"
  tab.click("Open job 105 for 3 reports")

  expect to_call(tab) == "2B 4D 5C 5D"
  expect to_say(tab, "5D")[0].ends_with("The riser's air vent is in their apartment.")

  go_to_jobs(tab)
  expect facts(tab) == "Job 105 Urgent due today 7:20 PM"
  tab.type("Start", "13:00")
  tab.type("End", "15:00")
  tab.click("Book visit")
  expect tab.texts(css("#booking .standing")) == ["Waiting, 0 of 4 agreed"]

  expect to_call(tab) == "2B 4D 5C 5D"
  ask = "Ask for access for job 105, today 1:00 PM to 3:00 PM."
  for home in ["2B", "4D", "5C", "5D"] {
    expect to_say(tab, home).any(line => line.starts_with(ask))
  }

  make_calls(tab)
  expect to_call(tab) == ""

  go_to_visits(tab)
  expect tab.texts(css(".visit h3")) == ["Job 105: Heating fault on Riser 2"]
  expect facts(tab) == "Urgent due today 7:20 PM Ready"
  expect tab.texts(css(".visit li strong")) == ["2B No heat", "4D No heat", "5C No heat"]
  expect tab.texts(css(".visit td strong")) == ["5D", "2B", "4D", "5C"]
  expect tab.is_enabled("Print")
}
