// The job that's showing stays, with what's typed on it, while the desk changes.
import test_tabs { BrowserTab, css, open_tab }
import ../helpers { accept, go_to_jobs }

with test_tabs

fn showing(tab: BrowserTab) -> Text { tab.texts(css(".facts .badge"))[0] }

test "a job whose row wasn't clicked stays when it stops being the most pressing" {
  tab = open_tab("/")
  accept(tab, ["3B Wet ceiling"])
  go_to_jobs(tab)
  typed = [
    ("What was done", "Resealed the bath."), ("Repaired on", "2027-01-08"),
    ("Repaired at", "09:00"),
  ]
  for (field, text) in typed { tab.type(field, text) }
  tab.click("Take off 3B Wet ceiling, today 6:50 AM")
  expect showing(tab) == "Job 103" and tab.texts(css("#open-jobs .tile")) == ["102", "103", "104"]
  for (field, text) in typed { expect tab.value(field) == text }
}

test "a job whose row wasn't clicked stays when another tab opens a more pressing one" {
  (tab, other) = (open_tab("/"), open_tab("/"))
  go_to_jobs(tab)
  tab.type("What was done", "Rodded the stack.")
  accept(other, ["2B No heat"])
  expect tab.texts(css("#open-jobs .tile")) == ["105", "102", "103", "104"]
  expect showing(tab) == "Job 102" and tab.value("What was done") == "Rodded the stack."
}
