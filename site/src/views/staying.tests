// The job that's showing stays, with what's typed on it, while the desk changes.
import test_tabs { BrowserTab, css, open_tab }
import ../helpers { accept, book, finish_at, go_to_jobs, go_to_reports, open_job }

with test_tabs

fn showing(tab: BrowserTab) -> Text { tab.texts(css(".facts .badge"))[0] }

test "a job whose row wasn't clicked stays when it stops being the most pressing" {
  tab = open_tab("/")
  accept(tab, ["3B Wet ceiling"])
  go_to_jobs(tab)
  typed = [
    ("What was done", "Resealed the bath."), ("Repaired on", "2027-01-08"),
    ("Repaired at", "09:00"),
  ]
  for (field, text) in typed { tab.type(field, text) }
  tab.click("Take off 3B Wet ceiling, today 6:50 AM")
  expect showing(tab) == "Job 103" and tab.texts(css("#open-jobs .tile")) == ["102", "103", "104"]
  for (field, text) in typed { expect tab.value(field) == text }
}

test "a job whose row wasn't clicked stays when another tab opens a more pressing one" {
  (tab, other) = (open_tab("/"), open_tab("/"))
  go_to_jobs(tab)
  tab.type("What was done", "Rodded the stack.")
  accept(other, ["2B No heat"])
  expect tab.texts(css("#open-jobs .tile")) == ["105", "102", "103", "104"]
  expect showing(tab) == "Job 102" and tab.value("What was done") == "Rodded the stack."
}

type Arrival = by_its_row | by_the_tab | after_another_went

test "however a job came to be showing, it and all its fields outlast another tab's work" {
  set_time_limit(120s)
  (tab, other) = (open_tab("/"), open_tab("/"))
  match each(Arrival.by_its_row, Arrival.by_the_tab, Arrival.after_another_went) {
    :by_its_row => open_job(tab, 102)
    :by_the_tab => go_to_jobs(tab)
    :after_another_went => open_job(tab, 104)
  }

  open_job(other, 104)
  other.click("Take off 4A No heat, Fri Jan 8, 11:00 AM")
  typed = [
    ("Day", "2027-01-13"), ("Start", "07:00"), ("End", "08:00"),
    ("What was done", "Rodded the stack."), ("Repaired on", "2027-01-10"), ("Repaired at", "15:00"),
  ]
  for (field, text) in typed { tab.type(field, text) }
  for step in 0..7 {
    match step {
      0 => other.click("Undo")
      1 => {
        go_to_reports(other)
        accept(other, ["2B No heat", "1A Slow drain"])
      }
      2 => book(other, 102, 12, "10:00", "11:00")
      3 => finish_at(other, "2027-01-08", "15:00")
      4 => other.click("Cancel visit")
      5 => {
        other.click("Mark finished")
        expect showing(tab) == "Job 102" and tab.count(css(".detail form")) == 0
        other.click("It didn't hold: reopen")
      }
      else => other.click("Take off 1A Slow drain, Wed Jan 6, 8:30 AM")
    }

    expect showing(tab) == "Job 102"
    for (field, text) in typed { expect tab.value(field) == text }
  }
}

test "once the clerk has left, Jobs opens on the most pressing job again, unless one was picked" {
  tab = open_tab("/")
  go_to_jobs(tab)
  go_to_reports(tab)
  accept(tab, ["3B Wet ceiling"])
  go_to_jobs(tab)
  expect showing(tab) == "Job 103"
  open_job(tab, 104)
  go_to_reports(tab)
  go_to_jobs(tab)
  expect showing(tab) == "Job 104"
}

test "finishing a job picks it, and a home in the drawing leads to whatever there is about it" {
  set_time_limit(120s)
  tab = open_tab("/")
  go_to_jobs(tab)
  tab.click("Mark finished")
  go_to_reports(tab)
  go_to_jobs(tab)
  expect showing(tab) == "Job 102"
  presses = [
    ("2B", "Reports 8", "No heat in 2B"),
    ("4A", "Jobs 2", "Heating fault in 4A"),
    ("1B", "Building", "Apartment 1B"),
    ("2B", "Building", "Apartment 2B"),
  ]
  for (home, screen, subject) in presses {
    tab.click("Apartment {home}")
    expect tab.texts(css("[role=tab][aria-selected=true]")) == [screen]
    expect tab.texts(css("#subject")) == [subject]
  }
}
