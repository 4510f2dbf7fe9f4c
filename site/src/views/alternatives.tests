import test_tabs { BrowserTab, css, open_tab }
import ../helpers {
  drawn_for, go_to_building, go_to_reports, log_message, open_job, pick, put_on_hold, settle_monday,
  take_option, to_call, to_say, unsettled,
}

with test_tabs

test "a report on hold stays in sight, with its deadline" {
  tab = open_tab("/")
  put_on_hold(tab, "Tenant didn't answer")
  expect tab.texts(css("#on-hold li"))
    == ["2B No heat due today 7:20 PM Tenant didn't answer Urgent"]
  expect tab.texts(css(".detail h2")) == ["No heat in 4D"]
  pick(tab, "2B No heat")
  tab.click("Take off hold")
  expect unsettled(tab)[0] == "2B No heat" and tab.count(css("#on-hold")) == 0
}

test "a job that's chosen by hand comes with a warning if the model doesn't connect it" {
  tab = open_tab("/")
  tab.click("Choose a job")
  expect tab.texts(css("[role=menuitem]")) == [
    "Job 102: Blockage on Stack A", "Job 103: Leak in 4B", "Job 104: Heating fault in 4A",
    "New job: Heating fault in 2B", "New job: Heating fault on Riser 2",
    "New job: Heating fault at the boiler",
  ]
  tab.click("Job 104: Heating fault in 4A")
  expect tab.texts(css(".why")) == ["The building model doesn't connect 4A to this report."]
  expect drawn_for(tab, ".trail") == ""
  tab.click("Add to job 104")
  expect unsettled(tab).size == 7
}

test "going back to a suggestion drops the choice that was made by hand" {
  tab = open_tab("/")
  tab.click("Choose a job")
  tab.click("Job 103: Leak in 4B")
  expect tab.texts(css(".why")) == ["That job is for a different kind of fault."]
  tab.click("New job: Heating fault on Riser 2")
  expect tab.count(css(".option")) == 3 and tab.is_visible("Open job 105 for 3 reports")
}

test "once Monday is settled, every report is on a job or on hold" {
  tab = open_tab("/")
  settle_monday(tab)
  expect tab.texts(css("#tally")) == ["13 reports are on jobs, and 1 is on hold."]
  expect tab.texts(css("#on-hold strong")) == ["5A Not clear yet"]
}

test "a finished job can be chosen by hand for a home that was part of it" {
  tab = open_tab("/")
  pick(tab, "2D Dead outlet")
  tab.click("Choose a job")
  tab.click("Job 101: Wiring fault on Circuit 2 (finished)")
  expect tab.texts(css(".option.chosen .badge")) == ["Your choice"]
  expect tab.is_visible("Reopen job 101") and tab.count(css(".why")) == 0
}

test "a repeat of a report that was put on its job by hand is pointed out" {
  tab = open_tab("/")
  tab.click("Choose a job")
  tab.click("Job 104: Heating fault in 4A")
  tab.click("Add to job 104")
  expect tab.texts(css(".repeat")) == []
  log_message(tab, "2B: still no heat")
  expect tab.texts(css(".repeat")) == [
    "2B has also reported this on job 104 (Heating fault in 4A). The model doesn't connect them, so use Choose a job to add it there.",
  ]
}

test "a repeat is pointed out after its home has been moved off the job's line" {
  tab = open_tab("/")
  pick(tab, "2D Dead outlet")
  expect tab.texts(css(".repeat")) == []
  go_to_building(tab)
  pick(tab, "2D")
  tab.type("Wiring line", "Circuit 3")
  go_to_reports(tab)
  expect tab.texts(css(".repeat")).any(it => it.starts_with("2D has also reported this on job 101"))
  tab.click("Choose a job")
  tab.click("Job 101: Wiring fault on Circuit 2 (finished)")
  expect tab.is_visible("Reopen job 101")
}

fn choose_job(tab: BrowserTab, report: Str, job: Str) {
  go_to_reports(tab)
  pick(tab, report)
  tab.click("Choose a job")
  tab.click(job)
  expect tab.texts(css(".option.chosen strong")) == [job]
}

fn take_off_4a(tab: BrowserTab) { tab.click("Take off 4A No heat, Fri Jan 8, 11:00 AM") }

fn expect_usual_options_for_2b(tab: BrowserTab) {
  expect tab.texts(css(".option.chosen strong")) == ["New job: Heating fault on Riser 2"]
  expect not tab.has_text(css(".options"), "104")
}

test "a job that was chosen by hand is no longer offered once another tab has emptied it" {
  (tab, other) = (open_tab("/"), open_tab("/"))
  choose_job(tab, "2B No heat", "Job 104: Heating fault in 4A")
  open_job(other, 104)
  other.click("Mark finished")
  expect tab.has_text(css(".options"), "Job 104 stays finished")
  take_off_4a(other)
  other.click("Take it off")
  expect_usual_options_for_2b(tab)
}

test "a choice by hand is forgotten when Redo takes its job away, even if that comes back" {
  tab = open_tab("/")
  open_job(tab, 104)
  take_off_4a(tab)
  tab.click("Undo")
  choose_job(tab, "2B No heat", "Job 104: Heating fault in 4A")
  for button in ["Redo", "Undo"] {
    tab.click(button)
    expect_usual_options_for_2b(tab)
  }
}

test "a job that was chosen by hand is no longer offered once it has been merged away" {
  (tab, other) = (open_tab("/"), open_tab("/"))
  for home in ["4D", "5C"] {
    pick(tab, "{home} No heat")
    take_option(tab, "New job: Heating fault in {home}")
  }

  choose_job(tab, "5A Not clear yet", "Job 106: Heating fault in 5C")
  pick(other, "2B No heat")
  other.click("Merge into job 105")
  expect tab.count(css(".option")) == 0 and tab.is_visible("Hold it and call the tenant")
}

test "a report that's Not clear yet can still be held once a job is chosen, or be added to it" {
  set_time_limit(120s)
  tab = open_tab("/")
  choose_job(tab, "5A Not clear yet", "Job 104: Heating fault in 4A")
  expect tab.texts(css(".why")) == ["That job is for a different kind of fault."]
  expect tab.texts(css("#settle")) == ["Add to job 104"]
  tab.click("Hold it and call the tenant")
  expect tab.texts(css("#on-hold li"))
    == ["5A Not clear yet due Mon Jan 18, 8:40 AM Waiting for details"]

  tab.click("Undo")
  choose_job(tab, "5A Not clear yet", "Job 104: Heating fault in 4A")
  tab.click("Add to job 104")
  expect to_call(tab) == "5A"
    and to_say(tab, "5A") == [
      "Say that their report (not clear yet) is on job 104, due Fri Jan 15, 11:00 AM.",
      "Ask for access for job 104, due Fri Jan 15, 11:00 AM.",
    ]
}
