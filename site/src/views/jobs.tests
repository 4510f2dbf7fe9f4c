import test_tabs { BrowserTab, css, open_tab }
import ../helpers {
  drawn_cause, drawn_for, go_to_jobs, go_to_reports, pick, put_on_hold, settle_monday, take_option,
  unsettled,
}

with test_tabs

test "Monday's work updates the jobs, which are listed by deadline" {
  tab = open_tab("/")
  expect tab.texts(css("[role=tab]"))[..2] == ["Reports 8", "Jobs 3"]
  settle_monday(tab)
  go_to_jobs(tab)
  expect tab.texts(css("#open-jobs li")) == [
    "105 Heating fault on Riser 2 due today 7:20 PM 3 reports Urgent Not booked",
    "103 Leak in 4B due tomorrow 6:50 AM 2 reports Urgent Not booked",
    "101 Wiring fault on Circuit 2 due tomorrow 10:15 AM 3 reports Reopened Not booked",
    "102 Blockage on Stack A due Wed Jan 13, 8:30 AM 3 reports Not booked",
    "104 Heating fault in 4A due Fri Jan 15, 11:00 AM 1 report Not booked",
    "106 Wiring fault in 3D due Sun Jan 17, 8:45 PM 1 report Not booked",
  ]
  expect tab.texts(css("[role=tab]"))[..2] == ["Reports 1", "Jobs 6"]
  expect tab.texts(css("#job-reports strong")) == ["2B No heat", "4D No heat", "5C No heat"]
  expect tab.texts(css("#job-access li"))[0] == "5D Has the riser's air vent"
  expect drawn_cause(tab) == "Riser 2" and drawn_for(tab, ".trail") == "2B 4D 5C"
}

test "a job can be finished and reopened, and a half-written note stays with its job" {
  tab = open_tab("/")
  go_to_jobs(tab)
  tab.type("What was done", "Rodded the stack.")
  pick(tab, "Leak in 4B")
  expect tab.value("What was done") == ""
  tab.type("What was done", "New trap.")
  tab.click("Mark finished")
  expect tab.texts(css("#finished-jobs strong")) == ["Leak in 4B", "Wiring fault on Circuit 2"]
  tab.click("It didn't hold: reopen")
  expect tab.texts(css(".failure")) == ["The repair of today 9:00 AM didn't hold. New trap."]
  expect tab.texts(css(".facts .deadline")) == ["due Thu Jan 14, 4:20 PM"]
}

test "a report that came in before a repair is offered that job without reopening it" {
  tab = open_tab("/")
  go_to_jobs(tab)
  tab.click("Mark finished")
  go_to_reports(tab)
  pick(tab, "1A Slow drain")
  expect tab.texts(css(".option.chosen .badge")) == ["Already repaired"]
  tab.click("Add to job 102")
  expect tab.texts(css("[role=tab]"))[1] == "Jobs 2"
}

test "taking off a job's last report sends it back to be settled, and the job goes" {
  tab = open_tab("/")
  tab.click("Apartment 4A")
  tab.click("Take off 4A No heat, Fri Jan 8, 11:00 AM")
  expect tab.texts(css("#open-jobs .tile")) == ["102", "103"]
  go_to_reports(tab)
  expect unsettled(tab).has("4A No heat")
}

test "a repair that didn't hold is still shown once its job is merged into another" {
  tab = open_tab("/")
  for home in ["2B", "4D"] {
    pick(tab, "{home} No heat")
    take_option(tab, "New job: Heating fault in {home}")
  }

  go_to_jobs(tab)
  pick(tab, "Heating fault in 4D")
  tab.type("What was done", "Bled the radiator.")
  tab.click("Mark finished")
  tab.click("It didn't hold: reopen")
  go_to_reports(tab)
  pick(tab, "5C No heat")
  tab.click("Merge into job 105")
  go_to_jobs(tab)
  pick(tab, "Heating fault on Riser 2")
  expect tab.texts(css(".failure")) == [
    "The repair of today 9:02 AM, on a job that this one took in, didn't hold. Bled the radiator.",
  ]
}

test "the clerk is asked before a job goes along with its record of a repair" {
  tab = open_tab("/")
  go_to_jobs(tab)
  pick(tab, "Wiring fault on Circuit 2")
  tab.click("Take off 2A Flickering lights, Tue Jan 5, 5:40 PM")
  tab.click("Take off 2D Dead outlet, Tue Jan 5, 10:15 AM")
  expect tab.texts(css("#finished-jobs .tile")) == ["101"]
  tab.click(css("dialog.confirm button", text: "Cancel"))
  expect tab.texts(css("#job-reports strong")) == ["2D Dead outlet"]
  tab.click("Take off 2D Dead outlet, Tue Jan 5, 10:15 AM")
  tab.click("Take it off")
  expect tab.count(css("#finished-jobs")) == 0
}

test "every report can be found in just one row, whichever list it's in" {
  tab = open_tab("/")
  for reason in ["Waiting for details", "Tenant didn't answer", "Waiting for an inspection"] {
    put_on_hold(tab, reason)
  }

  expect tab.texts(css("#on-hold strong")) == ["2B No heat", "4D No heat", "3B Wet ceiling"]
  expect unsettled(tab)
    == ["5C No heat", "2D Dead outlet", "3D Flickering lights", "1A Slow drain", "5A Not clear yet"]

  go_to_jobs(tab)
  tab.click("Mark finished")
  expect reports_under(tab, "#open-jobs") == ["4B Leaking pipe", "4A No heat"]
  expect reports_under(tab, "#finished-jobs")
    == ["1A Slow drain", "3A Slow drain", "2D Dead outlet", "2A Flickering lights"]
}

fn reports_under(tab: BrowserTab, list: Str) -> List<Text> {
  tab.texts(css("{list} strong")).flat_map(title => {
    pick(tab, title)
    tab.texts(css("#job-reports strong"))
  })
}
