import test_tabs { BrowserTab, css, open_tab }
import ../helpers {
  accept, drawn_cause, drawn_for, facts, finish_at, go_to_jobs, go_to_reports, log_message,
  open_job, pick, put_on_hold, take_option, unsettled,
}

with test_tabs

fn why(tab: BrowserTab) -> Text { tab.texts(css(".why")).join("") }

fn outcome_shown(tab: BrowserTab) -> List<Text> { tab.texts(css(".outcome dd")) }

test "three cold apartments become one job, which is due when the first of them was" {
  tab = open_tab("/")
  pick(tab, "5C No heat")
  expect tab.texts(css(".option strong")) == [
    "New job: Heating fault on Riser 2",
    "New job: Heating fault in 5C",
    "Wider job: Heating fault at the boiler",
  ]
  expect why(tab) == "Riser 2 serves 2B, 4D and 5C. One fault there would explain each report."
  expect outcome_shown(tab)
    == ["Urgent", "due today 7:20 PM", "2B, 4D, 5C and 5D (5D has the riser's air vent)"]
  tab.click("Open job 105 for 3 reports")
  expect unsettled(tab).size == 5 and not unsettled(tab).any(title => title.contains("No heat"))
  expect tab.is_focused(css("#subject"))
}

test "a wet ceiling makes the leak overhead urgent" {
  tab = open_tab("/")
  pick(tab, "3B Wet ceiling")
  expect why(tab).starts_with("4B is directly above 3B.")
  expect outcome_shown(tab)
    == ["Urgent, up from routine", "due tomorrow 6:50 AM, was Thu Jan 14, 4:20 PM", "3B and 4B"]
  tab.click("Add to job 103")
  expect drawn_for(tab, ".markers:has(.job)") == "1A 3A 3B 4A 4B"
}

test "a failed repair gets no new deadline" {
  tab = open_tab("/")
  pick(tab, "2D Dead outlet")
  expect why(tab).ends_with("Thu Jan 7, 2:30 PM: “Replaced the breaker on the landing.”")
  expect outcome_shown(tab) == ["Routine", "due tomorrow 10:15 AM, as first promised", "2A and 2D"]
  expect tab.is_visible("Reopen job 101")
}

test "a duplicate leaves its job as it was" {
  tab = open_tab("/")
  pick(tab, "1A Slow drain")
  expect why(tab).starts_with("1A first reported this Wed Jan 6, 8:30 AM.")
  expect outcome_shown(tab)
    == ["Routine", "due Wed Jan 13, 8:30 AM", "1A and 3A (1A has the stack's valve)"]
}

test "a report that's unticked stays waiting, and is then offered the new job" {
  tab = open_tab("/")
  pick(tab, "4D No heat")
  tab.click("With 2B: no heat, yesterday 7:20 PM")
  expect outcome_shown(tab)
    == ["Urgent", "due today 10:05 PM", "4D, 5C and 5D (5D has the riser's air vent)"]
  expect drawn_for(tab, ".trail") == "4D 5C"
  tab.click("Open job 105 for 2 reports")
  expect tab.texts(css(".option.chosen strong")) == ["Job 105: Heating fault on Riser 2"]
  expect outcome_shown(tab)[1] == "due today 7:20 PM, was today 10:05 PM"
}

test "a choice is forgotten when another option or report is picked" {
  tab = open_tab("/")
  tab.click("With 4D: no heat, yesterday 10:05 PM")
  tab.click("Wider job: Heating fault at the boiler")
  expect drawn_cause(tab) == "Boiler" and drawn_for(tab, ".trail") == "2B 4A 4D 5C"
  expect tab.is_visible("Widen job 104")
  pick(tab, "4D No heat")
  expect drawn_cause(tab) == "Riser 2"
}

test "a double click settles one report, and not the next as well" {
  tab = open_tab("/")
  accept(tab, ["2B No heat"])
  tab.double_click(css("#settle"))
  expect unsettled(tab)
    == ["2D Dead outlet", "3D Flickering lights", "1A Slow drain", "5A Not clear yet"]
}

test "what's settled survives a reload, and reaches another tab" {
  (tab, other) = (open_tab("/"), open_tab("/"))
  accept(tab, ["2B No heat"])
  accept(other, ["1A Slow drain"])
  tab.reload()
  expect unsettled(tab).size == 4 and unsettled(other) == unsettled(tab)
}

test "two jobs in single homes are merged when a third home on their riser goes cold" {
  tab = open_tab("/")
  for home in ["2B", "4D"] {
    pick(tab, "{home} No heat")
    take_option(tab, "New job: Heating fault in {home}")
  }

  pick(tab, "5C No heat")
  tab.click("With job 105: Heating fault in 2B")
  expect tab.is_visible("Widen job 106") and outcome_shown(tab)[1] == "due today 10:05 PM"

  // Coming back to an option ticks everything in it again.
  tab.click("New job: Heating fault in 5C")
  tab.click("Wider job: Heating fault on Riser 2")
  expect outcome_shown(tab)[1] == "due today 7:20 PM"
  tab.click("Merge into job 105")
  expect tab.texts(css(".count"))[1] == "4"
    and drawn_for(tab, ".markers:has(.job)").contains("4D 5C")
}

test "a correction drops a choice that was made for the report as it was" {
  tab = open_tab("/")
  tab.click("Choose a job")
  tab.click(css("[role=menuitem]", text: "New job: Heating fault in 2B"))
  tab.click("Correct")
  tab.type("Apartment", "2C Ivan Petrov")
  tab.click("Save report")
  expect why(tab).starts_with("Riser 2 serves 2C, 4D and 5C.")
}

// The title and the badge of the option that's chosen.
fn heading(tab: BrowserTab) -> List<Text> { tab.texts(css(".option.chosen > label > :not(input)")) }

test "an option's label and reason follow what's ticked, and one home isn't a shared fault" {
  tab = open_tab("/")
  tab.click("With 4D: no heat, yesterday 10:05 PM")
  expect heading(tab) == ["New job: Heating fault on Riser 2", "Shared fault"]
  expect why(tab) == "Riser 2 serves 2B and 5C. One fault there would explain each report."
  tab.click("With 5C: no heat, today 7:15 AM")
  expect heading(tab) == ["New job: Heating fault on Riser 2", "Your choice"]
  expect why(tab) == "No other home is ticked, so nothing here points to a shared fault."
  expect tab.is_visible("Open job 105")
  tab.click("With 4D: no heat, yesterday 10:05 PM")
  expect heading(tab)[1] == "Shared fault" and why(tab).starts_with("Riser 2 serves 2B and 4D.")
}

test "the boiler is less likely once the homes that are ticked no longer point to it" {
  tab = open_tab("/")
  log_message(tab, "1A: no heat")
  expect heading(tab) == ["Wider job: Heating fault at the boiler", "Shared fault"]
  expect why(tab) == "The boiler serves 1A, 2B, 4A, 4D and 5C. No single line accounts for them."
  tab.click("With job 104: Heating fault in 4A")
  expect heading(tab) == ["New job: Heating fault at the boiler", "Less likely"]
  expect why(tab)
    == "The boiler serves 1A, 2B, 4D and 5C. They aren't all on one line, so this may be a coincidence."
}

test "homes that are all on one riser aren't said to be on several" {
  tab = open_tab("/")
  tab.click("With 4D: no heat, yesterday 10:05 PM")
  tab.click("Open job 105 for 2 reports")
  tab.click("Wider job: Heating fault at the boiler")
  tab.click("With job 104: Heating fault in 4A")
  expect why(tab)
    == "The boiler serves 2B, 4D and 5C. They're all on Riser 2, so the fault is more likely there."
}

test "a job that was unticked is still joined, if another tab makes it the known fault" {
  (tab, other) = (open_tab("/"), open_tab("/"))
  tab.click("New job: Heating fault in 2B")
  tab.click("Open job 105")
  pick(tab, "5C No heat")
  tab.click("With job 105: Heating fault in 2B")

  pick(other, "4D No heat")
  other.click("With 5C: no heat, today 7:15 AM")
  other.click("Widen job 105")
  expect heading(tab) == ["Job 105: Heating fault on Riser 2", "Known fault"]
  expect tab.texts(css("#settle")) == ["Add to job 105"]
}

test "an option promises no deadline if its job would stay finished" {
  tab = open_tab("/")
  log_message(tab, "Sparks in 4B")
  go_to_jobs(tab)
  pick(tab, "Leak in 4B")
  tab.click("Mark finished")
  go_to_reports(tab)
  notice = "Job 103 stays finished, so no crew is sent. The tenant is called to check that the trouble has gone."

  pick(tab, "4B Sparks or burning")
  tab.click("Choose a job")
  tab.click("Job 103: Leak in 4B (finished)")
  expect outcome_shown(tab) == [] and tab.is_visible(notice)

  pick(tab, "3B Wet ceiling")
  expect heading(tab) == ["Job 103: Leak in 4B", "Already repaired"]
  expect outcome_shown(tab) == [] and tab.is_visible(notice)
}

test "the option that was picked stays picked when another comes ahead of it" {
  (tab, other) = (open_tab("/"), open_tab("/"))
  tab.click("New job: Heating fault in 2B")
  log_message(other, "1A: no heat")
  expect heading(tab) == ["New job: Heating fault in 2B", "Separate fault"]
}

test "whichever option is picked, it's kept for as long as it's offered" {
  set_time_limit(120s)
  (tab, other) = (open_tab("/"), open_tab("/"))
  for title in tab.texts(css(".option strong")).reversed() {
    for is_new_job in [false, true] {
      tab.click(title)
      if is_new_job {
        pick(other, "4D No heat")
        other.click("With 2B: no heat, yesterday 7:20 PM")
        other.click("Open job 105 for 2 reports")
      } else {
        log_message(other, "1A: no heat")
      }

      offered = tab.texts(css(".option strong"))
      expect heading(tab)[0] == if offered.has(title) { title } else { offered[0] }
      other.click("Undo")
      expect heading(tab)[0] == title
    }
  }
}

// Each option's title and label, in order.
fn options(tab: BrowserTab) -> List<Text> { tab.texts(css(".option > label")) }

// These came in half an hour before job 101's repair.
fn write_up_thursdays_sparks(tab: BrowserTab) {
  tab.click("Log a message")
  tab.type("What the tenant said", "It's 2C. Sparks came out of the kitchen outlet.")
  tab.type("Received on", "2027-01-07")
  tab.type("Received at", "14:00")
}

test "an Emergency from before a repair is offered a crew first, and the finished job last" {
  tab = open_tab("/")
  write_up_thursdays_sparks(tab)
  tab.click("Save report")
  expect tab.texts(css("#picked .badge")) == ["Shared fault", "Emergency"]
  expect options(tab) == [
    "New job: Wiring fault on Circuit 2 Shared fault",
    "New job: Wiring fault in 2C Separate fault",
    "Job 101: Wiring fault on Circuit 2 Already repaired",
  ]
  expect heading(tab) == ["New job: Wiring fault on Circuit 2", "Shared fault"]
  expect tab.texts(css(".members label")) == ["With 2D: dead outlet, Sat Jan 9, 11:30 AM"]
  expect outcome_shown(tab) == ["Emergency", "overdue since Thu Jan 7, 6:00 PM", "2C and 2D"]

  tab.click("Job 101: Wiring fault on Circuit 2")
  expect tab.texts(css(".option .warning")) == [
    "Job 101 stays finished, so no crew is sent. The tenant is called to check that the trouble has gone.",
  ]
  tab.click("Add to job 101")
  expect not unsettled(tab).has("2C Sparks or burning")
  go_to_jobs(tab)
  expect tab.texts(css("#finished-jobs .badge")) == ["3 reports"]
}

test "an Urgent report from before a repair is offered the finished job first" {
  tab = open_tab("/")
  write_up_thursdays_sparks(tab)
  tab.type("Urgency", "Urgent: within 24 hours")
  tab.click("Save report")
  expect tab.texts(css("#picked .badge")) == ["Already repaired", "Urgent"]
  expect options(tab) == [
    "Job 101: Wiring fault on Circuit 2 Already repaired",
    "New job: Wiring fault in 2C Separate fault",
  ]
}

test "an Emergency is offered a new job in a home whose last one has just been finished" {
  tab = open_tab("/")
  log_message(tab, "It's 1C. Sparks from the outlet.")
  tab.click("Open job 105")
  go_to_jobs(tab)
  pick(tab, "Wiring fault in 1C")
  tab.click("Mark finished")
  expect facts(tab) == "Job 105 Emergency finished today 9:02 AM"

  tab.click("Log a message")
  tab.type("What the tenant said", "It's 1C. Now there's smoke from the bedroom outlet.")
  tab.type("Received at", "09:01")
  tab.click("Save report")
  expect options(tab) == [
    "New job: Wiring fault in 1C Separate fault",
    "Job 105: Wiring fault in 1C Already repaired",
  ]
  expect outcome_shown(tab) == ["Emergency", "due today 1:01 PM", "1C"]
  expect tab.texts(css("#settle")) == ["Open job 106"]
}

test "a shared fault says that a report which it takes in is on hold" {
  tab = open_tab("/")
  pick(tab, "4D No heat")
  put_on_hold(tab, "Waiting for an inspection")
  pick(tab, "2B No heat")
  held = "With 4D: no heat, yesterday 10:05 PM (on hold, waiting for an inspection)"
  expect heading(tab)[0] == "New job: Heating fault on Riser 2"
  expect tab.texts(css(".members label")) == [held, "With 5C: no heat, today 7:15 AM"]
  expect tab.is_checked(held) and tab.count(css("#on-hold li")) == 1
  tab.click("Open job 105 for 3 reports")
  expect tab.count(css("#on-hold li")) == 0 and not unsettled(tab).has("4D No heat")
}

test "whichever option takes in a held report, its line says why it's held, and no other does" {
  set_time_limit(120s)
  (tab, other) = (open_tab("/"), open_tab("/"))

  // A second message from 2B is offered a shared fault, a separate job and a wider job, and each
  // takes in the first.
  log_message(tab, "2B: still no heat")
  titles = tab.texts(css(".option strong"))
  expect titles.size == 3
  for reason in desk.Hold.all {
    other.click(css(".rail-row", showing: "due today 7:20 PM"))
    put_on_hold(other, reason.label)
    held = "With 2B: no heat, yesterday 7:20 PM (on hold, {reason.label.lower_ascii()})"
    for title in titles {
      tab.click(title)
      expect tab.texts(css(".members label")).filter(line => line.contains("hold")) == [held]
      expect tab.is_checked(held)
    }

    other.click("Undo")
    expect tab.is_checked("With 2B: no heat, yesterday 7:20 PM")
  }
}

test "the roof, a tenant who writes twice and a repair at the boiler each have their reason" {
  set_time_limit(120s)
  tab = open_tab("/")
  for home in ["5D", "5B"] { log_message(tab, "{home}: my ceiling is wet") }
  expect options(tab)[0] == "New job: Leak in the roof Shared fault"
  expect why(tab)
    == "The roof is directly above 5B and 5D. One fault there would explain each report."

  log_message(tab, "The lights flicker in 3D", urgency: "Routine: within 7 days")
  expect options(tab) == ["New job: Wiring fault in 3D Separate fault"]
  expect why(tab) == "3D has written 2 times about this, which is still only one home."

  pick(tab, "2B No heat")
  take_option(tab, "Wider job: Heating fault at the boiler")
  open_job(tab, 104)
  finish_at(tab, "", "")
  log_message(tab, "No heat in 1A")
  expect options(tab)[1] == "Job 104: Heating fault at the boiler Less likely"
  tab.click("Job 104: Heating fault at the boiler")
  expect why(tab)
    == "The boiler serves 1A. This home wasn't affected last time, but there was a repair today 9:04 AM."
}
