import test_tabs { BrowserTab, css, open_tab }
import ../helpers { accept, go_to_jobs, go_to_reports, log_message, pick, unsettled }

with test_tabs

test "a message fills in its own apartment, problem and urgency" {
  tab = open_tab("/")
  log_message(tab, "1B here. There are sparks from the socket!")
  expect unsettled(tab)[0] == "1B Sparks or burning"
  expect tab.texts(css(".facts > *")) == ["Emergency", "due today 1:00 PM"]
}

test "what the clerk has set isn't changed by more typing" {
  tab = open_tab("/")
  tab.click("Log a message")
  tab.type("What the tenant said", "No power in 2A.")
  tab.type("Apartment", "1C Lucia Ferraro")
  tab.type("Urgency", "Routine: within 7 days")
  tab.type("What the tenant said", "2A says that we have no heat.")
  tab.type("Received on", "2027-01-02")
  tab.type("Received at", "18:30")
  tab.click("Save report")
  expect tab.texts(css(".detail h2")) == ["No heat in 1C"]
  expect tab.texts(css(".facts > *")) == ["Routine", "overdue since Sat Jan 9, 6:30 PM"]
}

test "a message needs an apartment, and a time that has passed" {
  tab = open_tab("/")
  log_message(tab, "It's cold.")
  expect tab.texts(css("dialog [role=alert]")) == ["Choose the apartment that this is about."]
  tab.type("What the tenant said", "It's cold in 1C.")
  tab.type("Received at", "09:01")
  tab.click("Save report")
  expect tab.texts(css("dialog [role=alert]")) == ["A message can't come in later than now."]
  tab.type("Received on", "")
  tab.click("Save report")
  expect tab.texts(css("dialog [role=alert]")) == ["Say when the message came in."]
  tab.click("Cancel")
  expect unsettled(tab).size == 8
  tab.click("Log a message")
  expect tab.value("What the tenant said") == ""
}

test "a held message that's made clear gets suggestions, and keeps the time it came in" {
  tab = open_tab("/")
  accept(tab, ["5A Not clear yet"])
  pick(tab, "5A Not clear yet")
  tab.click("Correct")
  tab.type("Problem", "No heat")
  tab.click("Save report")
  expect tab.count(css("#on-hold")) == 0
  expect tab.texts(css(".facts > *")) == ["Urgent", "due tomorrow 8:40 AM"]

  // With 4A and 5A on one riser and three homes on the other, the boiler is now the best guess.
  expect tab.texts(css(".option strong"))[..2]
    == ["Wider job: Heating fault at the boiler", "Wider job: Heating fault on Riser 1"]
}

test "a correction is turned down if another tab has settled the report" {
  (tab, other) = (open_tab("/"), open_tab("/"))
  tab.click("Correct")
  tab.type("Urgency", "Routine: within 7 days")
  accept(other, ["2B No heat"])
  tab.click("Save report")
  expect tab.is_visible("That has already been changed, perhaps in another tab.")
  go_to_jobs(tab)
  expect tab.texts(css(".facts .deadline")) == ["due today 7:20 PM"]
}

test "a complaint just after a repair is a failed repair" {
  tab = open_tab("/")
  go_to_jobs(tab)
  tab.click("Mark finished")
  log_message(tab, "The drain in 3A is still slow.")
  expect tab.texts(css(".option.chosen .badge")) == ["Failed repair"]
}

test "an urgency that the clerk has raised survives a later correction" {
  tab = open_tab("/")
  tab.click("Correct")
  tab.type("Urgency", "Emergency: within 4 hours")
  tab.click("Save report")
  tab.click("Correct")
  tab.type("What the tenant said", "Still cold.")
  tab.click("Save report")
  expect tab.texts(css(".facts > *")) == ["Emergency", "overdue since yesterday 11:20 PM"]
}

fn filled_in(tab: BrowserTab) -> List<Text> {
  [tab.value("Apartment"), tab.value("Problem"), tab.value("Urgency")]
}

fn facts(tab: BrowserTab) -> List<Text> { tab.texts(css(".facts > *")) }

fn correct(tab: BrowserTab, field: Str, choice: Str) {
  tab.click("Correct")
  tab.type(field, choice)
  tab.click("Save report")
}

test "a burst pipe isn't saved until the clerk says how urgent it is" {
  tab = open_tab("/")
  message = "4B: a pipe has burst and the kitchen is flooding"
  log_message(tab, message)
  expect tab.texts(css("dialog [role=alert]")) == ["Choose how urgent this is."]
  expect filled_in(tab) == ["4B", "leak", ""] and tab.value("What the tenant said") == message
  expect tab.texts(css("[role=tab]"))[0] == "Reports 8"
  tab.type("Urgency", "Emergency: within 4 hours")
  tab.click("Save report")
  expect facts(tab) == ["Emergency", "due today 1:00 PM"]
  tab.click("Add to job 103")
  go_to_jobs(tab)
  expect facts(tab) == ["Job 103", "Emergency", "due today 1:00 PM"]
}

test "a smell of gas gets no urgency, and the one that the clerk chooses stays" {
  tab = open_tab("/")
  log_message(tab, "3C: I can smell gas in the kitchen")
  expect tab.texts(css("dialog [role=alert]")) == ["Choose how urgent this is."]
  expect filled_in(tab) == ["3C", "unclear", ""]
  tab.type("Urgency", "Routine: within 7 days")
  tab.type("What the tenant said", "1B: my sink drains slowly")
  tab.click("Save report")
  expect tab.texts(css("#subject")) == ["Slow drain in 1B"]
  expect facts(tab) == ["Routine", "due Mon Jan 18, 9:00 AM"]
}

test "water on an outlet isn't filed as Routine" {
  tab = open_tab("/")
  log_message(tab, "1D: water is dripping from the ceiling onto the outlet")
  expect tab.texts(css("dialog [role=alert]")) == ["Choose how urgent this is."]
  expect unsettled(tab).size == 8
}

test "the urgency follows the problem, and is empty where that's usually Routine" {
  tab = open_tab("/")
  tab.click("Log a message")
  tab.type("What the tenant said", "2C: our radiators are cold")
  expect filled_in(tab) == ["2C", "no_heat", "urgent"]
  tab.type("Problem", "Dead outlet")
  expect tab.value("Urgency") == ""
  tab.type("Problem", "No heat")
  expect tab.value("Urgency") == "urgent"
  tab.click("Save report")
  expect facts(tab) == ["Urgent", "due tomorrow 9:00 AM"]
}

test "correcting the problem doesn't lower the urgency, though the clerk can" {
  tab = open_tab("/")
  correct(tab, "Problem", "Leaking pipe")
  expect tab.texts(css("#subject")) == ["Leaking pipe in 2B"]
  expect facts(tab) == ["Urgent", "due today 7:20 PM"]
  correct(tab, "Urgency", "Routine: within 7 days")
  expect facts(tab) == ["Routine", "due Sun Jan 17, 7:20 PM"]
}

test "a correction only raises the urgency if it changes the problem" {
  tab = open_tab("/")
  pick(tab, "5A Not clear yet")
  correct(tab, "Problem", "No heat")
  expect facts(tab) == ["Urgent", "due tomorrow 8:40 AM"]

  go_to_jobs(tab)
  pick(tab, "Heating fault in 4A")
  tab.click("Take off 4A No heat, Fri Jan 8, 11:00 AM")
  go_to_reports(tab)
  pick(tab, "4A No heat")
  tab.click("Correct")
  tab.click("Save report")
  expect tab.count(css("dialog form")) == 0
  expect facts(tab) == ["Routine", "due Fri Jan 15, 11:00 AM"]

  // The clerk chose Routine for one cold radiator, and not for sparks.
  correct(tab, "Problem", "Sparks or burning")
  expect facts(tab) == ["Emergency", "overdue since Fri Jan 8, 3:00 PM"]
}

test "a correction doesn't lower an urgency that another tab has raised meanwhile" {
  (tab, other) = (open_tab("/"), open_tab("/"))
  tab.click("Correct")
  correct(other, "Urgency", "Emergency: within 4 hours")
  tab.type("What the tenant said", "Still cold.")
  tab.click("Save report")
  expect facts(tab) == ["Emergency", "overdue since yesterday 11:20 PM"]
}

type Edit =
  | write(Symptom)
  | set_problem(Symptom)
  | set_urgency(Urgency)
  | correct_in_other_tab(Urgency)

type Edits = List<Edit> where it.size <= 4

fn choose_urgency(tab: BrowserTab, chosen: Urgency) {
  tab.type("Urgency", "{chosen.label}: {chosen.promise}")
}

// The claims in urgency.stet can't see what the form passes them, or what it saves.
test "only the clerk's choice makes a report Routine or less urgent" (is_new: Bool, edits: Edits) {
  set_time_limit(120s)
  (tab, other) = (open_tab("/"), open_tab("/"))
  var chosen: Urgency? = none

  // The report that both tabs open on is 2B's No heat.
  var filed: Urgency? = if is_new { none } else { :urgent }
  tab.click(if is_new { "Log a message" } else { "Correct" })
  tab.type("Apartment", "2B Grace Okafor")
  for change in edits {
    match change {
      :write(symptom) => tab.type("What the tenant said", symptom.label)
      :set_problem(symptom) => tab.type("Problem", symptom.label)
      :set_urgency(picked) => {
        choose_urgency(tab, picked)
        chosen = picked
      }
      :correct_in_other_tab(picked) => {
        other.click("Correct")
        choose_urgency(other, picked)
        other.click("Save report")
        if not is_new { filed = picked }
      }
    }
  }

  shown = Urgency.from_name(tab.value("Urgency"))
  tab.click("Save report")
  saved = shown else {
    expect is_new and chosen is none
    expect tab.texts(css("dialog [role=alert]")) == ["Choose how urgent this is."]
    expect unsettled(tab).size == 8
    return
  }

  expect tab.count(css("dialog form")) == 0 and facts(tab)[0] == saved.label
  match (chosen, filed) {
    (some(picked), _) => expect saved == picked
    (none, some(was)) => expect saved.allowed <= was.allowed
    (none, none) => expect saved != :routine
  }
}
