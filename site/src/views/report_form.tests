import test_tabs { css, open_tab }
import ../helpers { accept, go_to_jobs, log_message, pick, unsettled }

with test_tabs

test "a message fills in its own apartment, problem and urgency" {
  tab = open_tab("/")
  log_message(tab, "1B here. There are sparks from the socket!")
  expect unsettled(tab)[0] == "1B Sparks or burning"
  expect tab.texts(css(".facts > *")) == ["Emergency", "due today 1:00 PM"]
}

test "what the clerk has set isn't changed by more typing" {
  tab = open_tab("/")
  tab.click("Log a message")
  tab.type("What the tenant said", "No power in 2A.")
  tab.type("Apartment", "1C Lucia Ferraro")
  tab.type("Urgency", "Routine: within 7 days")
  tab.type("What the tenant said", "2A says that we have no heat.")
  tab.type("Received on", "2027-01-02")
  tab.type("Received at", "18:30")
  tab.click("Save report")
  expect tab.texts(css(".detail h2")) == ["No heat in 1C"]
  expect tab.texts(css(".facts > *")) == ["Routine", "overdue since Sat Jan 9, 6:30 PM"]
}

test "a message needs an apartment, and a time that has passed" {
  tab = open_tab("/")
  log_message(tab, "It's cold.")
  expect tab.texts(css("dialog [role=alert]")) == ["Choose the apartment that this is about."]
  tab.type("What the tenant said", "It's cold in 1C.")
  tab.type("Received at", "09:01")
  tab.click("Save report")
  expect tab.texts(css("dialog [role=alert]")) == ["A message can't come in later than now."]
  tab.type("Received on", "")
  tab.click("Save report")
  expect tab.texts(css("dialog [role=alert]")) == ["Say when the message came in."]
  tab.click("Cancel")
  expect unsettled(tab).size == 8
  tab.click("Log a message")
  expect tab.value("What the tenant said") == ""
}

test "a held message that's made clear gets suggestions, and keeps the time it came in" {
  tab = open_tab("/")
  accept(tab, ["5A Not clear yet"])
  pick(tab, "5A Not clear yet")
  tab.click("Correct")
  tab.type("Problem", "No heat")
  tab.click("Save report")
  expect tab.count(css("#on-hold")) == 0
  expect tab.texts(css(".facts > *")) == ["Urgent", "due tomorrow 8:40 AM"]

  // With 4A and 5A on one riser and three homes on the other, the boiler is now the best guess.
  expect tab.texts(css(".option strong"))[..2]
    == ["Wider job: Heating fault at the boiler", "Wider job: Heating fault on Riser 1"]
}

test "a correction is turned down if another tab has settled the report" {
  (tab, other) = (open_tab("/"), open_tab("/"))
  tab.click("Correct")
  tab.type("Urgency", "Routine: within 7 days")
  accept(other, ["2B No heat"])
  tab.click("Save report")
  expect tab.is_visible("That has already been changed, perhaps in another tab.")
  go_to_jobs(tab)
  expect tab.texts(css(".facts .deadline")) == ["due today 7:20 PM"]
}

test "a complaint just after a repair is a failed repair" {
  tab = open_tab("/")
  go_to_jobs(tab)
  tab.click("Mark finished")
  log_message(tab, "The drain in 3A is still slow.")
  expect tab.texts(css(".option.chosen .badge")) == ["Failed repair"]
}

test "an urgency that the clerk has raised survives a later correction" {
  tab = open_tab("/")
  tab.click("Correct")
  tab.type("Urgency", "Emergency: within 4 hours")
  tab.click("Save report")
  tab.click("Correct")
  tab.type("What the tenant said", "Still cold.")
  tab.click("Save report")
  expect tab.texts(css(".facts > *")) == ["Emergency", "overdue since yesterday 11:20 PM"]
}
