import random
import test_tabs { BrowserTab, css, open_tab }
import ../helpers {
  accept, facts, go_to_jobs, go_to_reports, hold_unclear, log_message, pick, unsettled,
}

with test_tabs

fn filled_in(tab: BrowserTab) -> List<Text> {
  [tab.value("Apartment"), tab.value("Problem"), tab.value("Urgency")]
}

fn correct(tab: BrowserTab, field: Str, choice: Str) {
  tab.click("Correct")
  tab.type(field, choice)
  tab.click("Save report")
}

// This presses the urgency's first letter, since `type` does nothing if the value is already there.
// Coming from another field stops two letters from being read as one word.
fn choose_urgency(tab: BrowserTab, chosen: Urgency) {
  tab.focus("Problem")
  tab.press_in("Urgency", chosen.name[..1])
}

test "a message fills in its own apartment, problem and urgency" {
  tab = open_tab("/")
  log_message(tab, "1B here. There are sparks from the socket!")
  expect unsettled(tab)[0] == "1B Sparks or burning"
  expect facts(tab) == "Emergency due today 1:00 PM"
}

test "what the clerk has set isn't changed by more typing" {
  tab = open_tab("/")
  tab.click("Log a message")
  tab.type("What the tenant said", "No power in 2A.")
  tab.type("Apartment", "1C Lucia Ferraro")
  tab.type("Urgency", "Routine: within 7 days")
  tab.type("What the tenant said", "2A says that we have no heat.")
  tab.type("Received on", "2027-01-02")
  tab.type("Received at", "18:30")
  tab.click("Save report")
  expect tab.texts(css(".detail h2")) == ["No heat in 1C"]
  expect facts(tab) == "Routine overdue since Sat Jan 9, 6:30 PM"
}

test "a message needs an apartment, and a time that has passed" {
  tab = open_tab("/")
  log_message(tab, "It's cold.")
  expect tab.texts(css("dialog [role=alert]")) == ["Choose the apartment that this is about."]
  tab.type("What the tenant said", "It's cold in 1C.")
  tab.type("Received at", "09:01")
  tab.click("Save report")
  expect tab.texts(css("dialog [role=alert]")) == ["A message can't come in later than now."]
  tab.type("Received on", "")
  tab.click("Save report")
  expect tab.texts(css("dialog [role=alert]")) == ["Say when the message came in."]
  tab.click("Cancel")
  expect unsettled(tab).size == 8
  tab.click("Log a message")
  expect tab.value("What the tenant said") == ""
}

test "a time in another year says so" {
  tab = open_tab("/")
  tab.click("Log a message")
  tab.type("What the tenant said", "No heat in 2C")
  tab.type("Received on", "2026-01-11")
  tab.click("Save report")
  expect tab.texts(css(".message figcaption")) == ["Ivan Petrov, Sun Jan 11, 2026, 9:00 AM"]
  correct(tab, "Received on", "2026-12-31")
  expect tab.texts(css(".message figcaption")) == ["Ivan Petrov, Thu Dec 31, 2026, 9:00 AM"]
  expect facts(tab) == "Urgent overdue since Fri Jan 1, 9:00 AM"
}

test "a held message that's made clear gets suggestions, and keeps the time it came in" {
  tab = open_tab("/")
  hold_unclear(tab, "5A Not clear yet")
  pick(tab, "5A Not clear yet")
  tab.click("Correct")
  tab.type("Problem", "No heat")
  tab.click("Save report")
  expect tab.count(css("#on-hold")) == 0
  expect facts(tab) == "Urgent due tomorrow 8:40 AM"

  // With 4A and 5A on one riser and three homes on the other, the boiler is now the best guess.
  expect tab.texts(css(".option strong"))[..2]
    == ["Wider job: Heating fault at the boiler", "Wider job: Heating fault on Riser 1"]
}

test "a correction is turned down if another tab has settled the report" {
  (tab, other) = (open_tab("/"), open_tab("/"))
  tab.click("Correct")
  tab.type("Urgency", "Routine: within 7 days")
  accept(other, ["2B No heat"])
  tab.click("Save report")
  expect tab.is_visible("That has already been changed, perhaps in another tab.")
  tab.click("Cancel")
  go_to_jobs(tab)
  expect tab.texts(css(".facts .deadline")) == ["due today 7:20 PM"]
}

test "a correction doesn't undo another tab's, and what was typed stays" {
  (tab, other) = (open_tab("/"), open_tab("/"))
  tab.click("Correct")
  tab.type("What the tenant said", "Still cold.")
  correct(other, "Problem", "Sparks or burning")
  tab.click("Save report")
  expect unsettled(other)[0] == "2B Sparks or burning"
  expect tab.texts(css("dialog [role=alert]"))
    == ["This wasn't saved. Cancel, and look at the desk as it is now."]
  expect tab.value("What the tenant said") == "Still cold."
}

test "a correction doesn't replace another report that has taken its number" {
  (tab, other) = (open_tab("/"), open_tab("/"))
  log_message(other, "No heat in 1C")
  pick(tab, "1C No heat")
  tab.click("Correct")
  other.click("Undo")
  log_message(other, "Sparks in 1B")
  tab.click("Save report")
  expect unsettled(other)[0] == "1B Sparks or burning" and not unsettled(other).has("1C No heat")
}

test "a complaint just after a repair is a failed repair" {
  tab = open_tab("/")
  go_to_jobs(tab)
  tab.click("Mark finished")
  tab.click("Log a message")
  tab.type("What the tenant said", "The drain in 3A is still slow.")
  choose_urgency(tab, :routine)
  tab.click("Save report")
  expect tab.texts(css(".option.chosen .badge")) == ["Failed repair"]
}

test "an urgency that the clerk has raised survives a later correction" {
  tab = open_tab("/")
  tab.click("Correct")
  tab.type("Urgency", "Emergency: within 4 hours")
  tab.click("Save report")
  tab.click("Correct")
  tab.type("What the tenant said", "Still cold.")
  tab.click("Save report")
  expect facts(tab) == "Emergency overdue since yesterday 11:20 PM"
}

test "a burst pipe isn't saved until the clerk says how urgent it is" {
  tab = open_tab("/")
  message = "4B: a pipe has burst and the kitchen is flooding"
  log_message(tab, message)
  expect tab.texts(css("dialog [role=alert]")) == ["Choose how urgent this is."]
  expect filled_in(tab) == ["4B", "leak", ""] and tab.value("What the tenant said") == message
  expect tab.texts(css("[role=tab]"))[0] == "Reports 8"
  tab.type("Urgency", "Emergency: within 4 hours")
  tab.click("Save report")
  expect facts(tab) == "Emergency due today 1:00 PM"
  tab.click("Add to job 103")
  go_to_jobs(tab)
  expect facts(tab) == "Job 103 Emergency due today 1:00 PM"
}

test "a smell of gas gets no urgency, and the one that the clerk chooses stays" {
  tab = open_tab("/")
  log_message(tab, "3C: I can smell gas in the kitchen")
  expect tab.texts(css("dialog [role=alert]")) == ["Choose how urgent this is."]
  expect filled_in(tab) == ["3C", "unclear", ""]
  tab.type("Urgency", "Routine: within 7 days")
  tab.type("What the tenant said", "1B: my sink drains slowly")
  tab.click("Save report")
  expect tab.texts(css("#subject")) == ["Slow drain in 1B"]
  expect facts(tab) == "Routine due Mon Jan 18, 9:00 AM"
}

test "water on an outlet isn't filed as Routine" {
  tab = open_tab("/")
  log_message(tab, "1D: water is dripping from the ceiling onto the outlet")
  expect tab.texts(css("dialog [role=alert]")) == ["Choose how urgent this is."]
  expect unsettled(tab).size == 8
}

test "the urgency follows the problem, and is empty where that's usually Routine" {
  tab = open_tab("/")
  tab.click("Log a message")
  tab.type("What the tenant said", "2C: our radiators are cold")
  expect filled_in(tab) == ["2C", "no_heat", "urgent"]
  tab.type("Problem", "Dead outlet")
  expect tab.value("Urgency") == ""
  tab.type("Problem", "No heat")
  expect tab.value("Urgency") == "urgent"
  tab.click("Save report")
  expect facts(tab) == "Urgent due tomorrow 9:00 AM"
}

test "correcting the problem doesn't lower the urgency, though the clerk can" {
  tab = open_tab("/")
  correct(tab, "Problem", "Leaking pipe")
  expect tab.texts(css("#subject")) == ["Leaking pipe in 2B"]
  expect facts(tab) == "Urgent due today 7:20 PM"
  correct(tab, "Urgency", "Routine: within 7 days")
  expect facts(tab) == "Routine due Sun Jan 17, 7:20 PM"
}

test "a correction only raises the urgency if it changes the problem" {
  tab = open_tab("/")
  pick(tab, "5A Not clear yet")
  correct(tab, "Problem", "No heat")
  expect facts(tab) == "Urgent due tomorrow 8:40 AM"

  go_to_jobs(tab)
  pick(tab, "Heating fault in 4A")
  tab.click("Take off 4A No heat, Fri Jan 8, 11:00 AM")
  go_to_reports(tab)
  pick(tab, "4A No heat")
  tab.click("Correct")
  tab.click("Save report")
  expect tab.count(css("dialog form")) == 0
  expect facts(tab) == "Routine due Fri Jan 15, 11:00 AM"

  // The clerk chose Routine for one cold radiator, and not for sparks.
  correct(tab, "Problem", "Sparks or burning")
  expect facts(tab) == "Emergency overdue since Fri Jan 8, 3:00 PM"
}

test "a correction doesn't lower an urgency that another tab has raised meanwhile" {
  (tab, other) = (open_tab("/"), open_tab("/"))
  tab.click("Correct")
  correct(other, "Urgency", "Emergency: within 4 hours")
  tab.type("What the tenant said", "Still cold.")
  tab.click("Save report")
  expect facts(tab) == "Emergency overdue since yesterday 11:20 PM"
}

test "picking the urgency that's already filled in is a choice too" {
  tab = open_tab("/")
  tab.click("Correct")
  choose_urgency(tab, :urgent)
  tab.type("Problem", "Sparks or burning")
  expect tab.value("Urgency") == "urgent"
  tab.click("Cancel")

  tab.click("Log a message")
  tab.type("What the tenant said", "No power in 2C")
  choose_urgency(tab, :emergency)
  tab.type("Problem", "No heat")
  expect tab.value("Urgency") == "emergency"
}

fn any_symptom(edit rng: random.Rng) -> Symptom { Symptom.all[rng.below(Symptom.all.size)] }

fn any_urgency(edit rng: random.Rng) -> Urgency { Urgency.all[rng.below(Urgency.all.size)] }

fn start_correcting_2b(tab: BrowserTab) {
  tab.click(css(".rail-row strong", showing: "2B"))
  tab.click("Correct")
}

// The claims in urgency.stet can't see what the form passes them, or what it saves. All the forms
// are drawn in one pair of tabs, since opening a tab is slow.
test "only the clerk's choice makes a report Routine or less urgent" {
  set_time_limit(240s)
  (tab, other) = (open_tab("/"), open_tab("/"))
  var rng = random.new(1), filed_for_2b = Urgency.urgent
  for round in 0..40 {
    is_new = round % 2 == 0
    if is_new {
      tab.click("Log a message")
      tab.type("Apartment", "1C Lucia Ferraro")
    } else {
      start_correcting_2b(tab)
    }

    var chosen: Urgency? = none
    for _ in 0..rng.below(5) {
      match rng.below(4) {
        0 => tab.type("What the tenant said", any_symptom(edit rng).label)
        1 => tab.type("Problem", any_symptom(edit rng).label)
        2 => {
          picked = any_urgency(edit rng)
          choose_urgency(tab, picked)
          chosen = picked
        }
        else => {
          filed_for_2b = any_urgency(edit rng)
          start_correcting_2b(other)
          choose_urgency(other, filed_for_2b)
          other.click("Save report")
        }
      }
    }

    (shown, waiting) = (Urgency.from_name(tab.value("Urgency")), unsettled(tab))
    tab.click("Save report")
    saved = shown else {
      expect is_new and chosen is none and unsettled(tab) == waiting
      expect tab.texts(css("dialog [role=alert]")) == ["Choose how urgent this is."]
      tab.click("Cancel")
      continue
    }

    expect tab.count(css("dialog form")) == 0 and facts(tab).starts_with("{saved.label} ")
    match chosen {
      some(picked) => expect saved == picked
      none if is_new => expect saved != :routine
      none => expect saved.allowed <= filed_for_2b.allowed
    }

    if not is_new { filed_for_2b = saved }
  }
}

const save_or_cancel = "You've made changes. Save the report, or cancel to drop them."

test "Escape closes an untouched form, and leaves a message that's been typed" {
  tab = open_tab("/")
  tab.click("Log a message")
  tab.press("escape")
  expect tab.count(css("dialog form")) == 0

  message = "It's 2C. No heat since last night."
  tab.click("Log a message")
  tab.type("What the tenant said", message)
  for _ in 0..3 { tab.press("escape") }
  expect tab.texts(css("dialog [role=alert]")) == [save_or_cancel]
  expect tab.value("What the tenant said") == message
  expect filled_in(tab) == ["2C", "no_heat", "urgent"]
  tab.click("Save report")
  expect unsettled(tab).has("2C No heat") and tab.texts(css("blockquote")) == [message]
}

test "Escape leaves a correction that's been begun, and Cancel drops it" {
  tab = open_tab("/")
  pick(tab, "3D Flickering lights")
  before = tab.screen()
  tab.click("Correct")
  tab.type("Problem", "No power")
  tab.press("escape")
  expect tab.texts(css("dialog [role=alert]")) == [save_or_cancel]
  expect tab.value("Problem") == "no_power"
  tab.click("Cancel")
  expect tab.screen() == before and tab.is_disabled("Undo")
}

const edits = [
  ("What the tenant said", "Please ring first."),
  ("Apartment", "1C Lucia Ferraro"),
  ("Problem", "Slow drain"),
  ("Received on", "2027-01-04"),
  ("Received at", "06:05"),
  ("Urgency", "Emergency: within 4 hours"),
]

fn contents(tab: BrowserTab) -> List<Text> { edits.map(((field, _)) => tab.value(field)) }

fn expect_escape_keeps_it(tab: BrowserTab) {
  before = contents(tab)

  // A browser lets a page turn down only the first of several requests to close a dialog.
  for _ in 0..3 { tab.press("escape") }
  expect tab.texts(css("dialog[open] [role=alert]")) == [save_or_cancel] and contents(tab) == before
  tab.click("Cancel")
}

test "whichever field of either form is changed, Escape keeps it" {
  set_time_limit(120s)
  tab = open_tab("/")
  for button in ["Log a message", "Correct"] {
    for (field, text) in edits {
      // What was changed last time doesn't hold this form open.
      tab.click(button)
      expect tab.count(css("dialog form :is(input, select, textarea)")) == edits.size
      tab.press_in(field, "escape")
      expect tab.count(css("dialog form")) == 0

      tab.click(button)
      tab.type(field, text)
      expect_escape_keeps_it(tab)
    }
  }
}

test "a change counts even if it leaves the form looking as it did" {
  tab = open_tab("/")
  tab.click("Correct")
  choose_urgency(tab, :urgent)
  expect_escape_keeps_it(tab)

  tab.click("Correct")
  tab.type("Problem", "Slow drain")
  tab.type("Problem", "No heat")
  expect_escape_keeps_it(tab)
}

test "Escape closes a form that only another tab has changed" {
  (tab, other) = (open_tab("/"), open_tab("/"))
  tab.click("Correct")
  correct(other, "Urgency", "Emergency: within 4 hours")
  expect tab.value("Urgency") == "emergency"
  tab.press("escape")
  expect tab.count(css("dialog form")) == 0
}
