import test_tabs { BrowserTab, css, open_tab }
import ../helpers {
  accept, choose, facts, go_to_calls, go_to_jobs, go_to_reports, hold_unclear, log_message, pick,
  put_on_hold, settle_monday, take_option, to_call, to_say,
}

with test_tabs

test "Monday's work gives the tenants to call, with the most pressing first" {
  tab = open_tab("/")
  go_to_calls(tab)
  expect tab.count(css(".call")) == 0 and tab.count(css("#calls .notice")) == 1
  go_to_reports(tab)
  settle_monday(tab)
  go_to_calls(tab)
  expect tab.texts(css(".call .tile")).join(" ") == "2B 4D 5C 5D 4B 3B 2D 2A 1A 3D 5A"
  expect tab.texts(css("[role=tab]"))[2] == "Calls and access 11"
  expect tab.texts(css(".call[data-home='5D'] header")) == ["5D Ruth Castillo 555-0130"]
  expect to_say(tab, "5D") == [
    "Ask for access for job 105, due today 7:20 PM. The riser's air vent is in their apartment.",
  ]
  expect to_say(tab, "1A")
    == ["Say that their report (slow drain) is on job 102, due Wed Jan 13, 8:30 AM."]
  expect to_say(tab, "2D")[0]
    == "Apologize that the repair didn't hold (dead outlet). Job 101 is open again, due tomorrow 10:15 AM."
  expect to_say(tab, "5A") == ["Ask what is wrong, and where."]
}

test "the access table has each apartment for each open job" {
  tab = open_tab("/")
  accept(tab, ["3B Wet ceiling"])
  go_to_calls(tab)
  expect tab.texts(css("#access tbody tr:has(td strong)")) == [
    "4B 103 The fault is likely here tomorrow 6:50 AM",
    "3B 103 Reported the problem tomorrow 6:50 AM",
    "1A 102 Has the stack's valve Wed Jan 13, 8:30 AM",
    "3A 102 Reported the problem Wed Jan 13, 8:30 AM",
    "4A 104 The fault is likely here Fri Jan 15, 11:00 AM",
  ]

  // 4B agreed to a visit by Thursday, and now it has to be by tomorrow.
  expect not tab.is_checked("Access to 4B agreed for job 103")
  expect tab.is_checked("Access to 4A agreed for job 104")
}

test "access that's agreed on a call is ticked in the table, and unticking it asks again" {
  tab = open_tab("/")
  accept(tab, ["3B Wet ceiling"])
  go_to_calls(tab)
  tab.click(css(".call[data-home='3B'] button", text: "Agreed"))
  expect tab.is_checked("Access to 3B agreed for job 103") and to_say(tab, "3B").size == 1
  tab.click(css(".call[data-home='3B'] button", text: "Done"))
  expect tab.texts(css(".call .tile")) == ["4B"]
  tab.click("Access to 3B agreed for job 103")
  expect to_say(tab, "3B") == ["Ask for access for job 103, due tomorrow 6:50 AM."]
}

test "finishing a job swaps its access for calls to check on it" {
  tab = open_tab("/")
  go_to_jobs(tab)
  tab.click("Mark finished")
  go_to_calls(tab)
  expect tab.texts(css("#access td strong")) == ["4B", "4A"]
  expect to_say(tab, "3A") == ["Job 102 is finished. Check that the trouble (slow drain) has gone."]
}

fn access_on(tab: BrowserTab, job: Str) -> List<Text> {
  go_to_jobs(tab)
  pick(tab, job)
  tab.texts(css("#job-access li"))
}

test "the homes above two wet ceilings on a stack are asked for access, and told why" {
  tab = open_tab("/")
  log_message(tab, "1C: my ceiling is wet")
  log_message(tab, "3C: my ceiling is wet")
  tab.click("New job: Leak on Stack C")
  expect tab.texts(css(".outcome dd"))[2] == "1C, 2C, 3C and 4C (1C has the stack's valve)"
  tab.click("Open job 105 for 2 reports")

  go_to_calls(tab)
  expect tab.texts(css(".call .tile")).sorted() == ["1C", "2C", "3C", "4C"]
  for home in ["2C", "4C"] {
    expect to_say(tab, home) == [
      "Ask for access for job 105, due tomorrow 9:00 AM. Their apartment is above a wet ceiling.",
    ]
  }

  expect tab.texts(css("#access tbody tr:has(td strong)"))[..4] == [
    "1C 105 Has the stack's valve tomorrow 9:00 AM",
    "3C 105 Reported the problem tomorrow 9:00 AM",
    "2C 105 Is above a wet ceiling tomorrow 9:00 AM",
    "4C 105 Is above a wet ceiling tomorrow 9:00 AM",
  ]
  expect access_on(tab, "Leak on Stack C") == [
    "1C Has the stack's valve", "3C Reported the problem",
    "2C Is above a wet ceiling", "4C Is above a wet ceiling",
  ]
  tab.click("Take off 3C Wet ceiling, today 9:01 AM")
  expect tab.texts(css("#job-access li"))
    == ["1C Has the stack's valve", "2C Is above a wet ceiling"]
}

test "a home above a wet ceiling that's listed anyway keeps its reason" {
  tab = open_tab("/")
  log_message(tab, "2B: my ceiling is wet")
  take_option(tab, "Wider job: Leak on Stack B")
  expect access_on(tab, "Leak on Stack B").sorted() == [
    "1B Has the stack's valve", "2B Reported the problem",
    "3B Reported the problem", "4B Reported the problem",
  ]
  expect facts(tab).starts_with("Job 103 ")
}

test "a wet ceiling on the top floor adds no home" {
  tab = open_tab("/")
  log_message(tab, "5D: my ceiling is wet")
  take_option(tab, "New job: Leak in the roof")
  expect access_on(tab, "Leak in the roof") == ["5D Reported the problem"]
}

test "the home above a wet ceiling needs access on a job that's chosen by hand" {
  tab = open_tab("/")
  pick(tab, "3B Wet ceiling")
  tab.click("Choose a job")
  tab.click("Job 104: Heating fault in 4A")
  tab.click("Add to job 104")
  expect access_on(tab, "Heating fault in 4A")
    == ["4A The fault is likely here", "3B Reported the problem", "4B Is above a wet ceiling"]
}

test "a report that's corrected to another home is news to that tenant, even on the same job" {
  tab = open_tab("/")
  go_to_jobs(tab)
  tab.click("Take off 3A Slow drain, Wed Jan 6, 1:05 PM")
  go_to_reports(tab)
  pick(tab, "3A Slow drain")
  tab.click("Correct")
  tab.type("Apartment", "2A Hana Sato")
  tab.click("Save report")
  tab.click("Add to job 102")
  go_to_calls(tab)
  expect tab.texts(css(".call .tile")) == ["2A"]
  expect to_say(tab, "2A") == [
    "Say that their report (slow drain) is on job 102, due Wed Jan 13, 8:30 AM.",
    "Ask for access for job 102, due Wed Jan 13, 8:30 AM.",
  ]
}

test "a home whose first complaint reopens a job gets no apology for its repair" {
  tab = open_tab("/")
  log_message(tab, "It's 2C. Our kitchen outlet is dead.", urgency: "Routine: within 7 days")
  tab.click("Reopen job 101")
  go_to_calls(tab)
  ask = "Ask for access for job 101, due tomorrow 10:15 AM."
  to_2d: List<Text> = [
    "Apologize that the repair didn't hold (dead outlet). Job 101 is open again, due tomorrow 10:15 AM.",
    ask,
  ]
  expect tab.texts(css(".call .tile")) == ["2D", "2A", "2C"]
  expect to_say(tab, "2D") == to_2d
  expect to_say(tab, "2A") == [
    "Apologize that the repair didn't hold (flickering lights). Job 101 is open again, due tomorrow 10:15 AM.",
    ask,
  ]
  to_2c: List<Text> = [
    "Say that their report (dead outlet) is on job 101, due tomorrow 10:15 AM.",
    ask,
  ]
  expect to_say(tab, "2C") == to_2c and tab.is_visible("Done, 2C: {to_2c[0]}")

  go_to_reports(tab)
  accept(tab, ["2D Dead outlet"])
  go_to_calls(tab)
  expect to_say(tab, "2D") == to_2d and to_say(tab, "2C") == to_2c
}

test "a home that had the repair gets the apology, even on a call about a later report alone" {
  tab = open_tab("/")
  go_to_jobs(tab)
  pick(tab, "Wiring fault on Circuit 2")
  tab.click("It didn't hold: reopen")
  go_to_calls(tab)
  tab.click(css(".call[data-home='2D'] button", text: "Done"))
  go_to_reports(tab)
  accept(tab, ["2D Dead outlet"])
  go_to_calls(tab)
  expect to_say(tab, "2D")[0].starts_with("Apologize that the repair didn't hold (dead outlet).")
}

test "an Emergency on hold is called by its deadline, with its urgency and the tenant's words" {
  set_time_limit(120s)
  tab = open_tab("/")
  accept(tab, ["2B No heat", "1A Slow drain"])
  log_message(tab, "I can smell gas in 1C", urgency: "Emergency: within 4 hours")
  for report in ["1C Not clear yet", "5A Not clear yet"] { hold_unclear(tab, report) }
  pick(tab, "3B Wet ceiling")
  put_on_hold(tab, "Tenant didn't answer")
  expect to_call(tab) == "1C 2B 4D 5C 5D 3B 1A 5A"
  expect tab.texts(css(".call li:has(.held)")) == [
    "Ask what is wrong, and where. Emergency due today 1:02 PM I can smell gas in 1C Done",
    "Try them again about their report (wet ceiling). Urgent due tomorrow 6:50 AM There's a brown patch on my bathroom ceiling, and it has started to drip. Done",
    "Ask what is wrong, and where. Routine due Mon Jan 18, 8:40 AM Hello, it's Mrs. Lund. It's doing that thing again. Could somebody call me? Done",
  ]
}

test "a line about a report on hold says when it's overdue, and has no words if there were none" {
  tab = open_tab("/")
  tab.click("Correct")
  tab.type("What the tenant said", "")
  tab.click("Save report")
  put_on_hold(tab, "Waiting for an inspection")
  choose(tab, "Skip to tomorrow morning")
  expect to_call(tab) == "2B" and tab.count(css(".call .said")) == 0
  expect tab.texts(css(".call .held")) == ["Urgent overdue since yesterday 7:20 PM"]
}

test "a home's lines go by deadline, and its call moves down when the most pressing is Done" {
  set_time_limit(120s)
  tab = open_tab("/")
  accept(tab, ["1A Slow drain"])
  log_message(tab, "No power in 1A")
  put_on_hold(tab, "Waiting for an inspection")
  log_message(tab, "1A: my window is stuck", urgency: "Routine: within 7 days")
  tab.click("Hold it and call the tenant")
  accept(tab, ["2B No heat"])
  inspection = "Say that their report (no power) is waiting for an inspection."
  expect to_call(tab) == "1A 2B 4D 5C 5D"
  expect tab.texts(css(".call[data-home='1A'] li")) == [
    "{inspection} Emergency due today 1:01 PM No power in 1A Done",
    "Say that their report (slow drain) is on job 102, due Wed Jan 13, 8:30 AM. Done",
    "Ask what is wrong, and where. Routine due Mon Jan 18, 9:03 AM 1A: my window is stuck Done",
  ]
  tab.click("Done, 1A: {inspection}")
  expect to_call(tab) == "2B 4D 5C 5D 1A"
}
