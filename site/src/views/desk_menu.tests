import test_tabs { css, open_tab, wait }
import ../helpers { choose, is_at, log_message, open_tab_in, set_up, unsettled }

with test_tabs

test "the clerk's building runs on the real clock, and outlasts a visit to the sample" {
  tab = open_tab("/")
  set_up(tab, "Birch House")
  log_message(tab, "No power in 2C")
  wait(239m)
  expect tab.count(css(".overdue")) == 0
  wait(2m)
  expect tab.count(css(".rail .overdue")) == 1
  choose(tab, "Switch to the sample")
  choose(tab, "Start the sample over")
  expect unsettled(tab).size == 8
  choose(tab, "Switch to Birch House")
  expect unsettled(tab) == ["2C No power"]
}

test "a message that's being typed outlasts another tab's visit to the sample" {
  (tab, other) = (open_tab("/"), open_tab("/"))
  set_up(tab, "Birch House")
  tab.click("Log a message")
  tab.type("What the tenant said", "No power in 2C")
  choose(other, "Switch to the sample")
  expect tab.value("What the tenant said") == "No power in 2C"
  tab.click("Save report")
  expect tab.texts(css("dialog [role=alert]"))
    == ["This is for Birch House, and another tab has switched to Alder Court (sample)."]
  choose(other, "Switch to Birch House")
  tab.click("Save report")
  expect is_at(tab, "Birch House") and unsettled(tab) == ["2C No power"]
}

type Swap = switching | replacing | undoing

test "a form keeps its words, and saves nothing, in any building but its own" {
  set_time_limit(120s)
  (swap, button) =
    (each(Swap.switching, Swap.replacing, Swap.undoing), each("Log a message", "Correct"))
  (tab, other) = (open_tab("/"), open_tab("/"))
  set_up(other, "Birch House")
  log_message(other, "No heat in 1A")
  tab.click(button)
  tab.type("What the tenant said", "No power in 2C")
  match swap {
    :switching => choose(other, "Switch to the sample")
    :replacing => {
      set_up(other, "Cedar House")
      other.click("Replace")
    }
    :undoing => for _ in 0..2 { other.press("ctrl+z") }
  }

  saved = tab.stored(:local, "repairs-desk")
  tab.click("Save report")
  expect not is_at(tab, "Birch House") and tab.stored(:local, "repairs-desk") == saved
  expect tab.value("What the tenant said") == "No power in 2C"
}

test "reports that are left until tomorrow fall overdue" {
  tab = open_tab("/")
  choose(tab, "Skip to tomorrow morning")
  expect tab.texts(css("#where")) == ["Alder Court (sample) · Tuesday, Jan 12, 9:00 AM"]
  expect tab.count(css(".rail .overdue")) == 4
}

test "the clerk's building keeps local time, and the sample is the same everywhere" {
  tab = open_tab_in("Asia/Tokyo")
  expect tab.texts(css("#where")) == ["Alder Court (sample) · Monday, Jan 11, 9:00 AM"]
  set_up(tab, "Birch House")

  // The tests' clock starts at 9:00 in the morning, UTC.
  tab.click("Log a message")
  expect tab.value("Received at") == "18:00"
  tab.type("What the tenant said", "No power in 2C")
  tab.type("Received at", "17:30")
  tab.click("Save report")
  expect tab.texts(css(".facts .deadline")) == ["due today 9:30 PM"]
}
