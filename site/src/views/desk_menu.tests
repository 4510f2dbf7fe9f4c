import json
import test_tabs { BrowserTab, css, open_tab, wait }
import ../rules/backup
import ../rules/shelf { Shelf }
import ../helpers {
  accept, choose, download_backup, go_to_calls, go_to_jobs, go_to_reports, log_message, open_tab_in,
  restore_backup, restore_in_another_browser, set_up, unsettled,
}

with test_tabs

fn is_at(tab: BrowserTab, name: Str) -> Bool { tab.texts(css("#where"))[0].starts_with("{name} ·") }

test "a new building starts empty on every screen" {
  tab = open_tab("/")
  set_up(tab, "Birch House", floors: 2, doors: 3)
  expect tab.texts(css(".room .number")) == ["1A", "1B", "1C", "2A", "2B", "2C"]
  go_to_reports(tab)
  expect tab.is_visible("No messages yet")
  go_to_jobs(tab)
  expect tab.is_visible("No jobs yet")
  go_to_calls(tab)
  expect tab.is_visible("No open job needs anyone let in.")
}

test "a building needs a name and a size that can be drawn" {
  tab = open_tab("/")
  choose(tab, "Set up your own building…")
  expect tab.is_disabled("Set it up")
  tab.type("Name", "Tower")
  expect not tab.is_disabled("Set it up")
  tab.type("Floors 1 to 12", "13")
  expect tab.is_disabled("Set it up")
}

test "the clerk's building runs on the real clock, and outlasts a visit to the sample" {
  tab = open_tab("/")
  set_up(tab, "Birch House")
  log_message(tab, "No power in 2C")
  wait(239m)
  expect tab.count(css(".overdue")) == 0
  wait(2m)
  expect tab.count(css(".rail .overdue")) == 1
  choose(tab, "Switch to the sample")
  choose(tab, "Start the sample over")
  expect unsettled(tab).size == 8
  choose(tab, "Switch to Birch House")
  expect unsettled(tab) == ["2C No power"]
}

test "the clerk's building is only replaced after a question, and Undo brings it back" {
  tab = open_tab("/")
  set_up(tab, "Birch House")
  set_up(tab, "Cedar House")
  tab.click(css("dialog.confirm button", text: "Cancel"))
  expect is_at(tab, "Birch House")
  tab.click("Set it up")
  tab.click("Replace")
  expect is_at(tab, "Cedar House")
  tab.click("Undo")
  expect is_at(tab, "Birch House")
}

test "a message that's being typed outlasts another tab's visit to the sample" {
  (tab, other) = (open_tab("/"), open_tab("/"))
  set_up(tab, "Birch House")
  tab.click("Log a message")
  tab.type("What the tenant said", "No power in 2C")
  choose(other, "Switch to the sample")
  expect tab.value("What the tenant said") == "No power in 2C"
  tab.click("Save report")
  expect tab.texts(css("dialog [role=alert]"))
    == ["This is for Birch House, and another tab has switched to Alder Court (sample)."]
  choose(other, "Switch to Birch House")
  tab.click("Save report")
  expect is_at(tab, "Birch House") and unsettled(tab) == ["2C No power"]
}

type Swap = switching | replacing | undoing

test "a form keeps its words, and saves nothing, in any building but its own" {
  set_time_limit(120s)
  (swap, button) =
    (each(Swap.switching, Swap.replacing, Swap.undoing), each("Log a message", "Correct"))
  (tab, other) = (open_tab("/"), open_tab("/"))
  set_up(other, "Birch House")
  log_message(other, "No heat in 1A")
  tab.click(button)
  tab.type("What the tenant said", "No power in 2C")
  match swap {
    :switching => choose(other, "Switch to the sample")
    :replacing => {
      set_up(other, "Cedar House")
      other.click("Replace")
    }
    :undoing => for _ in 0..2 { other.press("ctrl+z") }
  }

  saved = tab.stored(:local, "repairs-desk")
  tab.click("Save report")
  expect not is_at(tab, "Birch House") and tab.stored(:local, "repairs-desk") == saved
  expect tab.value("What the tenant said") == "No power in 2C"
}

test "reports that are left until tomorrow fall overdue" {
  tab = open_tab("/")
  choose(tab, "Skip to tomorrow morning")
  expect tab.texts(css("#where")) == ["Alder Court (sample) · Tuesday, Jan 12, 9:00 AM"]
  expect tab.count(css(".rail .overdue")) == 4
}

test "a backup restores the desk in another browser, and any other file changes nothing" {
  tab = open_tab("/")
  accept(tab, ["2B No heat"])
  good = download_backup(tab)
  expect tab.downloads()[0].name == "repairs-Alder Court-2027-01-11.json"

  other = restore_in_another_browser(`{"building": 7}`)
  expect other.is_visible("That file isn't a backup from this page, so nothing has changed.")
  restore_backup(other, good)
  expect other.texts(css(".count")) == ["5", "4", "4"]
}

test "a backup that doesn't fit its own building is refused, and the clerk is told why" {
  tab = open_tab("/")
  good = download_backup(tab)
  accept(tab, ["2B No heat"])
  edits = [
    (`"home":{"floor":5,"door":1}`, `"home":{"floor":9,"door":1}`, "a report from 9A"),
    (`"555-0111","stack":1,"riser":1`, `"555-0111","stack":1,"riser":7`, "1A on Riser 7"),
  ]
  for (was, edited, flaw) in edits {
    restore_backup(tab, good.replace(was, edited))
    expect tab.is_visible(
      "That backup has {flaw}, which isn't in its building, so nothing has changed."
    )
    expect tab.texts(css(".count")) == ["5", "4", "4"]
  }
}

test "the clerk's building keeps local time, and the sample is the same everywhere" {
  tab = open_tab_in("Asia/Tokyo")
  expect tab.texts(css("#where")) == ["Alder Court (sample) · Monday, Jan 11, 9:00 AM"]
  set_up(tab, "Birch House")

  // The tests' clock starts at 9:00 in the morning, UTC.
  tab.click("Log a message")
  expect tab.value("Received at") == "18:00"
  tab.type("What the tenant said", "No power in 2C")
  tab.type("Received at", "17:30")
  tab.click("Save report")
  expect tab.texts(css(".facts .deadline")) == ["due today 9:30 PM"]
}

test "the backup that's offered before a building is replaced is of that building" {
  set_time_limit(120s)
  tab = open_tab("/")
  set_up(tab, "Maple House")
  empty = download_backup(tab)
  log_message(tab, "Sparks in 1A")
  choose(tab, "Switch to the sample")
  restore_backup(tab, empty)
  expect tab.is_visible("Replace Maple House?")
  tab.click("Download a backup")
  tab.click("Replace")
  expect is_at(tab, "Maple House") and tab.texts(css(".count")) == ["0", "0", "0"]
  expect tab.downloads()[1].name == "repairs-Maple House-2027-03-01.json"

  tab.reload()
  restore_backup(tab, tab.downloads()[1].text())
  tab.click("Replace")
  expect unsettled(tab) == ["1A Sparks or burning"]
}

test "however a building is replaced, the question's download has all that goes" {
  set_time_limit(120s)
  (shows_sample, is_restoring) = (each(false, true), each(false, true))

  // It's still February 28 there, and the sample's own day is January 11.
  (tab, other) = (open_tab_in("Pacific/Honolulu"), open_tab("/"))
  set_up(tab, "Maple House")
  empty = download_backup(tab)
  if shows_sample { choose(tab, "Switch to the sample") }
  if is_restoring { restore_backup(tab, empty) } else { set_up(tab, "Cedar House") }

  // The download has even what came in while the question was open.
  if shows_sample { choose(other, "Switch to Maple House") }
  log_message(other, "Sparks in 1A")
  if shows_sample { choose(other, "Switch to the sample") }
  saved = json.decode<Shelf>(tab.stored(:local, "repairs-desk") else "")
  going = if shows_sample { saved.put_away } else { saved.current }
  tab.click("Download a backup")
  file = tab.downloads()[1]
  expect backup.parse(file.text()) == going and going?.desk.entries.size == 1
  expect file.name == "repairs-Maple House-2027-02-28.json"
  expect tab.is_visible("Replace Maple House?")
  tab.click("Replace")
  expect is_at(tab, if is_restoring { "Maple House" } else { "Cedar House" })
  expect tab.count(css("dialog")) == 0 and tab.texts(css(".count")) == ["0", "0", "0"]
}

test "Escape only closes the question, and so does another tab's Undo of the building" {
  (tab, other) = (open_tab("/"), open_tab("/"))
  set_up(other, "Maple House")
  set_up(tab, "Cedar House")
  expect tab.texts(css("dialog h2")) == ["Your own building", "Replace Maple House?"]
  tab.press("escape")
  expect tab.texts(css("dialog h2")) == ["Your own building"] and is_at(tab, "Maple House")
  tab.click("Set it up")
  for button in ["Undo", "Redo"] {
    other.click(button)
    expect tab.texts(css("dialog h2")) == ["Your own building"]
  }
}

test "a backup of the sample leaves the clerk's building alone, and has to fit its own grid" {
  set_time_limit(120s)
  tab = open_tab("/")
  accept(tab, ["2B No heat"])
  good = download_backup(tab)
  choose(tab, "Start the sample over")
  set_up(tab, "Maple House")
  log_message(tab, "Sparks in 1A")
  restore_backup(tab, good)
  expect tab.count(css("dialog")) == 0 and tab.texts(css(".count")) == ["5", "4", "4"]
  expect tab.texts(css("#where")) == ["Alder Court (sample) · Monday, Jan 11, 9:01 AM"]
  choose(tab, "Switch to Maple House")
  expect unsettled(tab) == ["1A Sparks or burning"]

  edits = [
    (`"floors":5`, `"floors":6`, "That backup's building is missing 6A"),
    (`"doors":4`, `"doors":3`, "That backup has a home, 1D, that's outside its building"),
  ]
  for (was, edited, flaw) in edits {
    restore_backup(tab, good.replace(was, edited))
    expect tab.is_visible("{flaw}, so nothing has changed.") and is_at(tab, "Maple House")
  }
}
