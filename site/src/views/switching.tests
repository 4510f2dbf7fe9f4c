import json
import test_tabs { css, open_tab }
import ../rules/backup
import ../rules/shelf { Shelf }
import ../helpers {
  choose, download_backup, is_at, log_message, open_tab_in, restore_backup, set_up, unsettled,
}

with test_tabs

test "the clerk's building is only replaced after a question, and Undo brings it back" {
  tab = open_tab("/")
  set_up(tab, "Birch House")
  set_up(tab, "Cedar House")
  tab.click(css("dialog.confirm button", text: "Cancel"))
  expect is_at(tab, "Birch House")
  tab.click("Set it up")
  tab.click("Replace")
  expect is_at(tab, "Cedar House")
  tab.click("Undo")
  expect is_at(tab, "Birch House")
}

test "the backup that's offered before a building is replaced is of that building" {
  set_time_limit(120s)
  tab = open_tab("/")
  set_up(tab, "Maple House")
  empty = download_backup(tab)
  log_message(tab, "Sparks in 1A")
  choose(tab, "Switch to the sample")
  restore_backup(tab, empty)
  expect tab.is_visible("Replace Maple House?")
  tab.click("Download a backup")
  tab.click("Replace")
  expect is_at(tab, "Maple House") and tab.texts(css(".count")) == ["0", "0", "0"]
  expect tab.downloads()[1].name == "repairs-Maple House-2027-03-01.json"

  tab.reload()
  restore_backup(tab, tab.downloads()[1].text())
  tab.click("Replace")
  expect unsettled(tab) == ["1A Sparks or burning"]
}

test "however a building is replaced, the question's download has all that goes" {
  set_time_limit(120s)
  (shows_sample, is_restoring) = (each(false, true), each(false, true))

  // It's still February 28 there, and the sample's own day is January 11.
  (tab, other) = (open_tab_in("Pacific/Honolulu"), open_tab("/"))
  set_up(tab, "Maple House")
  empty = download_backup(tab)
  if shows_sample { choose(tab, "Switch to the sample") }
  if is_restoring { restore_backup(tab, empty) } else { set_up(tab, "Cedar House") }

  // The download has even what came in while the question was open.
  if shows_sample { choose(other, "Switch to Maple House") }
  log_message(other, "Sparks in 1A")
  if shows_sample { choose(other, "Switch to the sample") }
  saved = json.decode<Shelf>(tab.stored(:local, "repairs-desk") else "")
  going = if shows_sample { saved.put_away } else { saved.current }
  tab.click("Download a backup")
  file = tab.downloads()[1]
  expect backup.parse(file.text()) == going and going?.desk.entries.size == 1
  expect file.name == "repairs-Maple House-2027-02-28.json"
  expect tab.is_visible("Replace Maple House?")
  tab.click("Replace")
  expect is_at(tab, if is_restoring { "Maple House" } else { "Cedar House" })
  expect tab.count(css("dialog")) == 0 and tab.texts(css(".count")) == ["0", "0", "0"]
}

test "Escape only closes the question, and so does another tab's Undo of the building" {
  (tab, other) = (open_tab("/"), open_tab("/"))
  set_up(other, "Maple House")
  set_up(tab, "Cedar House")
  expect tab.texts(css("dialog h2")) == ["Your own building", "Replace Maple House?"]
  tab.press("escape")
  expect tab.texts(css("dialog h2")) == ["Your own building"] and is_at(tab, "Maple House")
  tab.click("Set it up")
  for button in ["Undo", "Redo"] {
    other.click(button)
    expect tab.texts(css("dialog h2")) == ["Your own building"]
  }
}
