import test_tabs { css, open_tab }
import ../helpers {
  accept, choose, download_backup, is_at, log_message, restore_backup, restore_in_another_browser,
  set_up, unsettled,
}

with test_tabs

test "a backup restores the desk in another browser, and any other file changes nothing" {
  tab = open_tab("/")
  accept(tab, ["2B No heat"])
  good = download_backup(tab)
  expect tab.downloads()[0].name == "repairs-Alder Court-2027-01-11.json"

  other = restore_in_another_browser(`{"building": 7}`)
  expect other.is_visible("That file isn't a backup from this page, so nothing has changed.")
  restore_backup(other, good)
  expect other.texts(css(".count")) == ["5", "4", "4"]
}

test "a backup that doesn't fit its own building is refused, and the clerk is told why" {
  tab = open_tab("/")
  good = download_backup(tab)
  accept(tab, ["2B No heat"])
  edits = [
    (`"home":{"floor":5,"door":1}`, `"home":{"floor":9,"door":1}`, "a report from 9A"),
    (`"555-0111","stack":1,"riser":1`, `"555-0111","stack":1,"riser":7`, "1A on Riser 7"),
  ]
  for (was, edited, flaw) in edits {
    restore_backup(tab, good.replace(was, edited))
    expect tab.is_visible(
      "That backup has {flaw}, which isn't in its building, so nothing has changed."
    )
    expect tab.texts(css(".count")) == ["5", "4", "4"]
  }
}

test "a backup of the sample leaves the clerk's building alone, and has to fit its own grid" {
  set_time_limit(120s)
  tab = open_tab("/")
  accept(tab, ["2B No heat"])
  good = download_backup(tab)
  choose(tab, "Start the sample over")
  set_up(tab, "Maple House")
  log_message(tab, "Sparks in 1A")
  restore_backup(tab, good)
  expect tab.count(css("dialog")) == 0 and tab.texts(css(".count")) == ["5", "4", "4"]
  expect tab.texts(css("#where")) == ["Alder Court (sample) · Monday, Jan 11, 9:01 AM"]
  choose(tab, "Switch to Maple House")
  expect unsettled(tab) == ["1A Sparks or burning"]

  edits = [
    (`"floors":5`, `"floors":6`, "That backup's building is missing 6A"),
    (`"doors":4`, `"doors":3`, "That backup has a home, 1D, that's outside its building"),
  ]
  for (was, edited, flaw) in edits {
    restore_backup(tab, good.replace(was, edited))
    expect tab.is_visible("{flaw}, so nothing has changed.") and is_at(tab, "Maple House")
  }
}
