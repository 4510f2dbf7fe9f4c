import test_tabs { css, open_tab }
import ../helpers { choose, go_to_calls, go_to_jobs, go_to_reports, set_up }

with test_tabs

test "a new building starts empty on every screen" {
  tab = open_tab("/")
  set_up(tab, "Birch House", floors: 2, doors: 3)
  expect tab.texts(css(".room .number")) == ["1A", "1B", "1C", "2A", "2B", "2C"]
  go_to_reports(tab)
  expect tab.is_visible("No messages yet")
  go_to_jobs(tab)
  expect tab.is_visible("No jobs yet")
  go_to_calls(tab)
  expect tab.is_visible("No open job needs anyone let in.")
}

test "a building needs a name and a size that can be drawn" {
  tab = open_tab("/")
  choose(tab, "Set up your own building…")
  expect tab.is_disabled("Set it up")
  tab.type("Name", "Tower")
  expect not tab.is_disabled("Set it up")
  tab.type("Floors 1 to 12", "13")
  expect tab.is_disabled("Set it up")
}
