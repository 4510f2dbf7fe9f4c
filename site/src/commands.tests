import test_tabs { css, open_tab }
import ./helpers { accept, choose, go_to_jobs, unsettled }

with test_tabs

test "settling can be undone and redone, with its jobs and calls" {
  tab = open_tab("/")
  expect tab.is_disabled("Undo")
  accept(tab, ["2B No heat"])
  expect tab.texts(css(".count")) == ["5", "4", "4"]
  tab.click("Undo")
  expect tab.texts(css(".count")) == ["8", "3", "0"]
  tab.press("ctrl+shift+z")
  tab.reload()
  expect tab.texts(css(".count")) == ["5", "4", "4"]
}

test "undo can't erase what another tab has done since" {
  (tab, other) = (open_tab("/"), open_tab("/"))
  accept(tab, ["2B No heat"])
  accept(other, ["1A Slow drain"])
  expect tab.is_disabled("Undo") and unsettled(tab).size == 4
}

test "the keys walk the list, and stop at its ends" {
  tab = open_tab("/")
  tab.press("k")
  tab.press("j")
  tab.press("j")
  expect tab.texts(css("#subject")) == ["Wet ceiling in 3B"]
  go_to_jobs(tab)
  for _ in 0..9 { tab.press("j") }
  expect tab.texts(css("#subject")) == ["Wiring fault on Circuit 2"]
}

test "the keys open the form and the help" {
  tab = open_tab("/")
  tab.press("n")
  expect tab.value("What the tenant said") == ""
  tab.press("escape")
  tab.press("?")
  expect tab.texts(css("dialog h2")) == ["How it works"]
}

test "only the last 50 changes can be undone" {
  set_time_limit(120s)
  tab = open_tab("/")
  for _ in 0..51 { choose(tab, "Skip to tomorrow morning") }
  expect tab.texts(css("#where")) == ["Alder Court (sample) · Wednesday, Mar 3, 9:00 AM"]
  for _ in 0..50 { tab.click("Undo") }
  expect tab.texts(css("#where")) == ["Alder Court (sample) · Tuesday, Jan 12, 9:00 AM"]
  expect tab.is_disabled("Undo")
}
