import test_tabs { css, open_tab }
import ./helpers { accept, choose, unsettled }

with test_tabs

test "Monday's messages are listed by deadline, each with its best suggestion" {
  tab = open_tab("/")
  expect tab.texts(css("#unsettled strong")) == [
    "2B No heat", "4D No heat", "3B Wet ceiling", "5C No heat",
    "2D Dead outlet", "3D Flickering lights", "1A Slow drain", "5A Not clear yet",
  ]
  expect tab.texts(css("#unsettled .badge:first-child")) == [
    "Shared fault", "Shared fault", "Known fault", "Shared fault",
    "Failed repair", "Separate fault", "Duplicate", "Needs a call",
  ]
  expect tab.texts(css("#unsettled .deadline"))[..5] == [
    "due today 7:20 PM",
    "due today 10:05 PM",
    "due tomorrow 6:50 AM",
    "due tomorrow 7:15 AM",
    "due Sat Jan 16, 11:30 AM",
  ]
}

test "picking a report shows its message" {
  tab = open_tab("/")
  expect tab.texts(css(".detail h2")) == ["No heat in 2B"]
  tab.click(css(".rail-row strong", text: "3B Wet ceiling"))
  expect tab.texts(css(".message figcaption")) == ["Nadia Haddad, today 6:50 AM"]
}

test "every screen fits a phone, and the row that's picked is in view" {
  tab = open_tab("/")
  tab.resize(390, 800)
  tab.click("Apartment 5A")
  expect 0.0 <= tab.bounding_box(css("#picked")).x < 300.0
  accept(tab, ["2B No heat"])
  for position in 1..=5 {
    tab.click(css("[role=tab]:nth-of-type({position})"))
    expect not tab.overflows_horizontally(css("html"))
    expect not tab.overflows_horizontally(css("[role=tablist]"))
  }
}

test "saved data that can't be read gives the sample, and is kept aside" {
  tab = open_tab("/")
  tab.store(:local, "repairs-desk", `{"current": 3}`)
  tab.reload()
  accept(tab, ["2B No heat"])
  expect tab.stored(:local, "repairs-desk.unread") == `{"current": 3}`
}

test "the clerk is told if saved data can't be read, and can download it then or later" {
  tab = open_tab("/")
  expect tab.count(css("#unreadable")) == 0
  tab.store(:local, "repairs-desk", `{"current": 3}`)
  tab.reload()
  expect tab.texts(css("#unreadable p")) == [
    "What was saved in this browser can't be read, so this is a fresh sample. Nothing has been erased.",
  ]
  tab.click("Go to Backups")
  tab.click("Download what couldn't be read")
  tab.press("escape")

  accept(tab, ["2B No heat"])
  choose(tab, "Backups…")
  tab.click("Download what couldn't be read")
  expect tab.downloads().map(it => it.body.utf8_lossy()) == [`{"current": 3}`, `{"current": 3}`]
}

test "a desk that was saved with a stray report still opens, and the report can be corrected" {
  tab = open_tab("/")
  accept(tab, ["2B No heat"])
  saved = tab.stored(:local, "repairs-desk") else ""
  tab.store(
    :local,
    "repairs-desk",
    saved.replace(`"home":{"floor":3,"door":4}`, `"home":{"floor":9,"door":4}`),
  )
  tab.reload()
  accept(tab, ["9D Flickering lights"])
  expect unsettled(tab).has("9D Flickering lights")
  tab.click("Correct")
  tab.type("Apartment", "3D Mei Lin")
  tab.click("Save report")
  tab.click("Open job 106")
  expect unsettled(tab) == ["3B Wet ceiling", "2D Dead outlet", "1A Slow drain", "5A Not clear yet"]
}

test "no order of clicks and keys breaks the page" {
  set_time_limit(120s)
  open_tab("/").run_random_steps(150)
}
