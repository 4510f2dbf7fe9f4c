import test_tabs { BrowserTab, css, open_tab }
import ../helpers {
  accept, book, book_105, go_to_reports, go_to_visits, mark, open_first_job, open_job, rename,
  set_up,
}

with test_tabs

fn listed(tab: BrowserTab) -> List<Text> { tab.texts(css(".visit h3")) }

fn on_101(tab: BrowserTab, selector: Str) -> List<Text> {
  tab.texts(css(".visit[data-job='101'] {selector}"))
}

fn book_three(tab: BrowserTab) {
  book_105(tab)
  go_to_reports(tab)
  accept(tab, ["2D Dead outlet"])
  book(tab, 101, 11, "10:00", "11:00")
  mark(tab, "2D", "Agreed")
  mark(tab, "2A", "Refused")
  book(tab, 102, 12, "09:00", "10:00")
  go_to_visits(tab)
}

test "the crew's sheet has a day's visits, each with its job, its reports and its homes" {
  set_time_limit(120s)
  tab = open_tab("/")
  book_three(tab)
  expect listed(tab) == ["Job 101: Wiring fault on Circuit 2", "Job 105: Heating fault on Riser 2"]
  expect on_101(tab, "header .eyebrow") == ["Alder Court (sample) · Monday, January 11, 2027"]
  expect on_101(tab, ".when") == ["today 10:00 AM to 11:00 AM"]
  expect on_101(tab, ".facts > *") == ["Routine", "due tomorrow 10:15 AM", "Blocked by 2A"]
  expect on_101(tab, ".said") == [
    "The kitchen outlets have stopped working.",
    "Our lights dip whenever the kettle is on.",
    "The outlet by the stove is dead again. Your electrician was only here on Thursday.",
  ]
  expect on_101(tab, ".failure")
    == ["The repair of Thu Jan 7, 2:30 PM didn't hold. Replaced the breaker on the landing."]
  expect on_101(tab, "tbody tr:has(td strong)") == [
    "2D Marta Kowalski 555-0118 Reported the problem Agreed",
    "2A Hana Sato 555-0115 Reported the problem Refused",
  ]

  tab.type("Day", "2027-01-12")
  expect listed(tab) == ["Job 102: Blockage on Stack A"]
  tab.type("Day", "2027-01-13")
  expect listed(tab) == [] and tab.is_visible("Nothing is booked for Wednesday, January 13, 2027.")
  tab.type("Day", "")
  expect tab.is_visible("Choose a day to see its visits.")
}

test "the sheet fits a small phone, and is printed without the page's tabs or buttons" {
  set_time_limit(120s)
  tab = open_tab("/")
  book_three(tab)
  rename(tab, "2D", "Marta {"Kowalski".repeat(9)}")
  go_to_visits(tab)
  tab.resize(320, 700)
  for target in ["html", "[role=tablist]", ".visits"] {
    expect not tab.overflows_horizontally(css(target))
  }

  tab.resize(720, 1000)
  expect tab.is_visible(css("button, input"))
  tab.set_printing(true)
  expect not tab.is_visible(css("button, input")) and listed(tab).size == 2
  expect on_101(tab, ".printed") == ["Printed Monday, Jan 11, 9:08 AM"]
}

test "visits that start together go by job number, and a job that's finished or gone has none" {
  set_time_limit(120s)
  tab = open_tab("/")
  accept(tab, ["3B Wet ceiling"])
  book(tab, 103, 13, "09:00", "10:00")
  book(tab, 102, 13, "09:00", "12:00")
  book(tab, 104, 13, "08:00", "13:00")
  go_to_visits(tab)
  tab.type("Day", "2027-01-13")
  expect listed(tab).map(title => title.first_bytes(7).text()) == ["Job 104", "Job 102", "Job 103"]
  expect tab.texts(css(".when"))[..2]
    == ["Wed Jan 13, 8:00 AM to 1:00 PM", "Wed Jan 13, 9:00 AM to 12:00 PM After the deadline"]

  open_job(tab, 102)
  tab.click("Mark finished")
  open_job(tab, 104)
  tab.click("Take off 4A No heat, Fri Jan 8, 11:00 AM")
  go_to_visits(tab)
  tab.type("Day", "2027-01-13")
  expect listed(tab) == ["Job 103: Leak in 4B"]
}

test "the sheet says so where a home has no name, no number and no answer" {
  set_time_limit(120s)
  tab = open_tab("/")
  set_up(tab, "Maple House")
  open_first_job(tab)
  tab.type("Day", "2027-03-02")
  tab.type("Start", "10:00")
  tab.type("End", "11:00")
  tab.click("Book visit")
  go_to_visits(tab)
  tab.type("Day", "2027-03-02")
  expect on_101(tab, ".when") == ["tomorrow 10:00 AM to 11:00 AM After the deadline"]
  expect on_101(tab, ".standing") == ["Waiting, 0 of 1 agreed"]
  expect on_101(tab, "tbody tr:has(td strong)")
    == ["2C The tenant of 2C No number on file The fault is likely here Not asked"]
}
