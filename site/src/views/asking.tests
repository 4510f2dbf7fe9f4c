// Asking tenants for the time that a job is booked for.
import test_tabs { css, open_tab }
import ../helpers { book, book_105, choose, mark, open_job, rename, to_call, to_say }

with test_tabs

test "a booked job asks for its time, and counts the tries, until a home agrees or refuses" {
  tab = open_tab("/")
  book_105(tab)
  line = "Ask for access for job 105, today 1:00 PM to 3:00 PM. The riser's air vent is in their apartment."
  expect to_call(tab) == "2B 4D 5C 5D" and to_say(tab, "5D") == [line]
  mark(tab, "5D", "No answer")
  expect tab.texts(css(".tries")) == ["No answer: 1 try, the last today at 9:02 AM."]
  mark(tab, "5D", "No answer")
  expect tab.texts(css(".tries")) == ["No answer: 2 tries, the last today at 9:03 AM."]
  expect to_say(tab, "5D") == [line]

  mark(tab, "2B", "Agreed")
  mark(tab, "5D", "Refused")
  expect to_call(tab) == "2B 4D 5C"
  expect to_say(tab, "2B") == ["Say that their report (no heat) is on job 105, due today 7:20 PM."]
}

test "homes that agreed to no particular time are asked again, unless the visit is canceled first" {
  tab = open_tab("/")
  book(tab, 102, 11, "08:00", "10:00")
  expect to_call(tab) == "1A 3A"
  book(tab, 102, 13, "07:00", "08:30")
  mark(tab, "3A", "No answer")
  expect to_say(tab, "3A") == ["Ask for access for job 102, Wed Jan 13, 7:00 AM to 8:30 AM."]
  open_job(tab, 102)
  tab.click("Cancel visit")
  expect to_call(tab) == ""
  expect ["1A", "3A"].all(home => tab.is_checked("Access to {home} agreed for job 102"))
}

test "a home that has answered for a visit is asked for the deadline again when it's canceled" {
  tab = open_tab("/")
  book(tab, 102, 12, "10:00", "11:00")
  mark(tab, "3A", "Refused")
  open_job(tab, 102)
  tab.click("Cancel visit")
  expect to_call(tab) == "3A"
  expect to_say(tab, "3A") == ["Ask for access for job 102, due Wed Jan 13, 8:30 AM."]

  // That's a later answer than the refusal, which doesn't come back with its time.
  mark(tab, "3A", "Agreed")
  book(tab, 102, 12, "10:00", "11:00")
  expect to_call(tab) == "1A 3A"
}

test "a visit that has passed asks nobody until it's moved, and then asks everyone" {
  tab = open_tab("/")
  book(tab, 102, 11, "10:00", "11:00")
  mark(tab, "1A", "Agreed")
  choose(tab, "Skip to tomorrow morning")
  expect to_call(tab) == ""
  book(tab, 102, 12, "14:00", "16:00")
  expect to_call(tab) == "1A 3A"
  line = "Ask for access for job 102, today 2:00 PM to 4:00 PM."
  expect to_say(tab, "1A") == ["{line} The stack's shutoff valve is in their apartment."]
  expect to_say(tab, "3A") == [line]
}

test "a change of name withdraws that home's answer, whatever it was" {
  tab = open_tab("/")
  book(tab, 102, 12, "10:00", "11:00")
  mark(tab, "1A", "Agreed")
  mark(tab, "3A", "Refused")
  rename(tab, "3A", "Paul Novak")
  expect to_call(tab) == "3A"
  rename(tab, "1A", "Priya Shah")
  rename(tab, "1A", "Priya Nair")
  expect to_call(tab) == "1A 3A"
}
