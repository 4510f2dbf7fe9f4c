import test_tabs { BrowserTab, css, open_tab }
import ../helpers {
  accept, drawn_for, go_to_building, go_to_calls, go_to_reports, pick, type_in_home,
}

with test_tabs

test "a home shows what it shares, and what it has reported" {
  tab = open_tab("/")
  go_to_building(tab)
  tab.click("Apartment 2D")
  expect tab.texts(css(".shared-with")) == [
    "Shared with 1D, 3D, 4D and 5D.",
    "Shared with 1C, 1D, 2B, 2C, 3D, 4C, 4D, 5C and 5D.",
    "Shared with 2A, 2B and 2C.",
  ]
  expect tab.texts(css("#history li"))
    == ["Dead outlet Sat Jan 9, 11:30 AM Waiting", "Dead outlet Tue Jan 5, 10:15 AM Job 101"]
  tab.click("Job 101")
  expect tab.texts(css("#subject")) == ["Wiring fault on Circuit 2"]
}

test "a home with its own heating is no longer suggested as part of any shared fault" {
  tab = open_tab("/")
  go_to_building(tab)
  pick(tab, "2B")
  tab.type("Heating line", "Its own supply")
  expect drawn_for(tab, ".branch.lit") == ""
  go_to_reports(tab)
  expect tab.texts(css(".option strong")) == ["New job: Heating fault in 2B"]
  pick(tab, "4D No heat")
  expect drawn_for(tab, ".trail") == "4D 5C"
}

test "a home that's moved to a repaired circuit counts against that repair" {
  tab = open_tab("/")
  go_to_building(tab)
  pick(tab, "3D")
  tab.type("Wiring line", "Circuit 2")
  expect drawn_for(tab, ".branch.lit") == "2A 2B 2C 2D 3D"
  go_to_reports(tab)
  pick(tab, "3D Flickering lights")
  expect tab.texts(css(".option.chosen .badge")) == ["Failed repair"]
}

test "a name and a number are kept when the clerk goes straight on to another home" {
  tab = open_tab("/")
  accept(tab, ["1A Slow drain"])
  go_to_building(tab)
  tab.type("Tenant", " Priya Shah ")
  tab.type("Phone", "")
  tab.click("Apartment 1B")
  expect tab.value("Tenant") == "Tom Becker"
  go_to_calls(tab)
  expect tab.texts(css(".call header")) == ["1A Priya Shah No number on file"]
}

// Whether each row of the sample's access list is agreed: 1A, 3A, 4B and 4A.
fn agreed(tab: BrowserTab) -> List<Bool> {
  rows = [("1A", 102), ("3A", 102), ("4B", 103), ("4A", 104)]
  rows.map(((home, job)) => tab.is_checked("Access to {home} agreed for job {job}"))
}

test "a new name on a home withdraws its agreement to access, until that's undone" {
  tab = open_tab("/")
  type_in_home(tab, "3A", "Phone", "555-0199")
  go_to_calls(tab)
  expect tab.count(css(".call")) == 0 and agreed(tab) == [true, true, true, true]

  type_in_home(tab, "3A", "Tenant", "Paul Novak")
  go_to_calls(tab)
  expect agreed(tab) == [true, false, true, true]
  expect tab.texts(css(".call header")) == ["3A Paul Novak 555-0199"]
  expect tab.texts(css(".script")) == ["Ask for access for job 102, due Wed Jan 13, 8:30 AM."]

  tab.click("Undo")
  expect tab.count(css(".call")) == 0 and agreed(tab) == [true, true, true, true]
}

test "typing the old name back doesn't restore an agreement, even after a reload" {
  tab = open_tab("/")
  type_in_home(tab, "3A", "Tenant", "Paul Novak")
  go_to_calls(tab)
  type_in_home(tab, "3A", "Tenant", "Dev Malhotra")
  go_to_calls(tab)
  expect agreed(tab) == [true, false, true, true]
  tab.reload()
  go_to_calls(tab)
  expect agreed(tab) == [true, false, true, true]
  expect tab.texts(css(".call h3")) == ["Dev Malhotra"]
  expect tab.texts(css(".script")) == ["Ask for access for job 102, due Wed Jan 13, 8:30 AM."]
}

test "the same name withdraws nothing, and a change to or from a blank does" {
  (tab, other) = (open_tab("/"), open_tab("/"))
  go_to_calls(other)
  type_in_home(tab, "3A", "Tenant", " Dev Malhotra ")
  go_to_calls(tab)
  expect agreed(other) == [true, true, true, true]
  for name in ["", "Paul Novak"] {
    type_in_home(tab, "3A", "Tenant", name)
    go_to_calls(tab)
    expect agreed(other) == [true, false, true, true]
    other.click(css(".call[data-home='3A'] button", text: "Agreed"))
    expect agreed(tab) == [true, true, true, true]
  }
}
