import test_tabs { css, open_tab }
import ../helpers { drawn_cause, drawn_for, pick }

with test_tabs

test "the cold homes are traced to Riser 2, which also feeds 2B but not 3C" {
  tab = open_tab("/")
  expect drawn_cause(tab) == "Riser 2"
  expect drawn_for(tab, ".room.focus") == "2B"
  expect drawn_for(tab, ".room.affected") == "2B 4D 5C"
  expect drawn_for(tab, ".trail") == "2B 4D 5C"
  expect drawn_for(tab, ".branch.lit") == "1C 1D 2B 2C 2D 3D 4C 4D 5C 5D"

  // From the cellar under column C, up to the second floor, and left into column B.
  expect tab.attribute(css(".trail[data-home='2B']"), "points") == "368,482 368,358 212,358 212,339"
}

test "a wet ceiling drips from the bath overhead" {
  tab = open_tab("/")
  pick(tab, "3B Wet ceiling")
  expect drawn_cause(tab) == "4B" and tab.count(css(".drips")) == 1
  expect tab.texts(css(".plate"))
    == ["Stack A", "Stack B", "Stack C", "Stack D", "Water main", "Roof"]
}

test "homes are marked with their waiting reports and open jobs" {
  tab = open_tab("/")
  expect drawn_for(tab, ".markers:has(.report)") == "1A 2B 2D 3B 3D 4D 5A 5C"
  expect drawn_for(tab, ".markers:has(.job)") == "1A 3A 4A 4B"
  expect tab.texts(css(".markers .job")) == ["Job 102", "Job 102", "Job 104", "Job 103"]
}

test "another service can be looked at until a home is picked" {
  tab = open_tab("/")
  tab.click("Water")
  expect tab.count(css(".drawing .cause")) == 0 and drawn_for(tab, ".trail") == ""
  tab.click("Apartment 2D")
  expect tab.texts(css(".detail h2")) == ["Dead outlet in 2D"]
  expect drawn_cause(tab) == "Circuit 2"
}
