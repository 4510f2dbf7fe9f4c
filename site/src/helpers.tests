// Steps and questions that the page tests share.
import test_tabs { BrowserTab, css, open_blank_tab, open_tab }

with test_tabs

// Picks a report or a job from the list at the side.
pub fn pick(tab: BrowserTab, title: Str) { tab.click(css(".rail-row strong", text: title)) }

// The homes, from the ground up, for which the drawing has an element that matches `selector`.
pub fn drawn_for(tab: BrowserTab, selector: Str) -> Text {
  var homes = List<Text>()
  for floor in 1..=5 {
    for door in ["A", "B", "C", "D"] {
      if tab.count(css("{selector}[data-home='{floor}{door}']")) > 0 { homes.push("{floor}{door}") }
    }
  }

  homes.join(" ")
}

pub fn drawn_cause(tab: BrowserTab) -> Text? { tab.attribute(css(".drawing .cause"), "data-part") }

// The line under the heading of the report or job that's showing.
pub fn facts(tab: BrowserTab) -> Text { tab.texts(css(".facts"))[0] }

// Accepts the best suggestion for each of these reports.
pub fn accept(tab: BrowserTab, titles: [Str]) {
  for title in titles {
    pick(tab, title)
    tab.click(css("#settle"))
  }
}

// Takes another of the options for the report that's showing.
pub fn take_option(tab: BrowserTab, title: Str) {
  tab.click(title)
  tab.click(css("#settle"))
}

// A report that's Not clear yet has no suggestion to accept.
pub fn hold_unclear(tab: BrowserTab, title: Str) {
  pick(tab, title)
  tab.click("Hold it and call the tenant")
}

pub fn put_on_hold(tab: BrowserTab, reason: Str) {
  tab.click("Put on hold")
  tab.click(css("[role=menuitem]", text: reason))
}

pub fn unsettled(tab: BrowserTab) -> List<Text> { tab.texts(css("#unsettled strong")) }

// Goes to a screen by its number, since a tab's label changes with its count.
fn go_to(tab: BrowserTab, position: Int) { tab.click(css("[role=tab]:nth-of-type({position})")) }

pub fn go_to_reports(tab: BrowserTab) { go_to(tab, 1) }
pub fn go_to_jobs(tab: BrowserTab) { go_to(tab, 2) }
pub fn go_to_calls(tab: BrowserTab) { go_to(tab, 3) }
pub fn go_to_building(tab: BrowserTab) { go_to(tab, 4) }
pub fn go_to_visits(tab: BrowserTab) { go_to(tab, 5) }

pub fn settle_monday(tab: BrowserTab) {
  accept(tab, [
    "2B No heat",
    "3B Wet ceiling",
    "2D Dead outlet",
    "3D Flickering lights",
    "1A Slow drain",
  ])
  hold_unclear(tab, "5A Not clear yet")
}

// `urgency` is an option's whole label, for a message whose words don't decide it.
pub fn log_message(tab: BrowserTab, message: Str, urgency: Str? = none) {
  tab.click("Log a message")
  tab.type("What the tenant said", message)
  if urgency is some(chosen) { tab.type("Urgency", chosen) }
  tab.click("Save report")
}

pub fn choose(tab: BrowserTab, item: Str) {
  tab.click("More")
  tab.click(item)
}

pub fn open_job(tab: BrowserTab, number: Int) {
  go_to_jobs(tab)
  tab.click(css(".rail-row .tile", text: "{number}"))
}

// Books or moves a job's visit. `day` is in January, and the sample's Monday is the 11th.
pub fn book(tab: BrowserTab, job: Int, day: Int, start: Str, end: Str) {
  open_job(tab, job)
  tab.type("Day", "2027-01-{day}")
  tab.type("Start", start)
  tab.type("End", end)
  tab.click(css("#booking button:first-child"))
}

// Finishes the job that's showing. Either field may be left blank.
pub fn finish_at(tab: BrowserTab, day: Str, clock: Str) {
  tab.type("Repaired on", day)
  tab.type("Repaired at", clock)
  tab.click("Mark finished")
}

pub fn visit_shown(tab: BrowserTab) -> List<Text> { tab.texts(css("#booking .visit-time")) }

pub fn to_say(tab: BrowserTab, home: Str) -> List<Text> {
  tab.texts(css(".call[data-home='{home}'] .script"))
}

// The homes on the call list, in its order.
pub fn to_call(tab: BrowserTab) -> Text {
  go_to_calls(tab)
  tab.texts(css(".call .tile")).join(" ")
}

// Presses a button on a home's call, such as "Refused".
pub fn mark(tab: BrowserTab, home: Str, button: Str) {
  go_to_calls(tab)
  tab.click(css(".call[data-home='{home}'] button", text: button))
}

// Opens job 105 for the three cold homes, and books it for Monday afternoon.
pub fn book_105(tab: BrowserTab) {
  accept(tab, ["2B No heat"])
  book(tab, 105, 11, "13:00", "15:00")
}

// What's typed is only saved by Enter, or by leaving the field.
pub fn type_in_home(tab: BrowserTab, home: Str, field: Str, text: Str) {
  go_to_building(tab)
  tab.click("Apartment {home}")
  tab.type(field, text)
}

pub fn rename(tab: BrowserTab, home: Str, tenant: Str) {
  type_in_home(tab, home, "Tenant", tenant)
  tab.press("enter")
}

// A job's standing, which its row has to give too.
pub fn standing_of(tab: BrowserTab, job: Int) -> Text {
  open_job(tab, job)
  shown = tab.texts(css("#booking .standing"))
  expect tab.texts(css("#picked .standing")) == shown
  shown.join(" ")
}

// Marks every line of every call Done or Agreed.
pub fn make_calls(tab: BrowserTab) {
  go_to_calls(tab)
  first = css(".call:first-of-type li:first-child button:first-of-type")
  while tab.count(first) > 0 { tab.click(first) }
}

pub fn open_tab_in(time_zone: Str) -> BrowserTab {
  tab = open_blank_tab()
  tab.set_time_zone(time_zone)
  tab.visit("/")
  tab
}

// Sets up a building of the clerk's own, whose clock starts on March 1, at 9:00 UTC. The form's own
// size is four floors of four homes.
pub fn set_up(tab: BrowserTab, name: Str, floors: Int? = none, doors: Int? = none) {
  choose(tab, "Set up your own building…")
  tab.type("Name", name)
  if floors is some(count) { tab.type("Floors 1 to 12", "{count}") }
  if doors is some(count) { tab.type("Homes on each floor 1 to 8", "{count}") }
  tab.click("Set it up")
}

// Whether that building is the one in use.
pub fn is_at(tab: BrowserTab, name: Str) -> Bool {
  tab.texts(css("#where"))[0].starts_with("{name} ·")
}

// Gives a new building its first job, 101, for a power cut in 2C, and shows that job.
pub fn open_first_job(tab: BrowserTab, received_on: Str? = none) {
  tab.click("Log a message")
  tab.type("What the tenant said", "No power in 2C")
  if received_on is some(day) { tab.type("Received on", day) }
  tab.click("Save report")
  tab.click("Open job 101")
  open_job(tab, 101)
}

// Returns the backup's text.
pub fn download_backup(tab: BrowserTab) -> ignorable Text {
  choose(tab, "Backups…")
  tab.click("Download one")
  tab.press("escape")
  tab.downloads().last()?.text() else panic("nothing was downloaded")
}

// A file that's refused leaves Backups open, and the next can be tried from there.
pub fn restore_backup(tab: BrowserTab, text: Str) {
  if not tab.is_visible("Download one") { choose(tab, "Backups…") }
  tab.add_file("backup.json", "application/json", text.bytes)
  tab.type(css("input[type=file]"), "backup.json")
}

pub fn restore_in_another_browser(text: Str) -> BrowserTab {
  other = open_tab("/", browser: "laptop")
  restore_backup(other, text)
  other
}
