// What the clerk is looking at. None of this is saved.
import ./rules/building { Address }
import ./rules/desk { ReportId }
import ./state

var picked_report: ReportId? = none

pub live unsettled = state.waiting.filter(id => state.desk.entries[id].place == :inbox)
pub live on_hold = state.waiting.filter(id => state.desk.entries[id].place != :inbox)

// When the report that was picked is settled, the most pressing of the rest takes its place.
pub live report: ReportId? = if @picked_report is some(id) and state.desk.is_waiting(id) {
  id
} else {
  @unsettled.first()
}

pub fn show_report(id: ReportId) { @picked_report = id }

// The button that was pressed is about to go, so the focus moves to the next report's heading.
pub fn show_next_report() {
  @picked_report = none
  Window.focus("subject")
}

pub fn show_home(home: Address) {
  if state.waiting.first_where(id => state.desk.entries[id].report.home == home) is some(id) {
    show_report(id)
  }
}
