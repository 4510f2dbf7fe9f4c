import ../rules/building { Address, Line, Part, Service }
import ../rules/report { Report }
import ../state

// What the drawing picks out: a suspected cause, the reports that it would explain, and the home
// that the clerk is dealing with.
pub data Scene {
  service: Service?,
  cause: Part? = none,
  reports: List<Report> = [],
  focus: Address? = none,
}

// With no cause to show, the line that's lit is the one that the home in focus is on.
pub fn Scene.lights(self, service: Service, line: Line) -> Bool {
  if @cause is some(cause) {
    return cause == :line(service, line) or cause == :source(service)
  }

  @focus is some(home) and state.building.line_of(home, service) == line
}
