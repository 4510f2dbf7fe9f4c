// One service's lines in the cutaway, from its source to each home's fixture.
import icons { Icon }
import ../rules/building { Address, Part, Service }
import ../rules/report { Report }
import ../rules/trace
import ../rules/wording
import ../state
import ./geometry
import ./scene { Scene }

pub view Network(service: Service, scene: Scene) {
  live lines = state.building.lines(service)

  model = state.building

  for line in @lines {
    is_lit = scene.lights(service, line)
    <polyline
      class="pipe"
      class.lit={scene.cause == :source(service)}
      points={geometry.polyline(geometry.feed(model, service, line))}
    />
    for home in model.homes_on(service, line) key home.label() {
      <polyline
        class="pipe branch"
        class.lit={is_lit}
        data-home={home.label()}
        points={geometry.polyline(geometry.branch(model, service, line, home))}
      />
    }
  }
  if scene.service == service and scene.cause is some(cause) {
    for i, report in scene.reports key i { <Trail report={report} cause={cause}/> }
  }
  for address, home in model.homes {
    <Fixture
      address={address}
      service={service}
      is_shared={home.line(service) is not none}
      is_cause={scene.service == service and scene.cause == :inside(address)}
    />
  }
  for line in @lines { <Plate part={:line(service, line)} scene={scene}/> }
  <Plate part={:source(service)} scene={scene}/>
  if service == :water { <Plate part={:roof} scene={scene}/> }
}

// The way from a complaint back to its suspected cause, if the model has one.
view Trail(report: Report, cause: Part) {
  model = state.building

  if not trace.could_cause(model, cause, report) { return }
  if report.symptom == :wet_ceiling {
    at = geometry.corner(model, report.home)
    <g class="drips" transform="translate({at.x + 52} {at.y + 2})">
      <ellipse rx="18" ry="4"/>
      <path d="M-8,6v22 M6,6v22"/>
    </g>
  }

  service = report.symptom.fault.service else return
  origin = trace.origin(model, report) else return
  line = model.line_of(origin, service) else return
  branch = geometry.branch(model, service, line, origin)
  points = match cause {
    :line(_, _) => branch
    :source(_) => geometry.feed(model, service, line) + branch
    else => return
  }

  <polyline class="trail" data-home={origin.label()} points={geometry.polyline(points)}/>
  <polyline class="flow-dots" points={geometry.polyline(points)}/>
}

view Fixture(address: Address, service: Service, is_shared: Bool, is_cause: Bool) {
  at = geometry.fixture(state.building, address)
  drawing = match service {
    :water => icons.bath
    :heating => icons.heater
    :wiring => icons.plug
  }

  <g
    class="fixture"
    class.cause={is_cause}
    data-part={address.label()}
    transform="translate({at.x} {at.y})"
  >
    if is_cause { <circle class="pulse" r="13"/> }
    <circle r="13"/>
    <Icon name={drawing} x="-8" y="-8" width="16" height="16"/>
    if not is_shared { <text x="-4" y="24">"own supply"</text> }
  </g>
}

// The name of a line, a source or the roof.
view Plate(part: Part, scene: Scene) {
  (name, half) = match part {
    :line(service, line) => (wording.line_name(service, line), 33)
    :source(service) => (Text(service.source), 46)
    else => (Text("Roof"), 28)
  }

  at = geometry.anchor(state.building, part)
  is_cause = scene.cause == part

  <g class="plate" class.cause={is_cause} data-part={name} transform="translate({at.x} {at.y})">
    if is_cause {
      <rect class="pulse" x={-half} y="-11" width={2 * half} height="22" rx="11"/>
    }
    <rect x={-half} y="-11" width={2 * half} height="22" rx="11"/>
    <text y="4">{name}</text>
  </g>
}
