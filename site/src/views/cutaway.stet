// The building with its front wall taken off, showing one service at a time.
import icons { Icon }
import extra/zoomable { Zoomable }
import ../rules/building { Address, Home, Line, Part, Service }
import ../rules/report { Report }
import ../rules/trace
import ../rules/wording
import ../state
import ./geometry { cellar_height, home_height, home_width, roof_height, stairs_width }
import ./parts

// What the drawing picks out: a suspected cause, the reports that it would explain, and the home
// that the clerk is dealing with.
pub data Scene {
  service: Service?,
  cause: Part? = none,
  reports: List<Report> = [],
  focus: Address? = none,
}

// With no cause to show, the line that's lit is the one that the home in focus is on.
fn Scene.lights(self, service: Service, line: Line) -> Bool {
  if @cause is some(cause) {
    return cause == :line(service, line) or cause == :source(service)
  }

  @focus is some(home) and state.building.line_of(home, service) == line
}

// Give this a key for the subject, so that a look at another service ends when the subject changes.
pub view Cutaway(scene: Scene, on.pick: Address) {
  var picked_service: Service? = none
  live service = @picked_service else scene.service else :heating

  <section class="cutaway" aria-label="The building" data-service={@service}>
    <div class="segmented" role="group" aria-label="Service to show">
      for choice in Service.all {
        <button aria-pressed={choice == @service} on.click={@picked_service = choice}>
          {choice.label}
        </button>
      }
    </div>
    <div class="frame">
      <Zoomable label="Cutaway of {state.building.name}" fills>
        <svg class="drawing" viewBox={geometry.view_box(state.building)}>
          <Shell/>
          for address, home in state.building.homes {
            <Room address={address} home={home} scene={scene} on.pick={on.pick(address)}/>
          }
          <g class="overlay" aria-hidden="true">
            <Network service={@service} scene={scene}/>
            for address, _ in state.building.homes {
              <Markers address={address} service={@service}/>
            }
          </g>
        </svg>
      </Zoomable>
    </div>
    <ul class="legend">
      <li><i class="key-report"></i>"Waiting report"</li>
      <li><i class="key-job"></i>"Open job"</li>
      <li><i class="key-cause"></i>"Suspected cause"</li>
    </ul>
  </section>
}

// The roof, the stairwell and the cellar.
view Shell() {
  (width, ground) = (geometry.width(state.building), geometry.ground(state.building))
  left = -stairs_width

  <rect
    class="earth"
    x={left - 20}
    y={ground}
    width={width - left + 40}
    height={cellar_height + 10}
    rx="6"
  />
  <rect class="wall" x={width - 70} y={-roof_height - 8} width="22" height="30"/>
  <polygon
    class="roof"
    points="{left - 14},0 {left + 26},{-roof_height} {width - 26},{-roof_height} {width + 14},0"
  />
  <rect class="wall" x={left - 4} y="0" width={width - left + 8} height={ground + cellar_height}/>
  <rect
    class="common"
    x={left + 2}
    y={ground + 3}
    width={width - left - 4}
    height={cellar_height - 8}
  />
  for floor in 1..=state.building.floors {
    top = geometry.ceiling(state.building, floor)
    <rect
      class="common"
      x={left + 2}
      y={top + 2}
      width={stairs_width - 4}
      height={home_height - 4}
    />
    <path class="stairs" d="M{left + 2},{top + 90} v-15h12v-15h12v-15h12v-15h12v-14h12v-14h12"/>
  }
}

view Room(address: Address, home: Home, scene: Scene, on.pick) {
  at = geometry.corner(state.building, address)

  <g
    class="room"
    class.affected={scene.reports.any(report => report.home == address)}
    class.focus={scene.focus == address}
    data-home={address.label()}
    transform="translate({at.x} {at.y})"
    role="button"
    tabindex="0"
    aria-label="Apartment {address.label()}"
    on.click={on.pick()}
    on.keydown.enter={on.pick()}
    on.keydown.space.prevent={on.pick()}
  >
    <rect class="walls" x="2" y="2" width={home_width - 4} height={home_height - 4} rx="2"/>
    <text class="number" x="10" y="23">{address.label()}</text>
    <text class="surname" x="10" y="39">{surname(home.tenant)}</text>
  </g>
}

// The last word of a name, cut to what fits in a room.
fn surname(name: Str) -> Text {
  word = name.words().list().last() else ""
  if word.size > 13 { "{word.first_bytes(12)}…" } else { word }
}

// One service's lines, from its source to each home's fixture.
view Network(service: Service, scene: Scene) {
  live lines = state.building.lines(service)

  model = state.building

  for line in @lines {
    is_lit = scene.lights(service, line)
    <polyline
      class="pipe"
      class.lit={scene.cause == :source(service)}
      points={geometry.polyline(geometry.feed(model, service, line))}
    />
    for home in model.homes_on(service, line) key home.label() {
      <polyline
        class="pipe branch"
        class.lit={is_lit}
        data-home={home.label()}
        points={geometry.polyline(geometry.branch(model, service, line, home))}
      />
    }
  }
  if scene.service == service and scene.cause is some(cause) {
    for i, report in scene.reports key i { <Trail report={report} cause={cause}/> }
  }
  for address, home in model.homes {
    <Fixture
      address={address}
      service={service}
      is_shared={home.line(service) is not none}
      is_cause={scene.service == service and scene.cause == :inside(address)}
    />
  }
  for line in @lines { <Plate part={:line(service, line)} scene={scene}/> }
  <Plate part={:source(service)} scene={scene}/>
  if service == :water { <Plate part={:roof} scene={scene}/> }
}

// The way from a complaint back to its suspected cause, if the model has one.
view Trail(report: Report, cause: Part) {
  model = state.building

  if not trace.could_cause(model, cause, report) { return }
  if report.symptom == :wet_ceiling {
    at = geometry.corner(model, report.home)
    <g class="drips" transform="translate({at.x + 52} {at.y + 2})">
      <ellipse rx="18" ry="4"/>
      <path d="M-8,6v22 M6,6v22"/>
    </g>
  }

  service = report.symptom.fault.service else return
  origin = trace.origin(model, report) else return
  line = model.line_of(origin, service) else return
  branch = geometry.branch(model, service, line, origin)
  points = match cause {
    :line(_, _) => branch
    :source(_) => geometry.feed(model, service, line) + branch
    else => return
  }

  <polyline class="trail" data-home={origin.label()} points={geometry.polyline(points)}/>
  <polyline class="flow-dots" points={geometry.polyline(points)}/>
}

view Fixture(address: Address, service: Service, is_shared: Bool, is_cause: Bool) {
  at = geometry.fixture(state.building, address)
  drawing = match service {
    :water => icons.bath
    :heating => icons.heater
    :wiring => icons.plug
  }

  <g
    class="fixture"
    class.cause={is_cause}
    data-part={address.label()}
    transform="translate({at.x} {at.y})"
  >
    if is_cause { <circle class="pulse" r="13"/> }
    <circle r="13"/>
    <Icon name={drawing} x="-8" y="-8" width="16" height="16"/>
    if not is_shared { <text x="-4" y="24">"own supply"</text> }
  </g>
}

// The name of a line, a source or the roof.
view Plate(part: Part, scene: Scene) {
  (name, half) = match part {
    :line(service, line) => (wording.line_name(service, line), 33)
    :source(service) => (Text(service.source), 46)
    else => (Text("Roof"), 28)
  }

  at = geometry.anchor(state.building, part)
  is_cause = scene.cause == part

  <g class="plate" class.cause={is_cause} data-part={name} transform="translate({at.x} {at.y})">
    if is_cause {
      <rect class="pulse" x={-half} y="-11" width={2 * half} height="22" rx="11"/>
    }
    <rect x={-half} y="-11" width={2 * half} height="22" rx="11"/>
    <text y="4">{name}</text>
  </g>
}

// A home's waiting reports, and the open jobs that it's part of. Other services' are faint.
view Markers(address: Address, service: Service) {
  live reports =
    state.waiting.map(id => state.desk.entries[id].report).filter(report => report.home == address)
  live jobs = state.open_jobs.filter(job => job.involves(state.desk, address))

  at = geometry.corner(state.building, address)

  <g class="markers" data-home={address.label()} transform="translate({at.x} {at.y})">
    for i, report in @reports[..min(3, @reports.size)] key i {
      <g
        class="report"
        class.faint={report.symptom.fault.service is some(its) and its != service}
        data-service={report.symptom.fault.service}
        transform="translate({88 - i * 18} 21)"
      >
        <circle r="14"/>
        <Icon name={parts.symptom_icon(report.symptom)} x="-9" y="-9" width="18" height="18"/>
      </g>
    }
    if @jobs.first() is some(job) {
      more = if @jobs.size > 1 { " +{@jobs.size - 1}" } else { "" }
      <g
        class="job"
        class.faint={job.job.fault.service is some(its) and its != service}
        transform="translate(10 52)"
      >
        <rect width={if @jobs.size > 1 { 62 } else { 50 }} height="19" rx="4"/>
        <text x="5" y="13.5">"Job {wording.job_number(job.id)}{more}"</text>
      </g>
    }
  </g>
}
