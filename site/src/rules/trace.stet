// Follows a complaint back through the building, to the parts that could be causing it.
import ./building { Address, Building, Line, Part, Service }
import ./report { Report }

// What it means for the model to connect a part to a complaint. Water comes down, so a wet ceiling
// belongs to the pipes of the home overhead, or to the roof if there's no home there.
pub spec fn connects(building: Building, part: Part, report: Report) -> Bool {
  (home, symptom) = (report.home, report.symptom)
  is_from_above = symptom == :wet_ceiling
  match part {
    :roof => is_from_above and home.floor >= building.floors
    :inside(other) => is_origin(building, other, report)
    :line(service, line) => symptom.fault.service == service
      and symptom.reach != :home
      and any other: Address {
        is_origin(building, other, report) and building.homes.get(other)?.line(service) == line
      }
    :source(service) => symptom.fault.service == service
      and symptom.reach == :source
      and building.homes.get(home)?.line(service) is not none
  }
}

spec fn is_origin(building: Building, other: Address, report: Report) -> Bool {
  if report.symptom == :wet_ceiling {
    other.door == report.home.door
      and other.floor == report.home.floor + 1
      and other.floor <= building.floors
  } else {
    other == report.home
  }
}

// The home whose fittings are the first suspect. There's none for a wet ceiling under the roof.
pub fn origin(building: Building, report: Report) -> Address? {
  if report.symptom == :wet_ceiling { building.above(report.home) } else { report.home }
}

// Lists the parts that could cause a complaint, nearest first.
pub fn suspects(building: Building, report: Report) -> List<Part> {
  claim not result.is_empty()
  claim every part: Part { result.has(part) == connects(building, part, report) }

  symptom = report.symptom
  home = origin(building, report) else return [:roof]
  var parts: List<Part> = [:inside(home)]
  service = symptom.fault.service else return parts
  line = building.line_of(home, service) else return parts
  if symptom.reach != :home { parts.push(:line(service, line)) }
  if symptom.reach == :source { parts.push(:source(service)) }
  parts
}

pub fn could_cause(building: Building, part: Part, report: Report) -> Bool {
  claim result == connects(building, part, report)

  suspects(building, report).has(part)
}

// Two homes are only ever linked by something that they really have in common.
pub proof fn links_are_real(building: Building, part: Part, one: Report, other: Report) {
  require one.home != other.home
  require could_cause(building, part, one) and could_cause(building, part, other)
  claim match part {
    :inside(_) =>
      one.home.door == other.home.door and (one.home.floor - other.home.floor).abs() == 1
    :line(service, line) =>
      is_on(building, one, service, line) and is_on(building, other, service, line)
    :source(service) => building.line_of(one.home, service) is not none
      and building.line_of(other.home, service) is not none
    :roof => one.home.floor >= building.floors and other.home.floor >= building.floors
  }
}

spec fn is_on(building: Building, report: Report, service: Service, line: Line) -> Bool {
  origin(building, report) is some(home) and building.line_of(home, service) == line
}
