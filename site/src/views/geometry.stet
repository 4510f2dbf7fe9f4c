// Where things go in the cutaway drawing. The origin is the top left corner of the top left home.
import ../rules/building { Address, Building, Line, Part, Service }

pub const home_width = 128
pub const home_height = 92
pub const stairs_width = 76
pub const roof_height = 44
pub const cellar_height = 88

pub data Point { x: Int, y: Int }

pub fn width(building: Building) -> Int { building.doors * home_width }

pub fn ground(building: Building) -> Int { building.floors * home_height }

pub fn view_box(building: Building) -> Text {
  margin = 20
  wide = stairs_width + width(building) + 2 * margin
  tall = roof_height + ground(building) + cellar_height + margin
  "{-stairs_width - margin} {-roof_height - margin / 2} {wide} {tall}"
}

pub fn ceiling(building: Building, floor: Int) -> Int { (building.floors - floor) * home_height }

pub fn corner(building: Building, home: Address) -> Point {
  Point { x: (home.door - 1) * home_width, y: ceiling(building, home.floor) }
}

// The middle of a home's bath, radiator or lamp.
pub fn fixture(building: Building, home: Address) -> Point {
  at = corner(building, home)
  Point { x: at.x + 84, y: at.y + 63 }
}

pub fn source(building: Building, service: Service) -> Point {
  x = if service == :wiring { 0 } else { width(building) / 2 - stairs_width / 2 }
  Point { x, y: ground(building) + 62 }
}

// Where a line leaves the common supply. Its name is written there.
pub fn foot(building: Building, service: Service, line: Line) -> Point {
  cellar = ground(building) + 22
  match service {
    :water => Point { x: line * home_width - 16, y: cellar }
    :heating => Point { x: (2 * line - 1) * home_width - 16, y: cellar }
    :wiring => Point { x: -stairs_width / 2, y: ceiling(building, line) + 84 }
  }
}

// The run from the source to the foot of a line.
pub fn feed(building: Building, service: Service, line: Line) -> List<Point> {
  (from, to) = (source(building, service), foot(building, service, line))
  [from, Point { x: to.x, y: from.y }, to]
}

// The run from the foot of a line to one of its homes. Each line is offset a little from the next,
// so that a home which is fed from an unusual one can be told from those that it passes.
pub fn branch(building: Building, service: Service, line: Line, home: Address) -> List<Point> {
  (from, to) = (foot(building, service, line), fixture(building, home))
  if service == :wiring {
    x = if line == home.floor { to.x } else { to.x + 20 + line % 3 * 6 }
    [from, Point { x, y: from.y }, Point { x, y: to.y }, to]
  } else {
    y = corner(building, home).y + 82 + line % 2 * 4
    [from, Point { x: from.x, y }, Point { x: to.x, y }, to]
  }
}

// Where a part's name or picture goes.
pub fn anchor(building: Building, part: Part) -> Point {
  match part {
    :inside(home) => fixture(building, home)
    :line(service, line) => foot(building, service, line)
    :source(service) => source(building, service)
    :roof => Point { x: (width(building) - stairs_width) / 2, y: -roof_height / 2 + 2 }
  }
}

pub fn polyline(points: [Point]) -> Text { points.map(point => "{point.x},{point.y}").join(" ") }
