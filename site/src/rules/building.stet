// The model of a building: its homes, and the pipes and circuits that they share.
import json { Json }

// This is as large a building as the drawing can show legibly.
pub const max_floors = 12
pub const max_doors = 8

pub type Floor = Int where 1 <= it <= max_floors, "must be from 1 to 12"
pub type Door = Int where 1 <= it <= max_doors, "must be from 1 to 8"

// A line is one water stack, heating riser or circuit. Each service numbers its own from 1.
pub type Line = Int where 1 <= it <= max_floors

pub table Service | label: Str | line_noun: Str | source: Str {
  water           | "Water"    | "Stack"        | "Water main"
  heating         | "Heating"  | "Riser"        | "Boiler"
  wiring          | "Wiring"   | "Circuit"      | "Switchboard"
}

pub data Address is Json { floor: Floor, door: Door }

pub fn letter(number: Line) -> Str { "ABCDEFGHIJKL"[number - 1..number] }

pub fn Address.label(self) -> Text { "{@floor}{letter(@door)}" }

// From the ground up, and along each floor from its first door.
pub spec fn Address.is_at_or_before(self, other: Address) -> Bool {
  @floor < other.floor or (@floor == other.floor and @door <= other.door)
}

// A home with no line for a service has a supply of its own, such as a heat pump.
pub data Home is Json {
  tenant: Text = "",
  phone: Text = "",
  stack: Line? = none,
  riser: Line? = none,
  circuit: Line? = none,
}

pub fn Home.line(self, service: Service) -> Line? {
  match service {
    :water => @stack
    :heating => @riser
    :wiring => @circuit
  }
}

pub fn Home.with_line(self, service: Service, line: Line?) -> Home {
  claim every each: Service {
    result.line(each) == if each == service { line } else { @line(each) }
  }

  claim result.tenant == @tenant and result.phone == @phone

  match service {
    :water => Home { ..self, stack: line }
    :heating => Home { ..self, riser: line }
    :wiring => Home { ..self, circuit: line }
  }
}

// A place where a fault can be.
pub type Part = inside(Address) | line(Service, Line) | source(Service) | roof
pub Part is Json

pub data Building is Json { name: Text, floors: Floor, doors: Door, homes: Map<Address, Home> }

// Lays out the usual plan: a stack for each column of homes, a riser for each pair of columns and a
// circuit for each floor.
pub fn Building.new(name: Str, floors: Floor, doors: Door) -> Building {
  claim result.floors == floors and result.doors == doors and result.is_whole()

  var homes = Map<Address, Home>()
  for floor in 1..=floors {
    invariant every address: Address {
      homes.get(address)
        == if address.floor < floor and address.door <= doors { usual_home(address) } else { none }
    }

    for door in 1..=doors {
      invariant every address: Address {
        homes.get(address)
          == if (address.floor < floor and address.door <= doors)
              or (address.floor == floor and address.door < door) {
                usual_home(address)
              } else {
                none
              }
      }

      homes[Address { floor, door }] = usual_home(Address { floor, door })
    }
  }

  Building { name, floors, doors, homes }
}

fn usual_home(address: Address) -> Home {
  Home { stack: address.door, riser: (address.door + 1) / 2, circuit: address.floor }
}

// It has a home at each place in its grid and at no other, and they're only on lines that exist.
pub spec fn Building.is_whole(self) -> Bool {
  every address: Address {
    @homes.has(address) == (address.floor <= @floors and address.door <= @doors)
      and every service: Service {
        if @line_of(address, service) is some(line) { @has_line(service, line) }
      }
  }
}

// The lines that a home can be put on.
pub fn Building.lines(self, service: Service) -> List<Line> {
  claim every line: Line { result.has(line) == @has_line(service, line) }

  List.filled_by(@line_count(service), index => Line(index + 1))
}

fn Building.line_count(self, service: Service) -> Int {
  match service {
    :water => @doors
    :heating => (@doors + 1) / 2
    :wiring => @floors
  }
}

pub fn Building.has_line(self, service: Service, line: Line) -> Bool {
  // There's a stack for each column, a riser for each pair of columns and a circuit for each floor.
  claim result == match service {
    :water => line <= @doors
    :heating => 2 * line - 1 <= @doors
    :wiring => line <= @floors
  }

  line <= @line_count(service)
}

pub fn Building.has_part(self, part: Part) -> Bool {
  match part {
    :inside(address) => @homes.has(address)
    :line(service, line) => @has_line(service, line)
    :source(_) | :roof => true
  }
}

pub fn Building.line_of(self, address: Address, service: Service) -> Line? {
  home = try @homes.get(address)
  home.line(service)
}

pub fn Building.above(self, address: Address) -> Address? {
  if address.floor >= @floors { return none }
  Address { floor: address.floor + 1, door: address.door }
}

// The homes on one line, from the ground up.
pub fn Building.homes_on(self, service: Service, line: Line) -> List<Address> {
  claim every address: Address {
    result.has(address) == (@homes.get(address)?.line(service) == line)
  }

  claim every later in 0..result.size {
    every earlier in 0..later { result[earlier].is_at_or_before(result[later]) }
  }

  @homes.keys()
    .filter(address => @line_of(address, service) == line)
    .sorted_by(address => (address.floor, address.door))
}

pub fn Building.find(self, label: Str) -> Address? {
  @homes.keys().first_where(address => address.label().equals_no_case_ascii(label))
}
