// The names of parts and jobs, and other phrases that are used all over the page.
import ./building { Address, Line, Part, Service }
import ./desk { JobId }
import ./report { Fault }

pub fn job_number(id: JobId) -> Int { 101 + id }

// A stack takes the letter of the column that it runs up.
pub fn line_name(service: Service, line: Line) -> Text {
  if service == :water { "Stack {building.letter(line)}" } else { "{service.line_noun} {line}" }
}

// A part as it's named in the middle of a sentence.
pub fn part_name(part: Part) -> Text {
  match part {
    :inside(home) => home.label()
    :line(service, line) => line_name(service, line)
    :source(service) => "the {service.source.lower_ascii()}"
    :roof => "the roof"
  }
}

// Such as "Leak in 4B" or "Heating fault on Riser 2".
pub fn job_title(fault: Fault, part: Part) -> Text {
  preposition = match part {
    :inside(_) | :roof => "in"
    :line(_, _) => "on"
    :source(_) => "at"
  }

  "{fault.label} {preposition} {part_name(part)}"
}

// Such as "2B, 4D and 5C". Each home is named once, from the ground up.
pub fn homes(addresses: [Address]) -> Text {
  in_order = addresses.sorted_by(home => (home.floor, home.door))
  listed(Set.of(in_order).map(home => home.label()))
}

pub fn listed(items: [Text]) -> Text {
  last = items.last() else return ""
  if items.size == 1 { last } else { "{items[..items.size - 1].join(", ")} and {last}" }
}

expect listed(["a"]) == "a" and listed(["a", "b", "c"]) == "a, b and c"
expect job_title(:heat, :source(:heating)) == "Heating fault at the boiler"
