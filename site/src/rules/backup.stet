// Reads a backup. The file may have been edited by hand, so nothing in it is taken on trust.
import json
import ./building { Address, Building, Line, Service, max_doors, max_floors }
import ./desk { JobId }
import ./office { Office }

// Why a file can't be restored.
pub type Flaw =
  | not_a_backup
  | missing_home(Address)
  | stray_home(Address)
  | missing_line(Address, Service, Line)
  | stray_report(Address)
  | stray_job(JobId)

pub fn write(office: Office) -> Text { json.encode(office) }

pub fn parse(text: Str) -> Office {
  // A backup is restored just as it is if it's whole, and otherwise not at all.
  claim succeeds == (json.try_decode<Office>(text) is some(office) and office.is_whole())
  claim if succeeds {
    json.try_decode<Office>(text) == result and result.is_whole()
  }

  office = json.try_decode<Office>(text) else fail Flaw.not_a_backup
  if flaw_in(office) is some(flaw) { fail flaw }
  office
}

fn flaw_in(office: Office) -> Flaw? {
  claim (result is none) == office.is_whole()

  building = office.building
  for floor in 1..=max_floors {
    for door in 1..=max_doors {
      invariant every address: Address {
        if address.floor < floor or (address.floor == floor and address.door < door) {
          flaw_at(building, address) is none
        }
      }

      if flaw_at(building, Address { floor, door }) is some(flaw) { return flaw }
    }
  }

  for entry in office.desk.entries {
    if not building.homes.has(entry.report.home) { return :stray_report(entry.report.home) }
  }

  for id, job in office.desk.jobs {
    if not building.has_part(job.part) { return :stray_job(id) }
  }

  none
}

fn flaw_at(building: Building, address: Address) -> Flaw? {
  is_in_grid = address.floor <= building.floors and address.door <= building.doors
  home = building.homes.get(address)
    else return if is_in_grid { :missing_home(address) } else { none }
  if not is_in_grid { return :stray_home(address) }
  for service in Service.all {
    line = home.line(service) else continue
    if not building.has_line(service, line) { return :missing_line(address, service, line) }
  }

  none
}
