// Alder Court on a Monday morning. The people are invented, and the numbers are fictional ones.
import time
import ./building { Address, Building, Part }
import ./calls
import ./desk { Plan, Repair }
import ./office { Office }
import ./report { Report, Symptom, Urgency }

const tenants = [
  "Priya Nair", "Tom Becker", "Lucia Ferraro", "Sam Whitlock",
  "Hana Sato", "Grace Okafor", "Ivan Petrov", "Marta Kowalski",
  "Dev Malhotra", "Nadia Haddad", "Owen Price", "Mei Lin",
  "Joel Abrams", "Carlos Rivera", "Fiona Doyle", "Arthur Bell",
  "Edith Lund", "Kofi Mensah", "Leila Amini", "Ruth Castillo",
]

pub fn monday() -> Office {
  var office = Office { building: alder_court(), practice_time: january(11, "09:00") }
  add_last_week(edit office)
  for report in weekend_messages() { office.desk.receive(report) }
  office
}

fn alder_court() -> Building {
  var building = Building("Alder Court", 5, 4)
  for address, edit home in building.homes {
    index = (address.floor - 1) * 4 + address.door - 1
    home.tenant = tenants[index]
    home.phone = "555-01{index + 11}"

    // Two homes break the pattern, as some do in any old building.
    if address.label() == "2B" { home.riser = 2 }
    if address.label() == "3C" { home.riser = none }
  }

  building
}

// The jobs that were there before the weekend, whose tenants have all been called.
fn add_last_week(edit office: Office) {
  add_job(edit office, :line(:wiring, 2), [
    message("2D", :dead_outlet, january(5, "10:15"), "The kitchen outlets have stopped working."),
    message("2A", :flicker, january(5, "17:40"), "Our lights dip whenever the kettle is on."),
  ])
  add_job(edit office, :line(:water, 1), [
    message("1A", :slow_drain, january(6, "08:30"), "The kitchen sink takes ages to empty."),
    message("3A", :slow_drain, january(6, "13:05"), "The bath gurgles and drains slowly."),
  ])
  add_job(edit office, :inside(home_at("4B")), [
    message("4B", :leak, january(7, "16:20"), "There's a slow drip under the bath. No rush."),
  ])
  add_job(edit office, :inside(home_at("4A")), [
    message(
      "4A",
      :no_heat,
      january(8, "11:00"),
      "One bedroom radiator stays cold.",
      urgency: :routine,
    ),
  ])

  repair = Repair { at: january(7, "14:30"), note: "Replaced the breaker on the landing." }
  office.desk.finish(0, repair) catch _ { panic("the sample's first job is open") }
  friday = january(8, "17:00")
  for call in calls.owed(office.building, office.desk, office.contacts, friday) {
    for point in call.points {
      match point {
        :tell(news, reports) => office.contacts.mark_told(news, reports)
        :ask_access(access) => office.contacts.set_access(access, true)
        :call_off(_) | :ask_time(_, _) => panic("none of the sample's jobs is booked")
      }
    }
  }
}

fn weekend_messages() -> List<Report> {
  [
    message(
      "2D",
      :dead_outlet,
      january(9, "11:30"),
      "The outlet by the stove is dead again. Your electrician was only here on Thursday.",
    ),
    message(
      "2B",
      :no_heat,
      january(10, "19:20"),
      "The radiators have been stone cold since this afternoon. The baby is sleeping in a coat.",
    ),
    message(
      "3D",
      :flicker,
      january(10, "20:45"),
      "The hall light keeps flickering, even with a new bulb.",
    ),
    message(
      "4D",
      :no_heat,
      january(10, "22:05"),
      "No heat at all tonight, and the pipes knock now and then.",
    ),
    message(
      "3B",
      :wet_ceiling,
      january(11, "06:50"),
      "There's a brown patch on my bathroom ceiling, and it has started to drip.",
    ),
    message(
      "5C",
      :no_heat,
      january(11, "07:15"),
      "We woke up to a freezing apartment. Is the boiler off?",
    ),
    message(
      "1A",
      :slow_drain,
      january(11, "08:10"),
      "Just checking that someone is still coming about my sink.",
    ),
    message(
      "5A",
      :unclear,
      january(11, "08:40"),
      "Hello, it's Mrs. Lund. It's doing that thing again. Could somebody call me?",
    ),
  ]
}

fn add_job(edit office: Office, part: Part, reports: [Report]) {
  ids = reports.map(report => office.desk.receive(report))
  plan = Plan { reports: ids, jobs: [], fault: reports[0].symptom.fault, part }
  office.desk.join(plan) catch _ { panic("the sample's reports are waiting") }
}

fn message(
  home: Str,
  symptom: Symptom,
  received: Moment,
  text: Str,
  urgency: Urgency? = none,
) -> Report {
  Report {
    home: home_at(home),
    symptom,
    urgency: urgency else symptom.usual_urgency,
    received,
    message: text,
  }
}

fn home_at(label: Str) -> Address {
  alder_court().find(label) else panic("Alder Court has this home")
}

fn january(day: Int, clock: Str) -> Moment {
  time.parse("2027-01-{day.zero_pad(2)}T{clock}:00Z") else panic("that's a time")
}
