// Short ways to write homes, times and reports in the tests of the rules.
import ./building { Address, Building, Part }
import ./desk { Desk, JobId, Plan, ReportId }
import ./report { Report, Symptom, Urgency }

// Five floors of four homes, on the usual plan.
pub fn block() -> Building { Building("Test House", 5, 4) }

pub fn at(label: Str) -> Address { block().find(label) else panic("no such home") }

pub fn hour(hours: Int) -> Moment { Moment.epoch() + 1h * hours }

pub fn complaint(home: Str, symptom: Symptom, hours: Int = 0, urgency: Urgency? = none) -> Report {
  Report {
    home: at(home),
    symptom,
    urgency: urgency else symptom.usual_urgency,
    received: hour(hours),
  }
}

pub fn desk_with(reports: [Report]) -> Desk {
  var desk = Desk()
  for report in reports { desk.receive(report) }
  desk
}

// Puts waiting reports on a new job, or on the jobs that are given.
pub fn join(edit desk: Desk, reports: [ReportId], part: Part, jobs: [JobId] = []) {
  fault = desk.entries[reports[0]].report.symptom.fault
  desk.join(Plan { reports, jobs, fault, part })
}
