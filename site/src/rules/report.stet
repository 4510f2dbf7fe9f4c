// What a tenant reports, and how soon it has to be put right.
import json { Json }
import ./building { Address, Service }

// The cases run from the least urgent to the most.
pub table Urgency | label: Str  | allowed: Duration | promise: Str {
  routine         | "Routine"   | 168h              | "within 7 days"
  urgent          | "Urgent"    | 24h               | "within 24 hours"
  emergency       | "Emergency" | 4h                | "within 4 hours"
}

// What is physically wrong. Two reports can only share a cause if they point to the same fault.
pub table Fault | label: Str      | service: Service? {
  leak          | "Leak"          | :water
  blockage      | "Blockage"      | :water
  supply        | "Supply fault"  | :water
  heat          | "Heating fault" | :heating
  power         | "Wiring fault"  | :wiring
  general       | "Repair"        | none
}

// How far from the home the cause of a symptom can be.
pub type Reach = home | line | source

pub table Symptom | label: Str           | fault: Fault | reach: Reach | usual_urgency: Urgency {
  wet_ceiling     | "Wet ceiling"        | :leak        | :line        | :urgent
  leak            | "Leaking pipe"       | :leak        | :line        | :routine
  slow_drain      | "Slow drain"         | :blockage    | :line        | :routine
  no_water        | "Little or no water" | :supply      | :source      | :urgent
  no_heat         | "No heat"            | :heat        | :source      | :urgent
  dead_outlet     | "Dead outlet"        | :power       | :line        | :routine
  flicker         | "Flickering lights"  | :power       | :source      | :routine
  no_power        | "No power"           | :power       | :source      | :emergency
  sparks          | "Sparks or burning"  | :power       | :line        | :emergency
  other           | "Something else"     | :general     | :home        | :routine
  unclear         | "Not clear yet"      | :general     | :home        | :routine
}

pub data Report is Json {
  home: Address,
  symptom: Symptom,
  urgency: Urgency,
  received: Moment,
  message: Text = "",
}

// The clock starts when the message comes in, and not when the clerk gets to it.
pub fn Report.due(self) -> Moment {
  claim result == match @urgency {
    :emergency => @received + 4h
    :urgent => @received + 24h
    :routine => @received + 24h * 7
  }

  @received + @urgency.allowed
}

// Whether it came in after a time, such as a repair's. The page shows no seconds, so they don't
// count.
pub fn Report.came_after(self, at: Moment) -> Bool {
  claim result == (@received.micros().floor_div(60_000_000) > at.micros().floor_div(60_000_000))

  @received.round_down(1m) > at
}

// The order of the cases, which is how urgencies are compared, agrees with the time that they
// allow.
claim every one: Urgency {
  every other: Urgency { (Int(one) > Int(other)) == (one.allowed < other.allowed) }
}
