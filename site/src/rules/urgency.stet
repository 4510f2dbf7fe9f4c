// The urgency that a report is filed with, when it's logged or corrected.
import ./report { Report, Symptom, Urgency }

// `chosen` is what the clerk picked, and `filed` is the report that's being corrected. If there's
// no result, the clerk has to choose.
pub fn to_file(symptom: Symptom, chosen: Urgency?, filed: Report?) -> Urgency? {
  // A report only becomes Routine, or less urgent than it was, because the clerk chose that.
  claim if result == :routine and filed?.urgency != :routine { chosen == :routine }
  claim if filed is some(was) and result is some(now) and now.allowed > was.urgency.allowed {
    chosen == now
  }

  // The clerk's choice always stands, and is only asked for where a new report might be Routine.
  claim if chosen is not none { result == chosen }
  claim (result is none) == (chosen is none and filed is none and symptom.usual_urgency == :routine)

  // Otherwise an unchanged problem keeps its urgency, and any other gets at least its usual one.
  claim if chosen is none and result is some(now) {
    if filed is some(was) and was.symptom == symptom {
      now == was.urgency
    } else {
      now.allowed <= symptom.usual_urgency.allowed
        and (now == symptom.usual_urgency or now == filed?.urgency)
    }
  }

  if chosen is not none { return chosen }
  usual = symptom.usual_urgency
  was = filed else return if usual == :routine { none } else { usual }
  if symptom != was.symptom and Int(usual) > Int(was.urgency) { usual } else { was.urgency }
}
