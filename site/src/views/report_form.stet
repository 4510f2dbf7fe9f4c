// The dialog for logging a tenant's message, or for correcting one that's still waiting.
import time
import widgets/dialog
import ../rules/desk { ReportId }
import ../rules/office { Change }
import ../rules/reading
import ../rules/report { Report, Symptom, Urgency }
import ../rules/urgency
import ../screen
import ../state
import ../times

// `id` is the report to correct, or none for a new one.
pub view ReportForm(id: ReportId?) {
  var opened_for = state.name

  // The urgency goes by the report as it is now, since another tab may raise it meanwhile.
  live filed = if id is some(it) { state.desk.entries.get(it)?.report } else { none }
  var original = @filed
  var start = @original?.received else state.exact_time()
  var message: Text = @original?.message else ""
  var day: time.Date? = times.day_of(@start)
  var clock: time.TimeOfDay? = times.minute_of(@start)
  var problem: Text? = none
  var is_touched = false

  // A field follows the message until the clerk sets it.
  var picked_home = @original?.home
  var picked_symptom = @original?.symptom
  var picked_urgency: Urgency? = none

  live home = @picked_home else reading.home_in(state.building, @message)
  live symptom = @picked_symptom else reading.symptom_in(@message) else :unclear
  live urgency = urgency.to_file(@symptom, @picked_urgency, @filed)

  // The fields drop the seconds, so a time that the clerk leaves alone is kept as it was.
  live received: Moment? = if @day == times.day_of(@start) and @clock == times.minute_of(@start) {
    @start
  } else {
    times.moment_at(@day, @clock)
  }

  fn refuse(reason: Str) { @problem = reason }

  fn close_if_untouched() {
    if @is_touched {
      return refuse("You've made changes. Save the report, or cancel to drop them.")
    }

    screen.close_form()
  }

  fn save() {
    if state.name != @opened_for {
      return refuse("This is for {@opened_for}, and another tab has switched to {state.name}.")
    }

    sender = @home else return refuse("Choose the apartment that this is about.")
    came_in = @received else return refuse("Say when the message came in.")
    if came_in > state.exact_time() { return refuse("A message can't come in later than now.") }
    how_urgent = @urgency else return refuse("Choose how urgent this is.")
    report = Report {
      home: sender,
      symptom: @symptom,
      urgency: how_urgent,
      received: came_in,
      message: @message.trim(),
    }

    // Of the report that's being corrected, only the urgency has been followed since this opened.
    change: Change = if (id, @original) is (some(it), some(was)) {
      :correct(it, Report { ..was, urgency: @filed?.urgency else was.urgency }, report)
    } else {
      :receive(report)
    }

    if not state.apply(change) {
      return refuse("This wasn't saved. Cancel, and look at the desk as it is now.")
    }

    screen.close_form()
    screen.show_report(id else state.desk.entries.size - 1)
  }

  heading = if id is none { "Log a message" } else { "Correct this report" }

  <dialog.AlertDialog aria-label={heading} on.close={close_if_untouched()}>
    <h2>{heading}</h2>
    <form on.input={@is_touched = true} on.submit={save()}>
      <label>
        "What the tenant said"
        <textarea
          autofocus
          rows="3"
          placeholder="It's 2C. Our radiators have been cold since last night."
          value={edit @message}
        ></textarea>
      </label>
      <div class="fields">
        <label>
          "Apartment"
          <select
            value={@home?.label() else ""}
            on.change={@picked_home = state.building.find(value)}
          >
            <option value="">"Choose…"</option>
            for address, home in state.building.homes {
              <option value={address.label()}>"{address.label()} {home.tenant}"</option>
            }
          </select>
        </label>
        <label>
          "Problem"
          <select value={@symptom} on.change={@picked_symptom = value}>
            for choice in Symptom.all { <option value={choice.name}>{choice.label}</option> }
          </select>
        </label>
        <label>"Received on" <input type="date" value={edit @day}/></label>
        <label>"Received at" <input type="time" value={edit @clock}/></label>
      </div>
      <label>
        "Urgency"
        <select on.change={@picked_urgency = Urgency.from_name(value)}>
          <option value="" selected={@urgency is none} disabled>"Choose…"</option>
          for choice in Urgency.all {
            label = "{choice.label}: {choice.promise}"
            <option value={choice.name} selected={choice == @picked_urgency}>{label}</option>

            // A select says nothing when the option that it's on is picked. So an urgency that's
            // only filled in is shown by a hidden twin, and picking the real one counts as a
            // choice.
            if @picked_urgency is none and choice == @urgency {
              <option value={choice.name} selected hidden>{label}</option>
            }
          }
        </select>
      </label>
      if @problem is some(text) { <p class="alert danger" role="alert">{text}</p> }
      <footer>
        <button type="button" on.click={screen.close_form()}>"Cancel"</button>
        <button class="primary">"Save report"</button>
      </footer>
    </form>
  </dialog.AlertDialog>
}
