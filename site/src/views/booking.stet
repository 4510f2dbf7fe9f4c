// An open job's visit, and the form that books, moves or cancels it.
import icons { Icon }
import time
import ../rules/desk { JobId }
import ../rules/diary { Visit }
import ../rules/summary { Summary }
import ../state
import ../times
import ./parts { StandingBadge, VisitTime }

// A finished job shows nothing, but this keeps what was typed, in case the job is reopened.
pub view Booking(job: Summary) {
  var day: time.Date? = none
  var from: time.TimeOfDay? = none
  var until: time.TimeOfDay? = none
  var problem: Text? = none
  var is_touched = false

  live booked = state.diary.visits.get(job.id)

  // The fields follow the visit, unless they have a time that the clerk has typed and not booked.
  task follow_visit {
    run while not @is_touched
    restart on @booked

    @day = times.day_of(@booked?.start else state.now)
    @from = if @booked is some(it) { times.minute_of(it.start) } else { none }
    @until = if @booked is some(it) { times.minute_of(it.end) } else { none }
    @problem = none
  }

  fn refuse(reason: Str) { @problem = reason }

  fn book() {
    if @day is none { return refuse("Choose the day of the visit.") }
    start = times.moment_at(@day, @from) else return refuse("Say when the visit starts.")
    end = times.moment_at(@day, @until) else return refuse("Say when the visit ends.")
    if end <= start { return refuse("The visit has to end after it starts.") }
    visit = Visit { start, end }
    if visit.has_passed(state.exact_time()) { return refuse("That time has already passed.") }
    @problem = none
    if state.apply(:book(job.id, visit)) {
      @is_touched = false
      Window.focus("booking")
    }
  }

  if not job.is_open() { return }

  <section id="booking" tabindex="-1" aria-label="The crew's visit">
    <p class="tags">
      <StandingBadge job={job}/>
      if @booked is some(visit) { <VisitTime visit={visit} due={job.due}/> }
    </p>
    <form on.input={@is_touched = true} on.submit={book()}>
      <label>"Day" <input type="date" value={edit @day}/></label>
      <label>"Start" <input type="time" value={edit @from}/></label>
      <label>"End" <input type="time" value={edit @until}/></label>
      if @problem is some(text) { <p class="alert danger" role="alert">{text}</p> }
      <div class="actions">
        <button>
          <Icon name={icons.calendar_clock}/>
          if @booked is none { "Book visit" } else { "Move visit" }
        </button>
        if @booked is not none {
          <button type="button" class="ghost" on.click={cancel(job.id)}>"Cancel visit"</button>
        }
      </div>
    </form>
  </section>
}

fn cancel(id: JobId) {
  if state.apply(:cancel_visit(id)) { Window.focus("booking") }
}
