// An open job's visit, and the form that books, moves or cancels it.
import icons { Icon }
import time
import ../rules/desk { JobId }
import ../rules/diary { Slot }
import ../rules/summary { Summary }
import ../state
import ../times
import ./parts { StandingBadge, VisitTime }

pub view Booking(job: Summary) {
  live slot = state.diary.slots.get(job.id)

  <section id="booking" tabindex="-1" aria-label="The crew's visit">
    <p class="tags">
      <StandingBadge job={job}/>
      if @slot is some(slot) { <VisitTime slot={slot} due={job.due}/> }
    </p>
    <BookingForm key={@slot} id={job.id} booked={@slot}/>
  </section>
}

view BookingForm(id: JobId, booked: Slot?) {
  var day: time.Date? = times.day_of(booked?.start else state.now)
  var from: time.TimeOfDay? = if booked is some(it) { times.minute_of(it.start) } else { none }
  var until: time.TimeOfDay? = if booked is some(it) { times.minute_of(it.end) } else { none }
  var problem: Text? = none

  fn refuse(reason: Str) { @problem = reason }

  fn book() {
    if @day is none { return refuse("Choose the day of the visit.") }
    start = times.moment_at(@day, @from) else return refuse("Say when the visit starts.")
    end = times.moment_at(@day, @until) else return refuse("Say when the visit ends.")
    if end <= start { return refuse("The visit has to end after it starts.") }
    slot = Slot { start, end }
    if slot.has_passed(state.exact_time()) { return refuse("That time has already passed.") }
    @problem = none
    if state.apply(:book(id, slot)) { Window.focus("booking") }
  }

  <form on.submit={book()}>
    <label>"Day" <input type="date" value={edit @day}/></label>
    <label>"Start" <input type="time" value={edit @from}/></label>
    <label>"End" <input type="time" value={edit @until}/></label>
    if @problem is some(text) { <p class="alert danger" role="alert">{text}</p> }
    <div class="actions">
      <button>
        <Icon name={icons.calendar_clock}/>
        if booked is none { "Book visit" } else { "Move visit" }
      </button>
      if booked is not none {
        <button type="button" class="ghost" on.click={cancel(id)}>"Cancel visit"</button>
      }
    </div>
  </form>
}

fn cancel(id: JobId) {
  if state.apply(:cancel_visit(id)) { Window.focus("booking") }
}
