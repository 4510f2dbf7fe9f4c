// What's saved in the browser. Other files can read it, and change it only through this one.
import storage
import extra/undo
import widgets/toasts
import ./rules/access
import ./rules/board
import ./rules/calls
import ./rules/office { Change, Office }
import ./rules/sample
import ./rules/shelf { Shelf }
import ./rules/summary

const storage_key = "repairs-desk"

var history = undo.History<Shelf>.new(max_steps: 50)

// Undoing past another tab's change would erase it.
live store =
  storage.slot(storage_key, Shelf { current: sample.monday() }, on.outside_change: @history.clear())

var real_time = Clock.now()

pub live is_unreadable = @store.is_unreadable
pub live office = @store.value.current
pub live put_away = @store.value.put_away
pub live own_name = @store.value.own()?.building.name
pub live building = @office.building
pub live desk = @office.desk
pub live contacts = @office.contacts
pub live diary = @contacts.diary

live lists = board.of(@desk)
pub live unsettled = @lists.unsettled
pub live on_hold = @lists.on_hold
pub live open_jobs = @lists.open_jobs
pub live finished_jobs = @lists.finished_jobs

pub live waiting = summary.waiting(@desk)
pub live jobs = @open_jobs + @finished_jobs

pub live access_list = access.access_list(@building, @desk)
pub live calls_owed = calls.owed(@building, @desk, @contacts, @now)

pub live can_undo = @history.can_undo()
pub live can_redo = @history.can_redo()

pub live is_practice = @office.is_practice()
pub live name: Text = if @is_practice { "{@building.name} (sample)" } else { @building.name }
pub live now = @office.practice_time else @real_time

pub live time_zone = zone_of(@office)

// Practice time is the same everywhere. An empty name stands for the device's own zone.
pub fn zone_of(it: Office) -> Text {
  if it.is_practice() { "UTC" } else { "" }
}

// The clerk's own building, even while the sample is showing.
pub fn own_office() -> Office? { @store.value.own() }

// One of these ticks is on each minute, so that a visit is seen to pass as it ends.
task keep_time {
  loop {
    await sleep(20s - Duration.from_ms(Clock.now().ms().floor_mod(20_000)))
    @real_time = Clock.now()
  }
}

// `now` is only refreshed a few times a minute, which is too coarse for stamping a report.
pub fn exact_time() -> Moment { @office.practice_time else Clock.now() }

// Saved text that couldn't be read. The slot moves it aside at the next save.
pub fn unread_text() -> Text? {
  Storage.get(:local, if @is_unreadable { storage_key } else { "{storage_key}.unread" })
}

// Returns false, and says so, if the change no longer fits the desk.
pub fn apply(change: Change) -> ignorable Bool {
  moment = Clock.now()
  @real_time = moment
  before = copy @store.value
  @store.change(shelf => shelf.current.apply(change, moment)) catch _ {
    toasts.show("That has already been changed, perhaps in another tab.", kind: :warning)
    return false
  }

  @history.record(before)
  true
}

pub fn open(take chosen: Office) {
  @real_time = Clock.now()
  @history.record(@store.value)
  @store.change(shelf => shelf.open(copy chosen))
}

pub fn undo_last() {
  var shelf = copy @store.value
  if @history.undo(edit shelf) { @store.set(shelf) }
}

pub fn redo_last() {
  var shelf = copy @store.value
  if @history.redo(edit shelf) { @store.set(shelf) }
}
