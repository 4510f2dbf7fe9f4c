// The menu for starting a building, switching between it and the sample, and keeping backups.
import browser
import icons { Icon }
import uploads
import widgets/dialog
import widgets/menus
import widgets/toasts
import ../rules/backup { Flaw }
import ../rules/building { Building, Door, Floor }
import ../rules/office { Office }
import ../rules/sample
import ../rules/wording
import ../screen
import ../state
import ../times

pub view DeskMenu() {
  <menus.Menu class="ghost icon" aria-label="More">
    view label() { <Icon name={icons.ellipsis}/> }
    if state.is_practice {
      <menus.MenuItem on.click={state.apply(:skip_to_morning)}>
        "Skip to tomorrow morning"
      </menus.MenuItem>
      <menus.MenuItem on.click={start(sample.monday())}>"Start the sample over"</menus.MenuItem>
    }
    if state.put_away is some(other) {
      <menus.MenuItem on.click={start(other)}>
        if other.is_practice() { "Switch to the sample" } else { "Switch to {other.building.name}" }
      </menus.MenuItem>
    }
    <menus.MenuItem on.click={screen.open_form(:new_building)}>
      "Set up your own building…"
    </menus.MenuItem>
    <menus.MenuItem on.click={screen.open_form(:backups)}>"Backups…"</menus.MenuItem>
  </menus.Menu>
}

fn start(take office: Office) {
  state.open(office)
  screen.start_over()
}

// What's to replace the clerk's own building, while they're being asked about that.
var replacement: Office? = none

// Another tab's Undo may leave no building to ask about.
task drop_question {
  run while state.own_name is none

  @replacement = none
}

// Asks first if that would replace the clerk's own building.
fn start_if_sure(office: Office) {
  if office.is_practice() or state.own_name is none { return move_in(office) }
  @replacement = office
}

fn move_in(office: Office) {
  start(office)
  if office.desk.entries.is_empty() { screen.show_tab(:building) }
}

pub view ReplaceQuestion() {
  if @replacement is not none and state.own_name is some(name) {
    <dialog.AlertDialog class="confirm" aria-label="Replace {name}?" on.close={@replacement = none}>
      <h2>"Replace {name}?"</h2>
      <p>"Its homes, reports and jobs will go. You can download a backup of them first."</p>
      <footer>
        <button autofocus on.click={@replacement = none}>"Cancel"</button>
        <button on.click={if state.own_office() is some(own) { download(own) }}>
          "Download a backup"
        </button>
        <button
          class="danger"
          on.click={if @replacement.take() is some(office) { move_in(office) }}
        >
          "Replace"
        </button>
      </footer>
    </dialog.AlertDialog>
  }
}

pub view BuildingForm() {
  var name = ""
  var floors: Floor? = 4
  var doors: Door? = 4

  live plan: Building? = if @name.is_blank() {
    none
  } else if (@floors, @doors) is (some(high), some(wide)) {
    Building(@name.trim(), high, wide)
  } else {
    none
  }

  <dialog.AlertDialog aria-label="Your own building" on.close={screen.close_form()}>
    <h2>"Your own building"</h2>
    <p>
      "It starts with a water stack for each column of homes, a heating riser for each pair of columns and a circuit for each floor. You can then move any home to another line."
    </p>
    <form on.submit={if @plan is some(it) { start_if_sure(Office { building: it }) }}>
      <label>"Name" <input autofocus maxlength="40" value={edit @name}/></label>
      <div class="fields">
        <label>
          "Floors"
          <input inputmode="numeric" value={edit @floors}/>
          <small>"1 to {building.max_floors}"</small>
        </label>
        <label>
          "Homes on each floor"
          <input inputmode="numeric" value={edit @doors}/>
          <small>"1 to {building.max_doors}"</small>
        </label>
      </div>
      <footer>
        <button type="button" on.click={screen.close_form()}>"Cancel"</button>
        <button class="primary" disabled={@plan is none}>"Set it up"</button>
      </footer>
    </form>
  </dialog.AlertDialog>
}

pub view UnreadableNotice() {
  <div id="unreadable" class="alert danger" role="alert">
    <p>
      "What was saved in this browser can't be read, so this is a fresh sample. Nothing has been erased."
    </p>
    <button class="small" on.click={screen.open_form(:backups)}>"Go to Backups"</button>
  </div>
}

pub view Backups() {
  var unread = state.unread_text()

  <dialog.Dialog aria-label="Backups" on.close={screen.close_form()}>
    <h2>"Backups"</h2>
    <p>
      "Everything is kept in this browser, and nowhere else. A backup of {state.building.name} has its tenants' names and numbers, so keep it safe."
    </p>
    if @unread is some(text) {
      <div class="notice">
        <p>"Something that was saved here couldn't be read. It has to be mended by hand."</p>
        <button on.click={Files.download(File([text], "repairs-unread.json"))}>
          "Download what couldn't be read"
        </button>
      </div>
    }
    <footer>
      <button on.click={screen.close_form()}>"Close"</button>
      <uploads.FileButton
        accept=".json"
        multiple={false}
        on.files={for file in value { restore(file) }}
      >
        "Restore one"
      </uploads.FileButton>
      <button class="primary" on.click={download(state.office)}>"Download one"</button>
    </footer>
  </dialog.Dialog>
}

fn download(office: Office) {
  name = "repairs-{office.building.name}-{times.today_at(office)}.json"
  Files.download(File([backup.write(office)], name))
}

action restore(file: File) {
  skip if running

  text = await Files.read_text(file) else ""
  office = backup.parse(text) catch flaw {
    toasts.show("{describe(flaw)}, so nothing has changed.", kind: :error)
    return
  }

  start_if_sure(office)
}

fn describe(flaw: Flaw) -> Text {
  match flaw {
    :not_a_backup => "That file isn't a backup from this page"
    :missing_home(home) => "That backup's building is missing {home.label()}"
    :stray_home(home) => "That backup has a home, {home.label()}, that's outside its building"
    :missing_line(home, service, line) => "That backup has {home.label()} on {wording.line_name(service, line)}, which isn't in its building"
    :stray_report(home) =>
      "That backup has a report from {home.label()}, which isn't in its building"
    :stray_job(id) =>
      "That backup has job {wording.job_number(id)} in a place that isn't in its building"
  }
}
