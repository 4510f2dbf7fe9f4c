// Downloading and restoring backups, and getting at saved data that couldn't be read.
import browser
import uploads
import widgets/dialog
import widgets/toasts
import ../rules/backup { Flaw }
import ../rules/office { Office }
import ../rules/wording
import ../screen
import ../state
import ../times
import ./switching { load_or_ask }

pub view UnreadableNotice() {
  <div id="unreadable" class="alert danger" role="alert">
    <p>
      "What was saved in this browser can't be read, so this is a fresh sample. Nothing has been erased."
    </p>
    <button class="small" on.click={screen.open_form(:backups)}>"Go to Backups"</button>
  </div>
}

pub view Backups() {
  var unread = state.unread_text()

  <dialog.Dialog aria-label="Backups" on.close={screen.close_form()}>
    <h2>"Backups"</h2>
    <p>
      "Everything is kept in this browser, and nowhere else. A backup of {state.building.name} has its tenants' names and numbers, so keep it safe."
    </p>
    if @unread is some(text) {
      <div class="notice">
        <p>"Something that was saved here couldn't be read. It has to be mended by hand."</p>
        <button on.click={Files.download(File([text], "repairs-unread.json"))}>
          "Download what couldn't be read"
        </button>
      </div>
    }
    <footer>
      <button on.click={screen.close_form()}>"Close"</button>
      <uploads.FileButton
        accept=".json"
        multiple={false}
        on.files={for file in value { restore(file) }}
      >
        "Restore one"
      </uploads.FileButton>
      <button class="primary" on.click={download(state.office)}>"Download one"</button>
    </footer>
  </dialog.Dialog>
}

pub fn download(office: Office) {
  name = "repairs-{office.building.name}-{times.today_at(office)}.json"
  Files.download(File([backup.write(office)], name))
}

action restore(file: File) {
  skip if running

  text = await Files.read_text(file) else ""
  office = backup.parse(text) catch flaw {
    toasts.show("{describe(flaw)}, so nothing has changed.", kind: :error)
    return
  }

  load_or_ask(office)
}

fn describe(flaw: Flaw) -> Text {
  match flaw {
    :not_a_backup => "That file isn't a backup from this page"
    :missing_home(home) => "That backup's building is missing {home.label()}"
    :stray_home(home) => "That backup has a home, {home.label()}, that's outside its building"
    :missing_line(home, service, line) => "That backup has {home.label()} on {wording.line_name(service, line)}, which isn't in its building"
    :stray_report(home) =>
      "That backup has a report from {home.label()}, which isn't in its building"
    :stray_job(id) =>
      "That backup has job {wording.job_number(id)} in a place that isn't in its building"
  }
}
