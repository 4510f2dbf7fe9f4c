// Putting another office in use, and the question before one replaces the clerk's own building.
import widgets/dialog
import ../rules/office { Office }
import ../screen
import ../state
import ./backups

// Opens an office on its Reports screen. This never asks, so it's for the sample, or for the office
// that was put away.
pub fn switch_to(take office: Office) {
  state.open(office)
  screen.start_over()
}

// Loads an office that has just been set up or restored, unless it would replace the clerk's own
// building. Then it waits for their answer.
pub fn load_or_ask(office: Office) {
  if office.is_practice() or state.own_name is none { return load_without_asking(office) }
  @replacement = office
}

// One that has no reports yet opens on its homes, which are the first thing to fill in.
fn load_without_asking(office: Office) {
  switch_to(office)
  if office.desk.entries.is_empty() { screen.show_tab(:building) }
}

// What's to replace the clerk's own building, while they're being asked about that.
var replacement: Office? = none

// Another tab's Undo may leave no building to ask about.
task drop_question {
  run while state.own_name is none

  @replacement = none
}

pub view ReplaceQuestion() {
  if @replacement is not none and state.own_name is some(name) {
    <dialog.AlertDialog class="confirm" aria-label="Replace {name}?" on.close={@replacement = none}>
      <h2>"Replace {name}?"</h2>
      <p>"Its homes, reports and jobs will go. You can download a backup of them first."</p>
      <footer>
        <button autofocus on.click={@replacement = none}>"Cancel"</button>
        <button on.click={if state.own_office() is some(own) { backups.download(own) }}>
          "Download a backup"
        </button>
        <button
          class="danger"
          on.click={if @replacement.take() is some(office) { load_without_asking(office) }}
        >
          "Replace"
        </button>
      </footer>
    </dialog.AlertDialog>
  }
}
