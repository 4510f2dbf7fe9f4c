// The menu that leads to the sample's controls, the clerk's own building and the backups.
import icons { Icon }
import widgets/menus
import ../rules/sample
import ../screen
import ../state
import ./switching { switch_to }

pub view DeskMenu() {
  <menus.Menu class="ghost icon" aria-label="More">
    view label() { <Icon name={icons.ellipsis}/> }
    if state.is_practice {
      <menus.MenuItem on.click={state.apply(:skip_to_morning)}>
        "Skip to tomorrow morning"
      </menus.MenuItem>
      <menus.MenuItem on.click={switch_to(sample.monday())}>"Start the sample over"</menus.MenuItem>
    }
    if state.put_away is some(other) {
      <menus.MenuItem on.click={switch_to(other)}>
        if other.is_practice() { "Switch to the sample" } else { "Switch to {other.building.name}" }
      </menus.MenuItem>
    }
    <menus.MenuItem on.click={screen.open_form(:new_building)}>
      "Set up your own building…"
    </menus.MenuItem>
    <menus.MenuItem on.click={screen.open_form(:backups)}>"Backups…"</menus.MenuItem>
  </menus.Menu>
}
