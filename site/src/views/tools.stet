// The buttons at the top of every screen.
import icons { Icon }
import ../screen
import ../state
import ./desk_menu { DeskMenu }

pub view Tools() {
  <div class="tools">
    <IconButton
      label="Undo"
      icon={icons.undo_2}
      disabled={not state.can_undo}
      on.click={state.undo_last()}
    />
    <IconButton
      label="Redo"
      icon={icons.redo_2}
      disabled={not state.can_redo}
      on.click={state.redo_last()}
    />
    <IconButton
      label="How it works"
      icon={icons.circle_question_mark}
      on.click={screen.open_form(:help)}
    />
    <DeskMenu/>
    <button on.click={screen.open_form(:new_report)}>
      <Icon name={icons.plus}/>"Log a message"
    </button>
  </div>
}

view IconButton(label: Str, icon: icons.Drawing, ...button) {
  <button class="ghost icon" aria-label={label} data-tip={label} ...><Icon name={icon}/></button>
}
