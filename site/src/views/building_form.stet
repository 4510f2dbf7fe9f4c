// The dialog for setting up a building of the clerk's own.
import widgets/dialog
import ../rules/building { Building, Door, Floor }
import ../rules/office { Office }
import ../screen
import ./switching { load_or_ask }

pub view BuildingForm() {
  var name = ""
  var floors: Floor? = 4
  var doors: Door? = 4

  live plan: Building? = if @name.is_blank() {
    none
  } else if (@floors, @doors) is (some(high), some(wide)) {
    Building(@name.trim(), high, wide)
  } else {
    none
  }

  <dialog.AlertDialog aria-label="Your own building" on.close={screen.close_form()}>
    <h2>"Your own building"</h2>
    <p>
      "It starts with a water stack for each column of homes, a heating riser for each pair of columns and a circuit for each floor. You can then move any home to another line."
    </p>
    <form on.submit={if @plan is some(it) { load_or_ask(Office { building: it }) }}>
      <label>"Name" <input autofocus maxlength="40" value={edit @name}/></label>
      <div class="fields">
        <label>
          "Floors"
          <input inputmode="numeric" value={edit @floors}/>
          <small>"1 to {building.max_floors}"</small>
        </label>
        <label>
          "Homes on each floor"
          <input inputmode="numeric" value={edit @doors}/>
          <small>"1 to {building.max_doors}"</small>
        </label>
      </div>
      <footer>
        <button type="button" on.click={screen.close_form()}>"Cancel"</button>
        <button class="primary" disabled={@plan is none}>"Set it up"</button>
      </footer>
    </form>
  </dialog.AlertDialog>
}
