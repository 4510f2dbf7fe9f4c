// What the suggestions mean, and the keyboard shortcuts.
import widgets/dialog
import widgets/shortcuts
import ../commands
import ../rules/suggest { Kind }
import ../screen
import ./parts { KindBadge }

pub view Help() {
  <dialog.Dialog aria-label="How it works" on.close={screen.close_form()}>
    <h2>"How it works"</h2>
    <p>
      "Each report is followed back along the pipes or wires of its home, to see what else it meets on the way. You decide where it goes."
    </p>
    <dl class="kinds">
      <Meaning kind={:duplicate}>
        "The same home has already reported it, and the job is open."
      </Meaning>
      <Meaning kind={:known_fault}>"An open job on a connected part would explain it."</Meaning>
      <Meaning kind={:shared_fault}>"Several homes point to one pipe or circuit."</Meaning>
      <Meaning kind={:failed_fix}>
        "A connected part was repaired in the {suggest.guarantee_days} days before it came in."
      </Meaning>
      <Meaning kind={:separate}>"It gets a job of its own."</Meaning>
    </dl>
    <p>
      "A job is as urgent as its most urgent report, and is due when the first of them is. Holding a report doesn't stop its clock."
    </p>
    <shortcuts.Sheet commands={commands.all}/>
    <footer><button class="primary" on.click={screen.close_form()}>"Close"</button></footer>
  </dialog.Dialog>
}

view Meaning(kind: Kind, children: view()) {
  <dt><KindBadge kind={kind}/></dt>
  <dd>children()</dd>
}
