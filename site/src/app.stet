// A repairs desk that pairs tenants' new reports with jobs, by following the building's pipes and
// circuits. The rules are in rules/, and the screens are in views/.
import icons { Icon }
import widgets/toasts
import ./state
import ./times
import ./views/inbox { Inbox }

view Page() {
  <div class="desk">
    <header class="top">
      <span class="logo"><Icon name={icons.building_2}/></span>
      <hgroup>
        <h1>"New Reports, Open Repairs"</h1>
        <p id="where">"{state.building.name} · {times.now_label()}"</p>
      </hgroup>
    </header>
    <main><Inbox/></main>
    <toasts.ToastList/>
  </div>
}
