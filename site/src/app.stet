// A repairs desk that pairs tenants' new reports with jobs, by following the building's pipes and
// circuits. The rules are in rules/, and the screens are in views/.
import icons { Icon }
import widgets/dialog
import widgets/shortcuts
import widgets/tabs
import widgets/toasts
import widgets/tooltips
import ./commands
import ./screen { Tab }
import ./state
import ./times
import ./views/backups { Backups, UnreadableNotice }
import ./views/building_form { BuildingForm }
import ./views/calls_and_access { CallsAndAccess }
import ./views/help { Help }
import ./views/homes { Homes }
import ./views/inbox { Inbox }
import ./views/jobs { Jobs }
import ./views/report_form { ReportForm }
import ./views/switching { ReplaceQuestion }
import ./views/tools { Tools }
import ./views/visits { Visits }

view Page() {
  var listener = shortcuts.Listener()

  <div
    class="desk"
    on.keydown={if @listener.press(event, commands.all) is some(id) { commands.run(id) }}
  >
    <header class="top">
      <span class="logo"><Icon name={icons.building_2}/></span>
      <hgroup>
        <h1>"New Reports, Open Repairs"</h1>
        <p id="where">"{state.name} · {times.now_label()}"</p>
      </hgroup>
      <tabs.Tabs
        id="screens"
        aria-label="Screens"
        items={Tab.all}
        selected={screen.tab}
        on.select={screen.show_tab(value)}
      >
        view label(tab) {
          {tab.label}
          if count_on(tab) is some(count) { " " <span class="count">{count}</span> }
        }
      </tabs.Tabs>
      <Tools/>
    </header>
    if state.is_unreadable { <UnreadableNotice/> }
    <main key={state.is_practice}>
      <tabs.Panel id="screens">
        match screen.tab {
          :reports => <Inbox/>
          :jobs => <Jobs/>
          :calls => <CallsAndAccess/>
          :building => <Homes/>
          :visits => <Visits/>
        }
      </tabs.Panel>
    </main>
    match screen.form {
      some(:new_report) => <ReportForm id={none}/>
      some(:correction(id)) => <ReportForm id={id}/>
      some(:help) => <Help/>
      some(:new_building) => <BuildingForm/>
      some(:backups) => <Backups/>
      none => {}
    }
    <ReplaceQuestion/>
    <dialog.ConfirmDialog/>
    <toasts.ToastList/>
    <tooltips.Tooltips/>
  </div>
}

fn count_on(tab: Tab) -> Int? {
  match tab {
    :reports => state.waiting.size
    :jobs => state.open_jobs.size
    :calls => state.calls_owed.size
    :building | :visits => none
  }
}
