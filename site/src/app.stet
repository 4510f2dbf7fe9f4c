// A repairs desk that pairs tenants' new reports with jobs, by following the building's pipes and
// circuits. The rules are in rules/, and the screens are in views/.
import icons { Icon }
import widgets/tabs
import widgets/toasts
import ./screen { Tab }
import ./state
import ./times
import ./views/day_sheet { DaySheet }
import ./views/inbox { Inbox }
import ./views/jobs { Jobs }
import ./views/report_form { ReportForm }

view Page() {
  <div class="desk">
    <header class="top">
      <span class="logo"><Icon name={icons.building_2}/></span>
      <hgroup>
        <h1>"New Reports, Open Repairs"</h1>
        <p id="where">"{state.building.name} · {times.now_label()}"</p>
      </hgroup>
      <tabs.Tabs
        id="screens"
        aria-label="Screens"
        items={Tab.all}
        selected={screen.tab}
        on.select={screen.show_tab(value)}
      >
        view label(tab) {
          {tab.label}
          if count_on(tab) is some(count) { " " <span class="count">{count}</span> }
        }
      </tabs.Tabs>
      <div class="tools">
        <button on.click={screen.open_form(:new_report)}>
          <Icon name={icons.plus}/>"Log a message"
        </button>
      </div>
    </header>
    <main>
      <tabs.Panel id="screens">
        match screen.tab {
          :reports => <Inbox/>
          :jobs => <Jobs/>
          :day_sheet => <DaySheet/>
        }
      </tabs.Panel>
    </main>
    match screen.form {
      some(:new_report) => <ReportForm id={none}/>
      some(:correction(id)) => <ReportForm id={id}/>
      none => {}
    }
    <toasts.ToastList/>
  </div>
}

fn count_on(tab: Tab) -> Int? {
  match tab {
    :reports => state.waiting.size
    :jobs => state.open_jobs.size
    :day_sheet => state.calls_owed.size
  }
}
