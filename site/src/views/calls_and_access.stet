// What the clerk takes away from the desk: the tenants to call, and the apartments to get into.
import icons { Icon }
import ../rules/access { Need }
import ../rules/apology { is_owed_apology }
import ../rules/building { Address }
import ../rules/calls { Call, Point }
import ../rules/contacts { News }
import ../rules/desk { ReportId }
import ../rules/diary { Answer, Ask }
import ../rules/office { Change }
import ../rules/wording { job_number }
import ../state
import ../times
import ./access_table { AccessTable }
import ./parts { Deadline, UrgencyBadge }

pub view CallsAndAccess() {
  <div class="calls-and-access">
    <section id="calls" tabindex="-1">
      <header>
        <h2>"Tenants to call"</h2>
        <button class="small" on.click={Window.print()}><Icon name={icons.printer}/>"Print"</button>
      </header>
      if state.calls_owed.is_empty() {
        <p class="notice">
          "Everyone has heard the latest. Settling a report or finishing a job adds calls here."
        </p>
      }
      for call in state.calls_owed key call.home.label() { <CallCard call={call}/> }
    </section>
    <section id="access">
      <header><h2>"Apartments needing access"</h2></header>
      <AccessTable/>
    </section>
  </div>
}

view CallCard(call: Call) {
  home = call.home.label()
  phone = state.building.homes.get(call.home)?.phone else ""

  <article class="call" data-home={home}>
    <header>
      <span class="tile">{home}</span>
      <h3>{parts.tenant_of(call.home)}</h3>
      if phone.is_blank() {
        <small class="muted">"No number on file"</small>
      } else {
        <a href="tel:{phone}"><Icon name={icons.phone}/>{phone}</a>
      }
    </header>
    <ul class="rows">
      for point in call.points key point { <CallLine home={call.home} point={point}/> }
    </ul>
  </article>
}

view CallLine(home: Address, point: Point) {
  words = script(home, point)

  match point {
    :ask_time(ask, _) => <TimeLine ask={ask} words={words}/>
    :ask_access(access) => <Line
      home={home}
      words={words}
      verb="Agreed"
      change={:set_access(access, true)}
    />
    :call_off(ask) => <Line home={home} words={words} verb="Done" change={:mark_called_off(ask)}/>
    :tell(news, reports) => <Line
      home={home}
      words={words}
      verb="Done"
      change={:mark_told(news, reports)}
    >
      if news is :held(_) {
        for id in reports { <HeldReport id={id}/> }
      }
    </Line>
  }
}

// A line that has just one button, which makes that change.
view Line(home: Address, words: Str, verb: Str, change: Change, children: view() = view() {}) {
  <li>
    <div>
      <span class="script">{words}</span>
      children()
    </div>
    <button
      class="small"
      aria-label="{verb}, {home.label()}: {words}"
      on.click={state.apply(change)}
    >
      <Icon name={icons.check}/>
      {verb}
    </button>
  </li>
}

view HeldReport(id: ReportId) {
  report = state.desk.entries.get(id)?.report else return

  <p class="held tags"><UrgencyBadge urgency={report.urgency}/> <Deadline due={report.due()}/></p>
  if not report.message.is_blank() { <p class="said">{report.message}</p> }
}

view TimeLine(ask: Ask, words: Str) {
  live tries = state.diary.tries(ask)

  <li class="asking">
    <div>
      <span class="script">{words}</span>
      if @tries.max() is some(last) {
        <small class="tries">
          "No answer: {@tries.size.with_noun("try", "tries")}, the last {times.day_and_time(last)}."
        </small>
      }
    </div>
    <div class="actions">
      for answer in Answer.all {
        <button
          class="small"
          aria-label="{answer.label}, {ask.home.label()}: {words}"
          on.click={state.apply(:answer(ask, answer))}
        >
          <Icon name={answer_icon(answer)}/>
          {answer.label}
        </button>
      }
    </div>
  </li>
}

fn answer_icon(answer: Answer) -> icons.Drawing {
  match answer {
    :agreed => icons.check
    :refused => icons.x
    :no_answer => icons.phone_missed
  }
}

// What to say on the phone.
fn script(home: Address, point: Point) -> Text {
  match point {
    :call_off(ask) => "Say that the crew won't be coming for job {job_number(state.diary.known_as(ask))}, {times.span(ask.visit)}."
    :tell(news, reports) => news_script(home, news, symptoms(reports))
    :ask_access(access) => "Ask for access for job {job_number(access.terms.job)}, {times.deadline(access.terms.due)}.{excuse(access.need)}"
    :ask_time(ask, need) =>
      "Ask for access for job {job_number(ask.job)}, {times.span(ask.visit)}.{excuse(need)}"
  }
}

// A tenant who hasn't complained will want to know why.
table excuse(need: Need) -> Str {
  :cause    => " The fault is likely in their apartment."
  :reported => ""
  :shutoff  => " The stack's shutoff valve is in their apartment."
  :vent     => " The riser's air vent is in their apartment."
  :above    => " Their apartment is above a wet ceiling."
}

fn news_script(home: Address, news: News, about: Str) -> Text {
  match news {
    :held(:details) => "Ask what is wrong, and where."
    :held(:no_answer) => "Try them again about their report ({about})."
    :held(:inspection) => "Say that their report ({about}) is waiting for an inspection."
    :on_job(terms) if is_owed_apology(state.desk, home, terms.job) => "Apologize that the repair didn't hold ({about}). Job {job_number(terms.job)} is open again, {times.deadline(terms.due)}."
    :on_job(terms) => "Say that their report ({about}) is on job {job_number(terms.job)}, {times.deadline(terms.due)}."
    :repaired(job, _) =>
      "Job {job_number(job)} is finished. Check that the trouble ({about}) has gone."
  }
}

fn symptoms(reports: [ReportId]) -> Text {
  labels = reports.filter_map(id => state.desk.entries.get(id)?.report.symptom.label.lower_ascii())
  wording.listed(Set.of(labels).map(label => label))
}
