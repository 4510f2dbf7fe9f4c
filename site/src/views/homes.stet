// The building model, a home at a time: who lives there, and which lines it's on.
import ../rules/building { Address, Home, Line, Service }
import ../rules/wording { job_number }
import ../screen
import ../state
import ../times
import ./cutaway { Cutaway }
import ./parts { RailRow }
import ./scene { Scene }

pub view Homes() {
  // The drawing turns to whichever service was last changed.
  var service = Service.heating

  address = screen.home

  <div class="workspace">
    <nav class="rail" aria-label="Apartments">
      <h2>"Apartments"</h2>
      <ul>
        for other, home in state.building.homes { <HomeRow address={other} home={home}/> }
      </ul>
    </nav>
    <article class="detail" key={address}>
      home = state.building.homes.get(address) else Home {}
      <h2 id="subject" tabindex="-1">"Apartment {address.label()}"</h2>
      <div class="fields">
        <label>
          "Tenant"
          <input
            value={home.tenant}
            on.change={save(address, Home { ..home, tenant: value.trim() })}
          />
        </label>
        <label>
          "Phone"
          <input
            type="tel"
            value={home.phone}
            on.change={save(address, Home { ..home, phone: value.trim() })}
          />
        </label>
      </div>
      <h3 class="eyebrow">"What it shares"</h3>
      for choice in Service.all {
        <LineField
          address={address}
          service={choice}
          on.line={
            @service = choice
            save(address, home.with_line(choice, value))
          }
        />
      }
      <History address={address}/>
    </article>
    <Cutaway
      key={@service}
      scene={Scene { service: @service, focus: address }}
      on.pick={screen.show_home(value)}
    />
  </div>
}

fn save(address: Address, home: Home) { state.apply(:set_home(address, home)) }

view HomeRow(address: Address, home: Home) {
  <RailRow is_picked={screen.home == address} is_compact on.pick={screen.show_home(address)}>
    <strong>{address.label()}</strong>
    <span class.muted={home.tenant.is_empty()}>
      if home.tenant.is_empty() { "No name yet" } else { "{home.tenant}" }
    </span>
  </RailRow>
}

view LineField(address: Address, service: Service, on.line: Line?) {
  line = state.building.line_of(address, service)
  others = if line is some(it) {
    state.building.homes_on(service, it).filter(home => home != address)
  } else {
    []
  }

  <label>
    {service.label}
    <select aria-label="{service.label} line" value={line} on.change={on.line(value)}>
      for choice in state.building.lines(service) {
        <option value="{choice}">{wording.line_name(service, choice)}</option>
      }
      <option value="">"Its own supply"</option>
    </select>
    <small class="shared-with">
      if others.is_empty() {
        "Shared with no other home."
      } else {
        "Shared with {wording.homes(others)}."
      }
    </small>
  </label>
}

// Every report that a home has made, newest first, and where each has ended up.
view History(address: Address) {
  live entries = state.desk.entries
    .filter(entry => entry.report.home == address)
    .sorted_by(entry => -entry.report.received.ms())

  <h3 class="eyebrow">"Its reports"</h3>
  if @entries.is_empty() { <p class="muted">"None so far."</p> }
  <ul class="rows" id="history">
    for index, entry in @entries key index {
      <li>
        <span>
          <strong>{entry.report.symptom.label}</strong> <small>
            " {times.label(entry.report.received)}"
          </small>
        </span>
        if entry.place is :job(id) {
          <button class="link" on.click={screen.show_job(id)}>"Job {job_number(id)}"</button>
        } else {
          <span class="badge">"Waiting"</span>
        }
      </li>
    }
  </ul>
}
