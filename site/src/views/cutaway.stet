// The building with its front wall taken off, showing one service at a time.
import extra/zoomable { Zoomable }
import ../rules/building { Address, Home, Service }
import ../state
import ./geometry { cellar_height, home_height, home_width, roof_height, stairs_width }
import ./markers { Markers }
import ./network { Network }
import ./scene { Scene }

// Give this a key for the subject, so that a look at another service ends when the subject changes.
pub view Cutaway(scene: Scene, on.pick: Address) {
  var picked_service: Service? = none
  live service = @picked_service else scene.service else :heating

  <section class="cutaway" aria-label="The building" data-service={@service}>
    <div class="segmented" role="group" aria-label="Service to show">
      for choice in Service.all {
        <button aria-pressed={choice == @service} on.click={@picked_service = choice}>
          {choice.label}
        </button>
      }
    </div>
    <div class="frame">
      <Zoomable label="Cutaway of {state.building.name}" fills>
        <svg class="drawing" viewBox={geometry.view_box(state.building)}>
          <Shell/>
          for address, home in state.building.homes {
            <Room address={address} home={home} scene={scene} on.pick={on.pick(address)}/>
          }
          <g class="overlay" aria-hidden="true">
            <Network service={@service} scene={scene}/>
            for address, _ in state.building.homes {
              <Markers address={address} service={@service}/>
            }
          </g>
        </svg>
      </Zoomable>
    </div>
    <ul class="legend">
      <li><i class="key-report"></i>"Waiting report"</li>
      <li><i class="key-job"></i>"Open job"</li>
      <li><i class="key-cause"></i>"Suspected cause"</li>
    </ul>
  </section>
}

// The roof, the stairwell and the cellar.
view Shell() {
  (width, ground) = (geometry.width(state.building), geometry.ground(state.building))
  left = -stairs_width

  <rect
    class="earth"
    x={left - 20}
    y={ground}
    width={width - left + 40}
    height={cellar_height + 10}
    rx="6"
  />
  <rect class="wall" x={width - 70} y={-roof_height - 8} width="22" height="30"/>
  <polygon
    class="roof"
    points="{left - 14},0 {left + 26},{-roof_height} {width - 26},{-roof_height} {width + 14},0"
  />
  <rect class="wall" x={left - 4} y="0" width={width - left + 8} height={ground + cellar_height}/>
  <rect
    class="common"
    x={left + 2}
    y={ground + 3}
    width={width - left - 4}
    height={cellar_height - 8}
  />
  for floor in 1..=state.building.floors {
    top = geometry.ceiling(state.building, floor)
    <rect
      class="common"
      x={left + 2}
      y={top + 2}
      width={stairs_width - 4}
      height={home_height - 4}
    />
    <path class="stairs" d="M{left + 2},{top + 90} v-15h12v-15h12v-15h12v-15h12v-14h12v-14h12"/>
  }
}

view Room(address: Address, home: Home, scene: Scene, on.pick) {
  at = geometry.corner(state.building, address)

  <g
    class="room"
    class.affected={scene.reports.any(report => report.home == address)}
    class.focus={scene.focus == address}
    data-home={address.label()}
    transform="translate({at.x} {at.y})"
    role="button"
    tabindex="0"
    aria-label="Apartment {address.label()}"
    on.click={on.pick()}
    on.keydown.enter={on.pick()}
    on.keydown.space.prevent={on.pick()}
  >
    <rect class="walls" x="2" y="2" width={home_width - 4} height={home_height - 4} rx="2"/>
    <text class="number" x="10" y="23">{address.label()}</text>
    <text class="surname" x="10" y="39">{surname(home.tenant)}</text>
  </g>
}

// The last word of a name, cut to what fits in a room.
fn surname(name: Str) -> Text {
  word = name.words().list().last() else ""
  if word.size > 13 { "{word.first_bytes(12)}…" } else { word }
}
