// The network as a picture.
import ../editor { Selection }
import ../rules/naming { kind_name, pipe_name }
import ../rules/network { Network, Place, map_height, map_width }
import ./aim { pipe_reach, place_margin }
import ./controls
import ./labels { name_side, street_labels }
import ./scene { PipeLook, PlaceLook, Scene, look_name }
import ./shapes { bearing, distance, middle, radius }
import ./symbols { Burst, Hill, Name, Symbol }

pub view Drawing(network: Network, scene: Scene, children: view()) {
  live streets = street_labels(network)

  <svg
    class="drawing"
    viewBox="0 0 {map_width} {map_height}"
    role="group"
    aria-label="Map of {network.title}"
    on.pointerleave={controls.leave_pointer()}
  >
    for place in network.sources() { <Hill place={network.places[place]}/> }
    <Pressable hearer={none} role="presentation" on.click={controls.click(none, event)}>
      <rect class="ground" width={map_width} height={map_height}/>
    </Pressable>
    for pipe, look in scene.pipes key pipe {
      <PipeLine network={network} pipe={pipe} look={look}/>
    }
    if scene.burst is some(pipe) and scene.trail.last() is some(valve) {
      <Trail key={valve} network={network} burst={pipe} places={scene.trail}/>
    }
    children()
    for label in @streets key label.street {
      <text
        class="street"
        y="-11"
        transform="translate({label.x} {label.y}) rotate({label.degrees})"
      >
        {label.street}
      </text>
    }
    for place, look in scene.places key place {
      <Marker network={network} place={place} look={look}/>
    }
    if scene.burst is some(pipe) { <BurstMark network={network} pipe={pipe}/> }
  </svg>
}

// Targets overlap, so each of them only passes on the pointer, and the controls find what it's on.
view Pressable(hearer: Selection?, children: view(), ...g) {
  <g
    id={hearer.map(controls.element_id)}
    class.hovered={hearer is not none and hearer == controls.hovered}
    on.pointerdown={controls.press_pointer(hearer, event)}
    on.pointermove={controls.move_pointer(event)}
    on.pointerup={controls.lift_pointer(event)}
    on.pointercancel={controls.cancel_pointer()}
    ...
  >
    children()
  </g>
}

view PipeLine(network: Network, pipe: Int, look: PipeLook) {
  laid = network.pipes.get(pipe) else return
  (from, to) = (network.places[laid.from].at, network.places[laid.to].at)
  line = "M{from.x} {from.y}L{to.x} {to.y}"

  <Pressable
    hearer={:pipe(pipe)}
    class="pipe"
    data-look={look_name(look)}
    aria-label={pipe_name(network, laid)}
    role="button"
    tabindex="-1"
    on.click={controls.click(:pipe(pipe), event)}
    on.keydown.enter.prevent={controls.pick_pipe(pipe)}
  >
    <path class="road" d={line}/>
    <path class="main" d={line}/>
    <path class="water" d={line}/>
    <rect
      class="target"
      y={-pipe_reach}
      width={distance(from, to)}
      height={2.0 * pipe_reach}
      transform="translate({from.x} {from.y}) rotate({bearing(from, to)})"
    />
  </Pressable>
}

view Marker(network: Network, place: Int, look: PlaceLook) {
  here = network.places.get(place) else return

  <Pressable
    hearer={:place(place)}
    class="place"
    data-kind={kind_name(here.kind)}
    data-look={look.name}
    data-name={here.name}
    transform="translate({here.at.x} {here.at.y})"
    role="button"
    aria-label={spoken_name(here, look)}
    tabindex={if controls.is_control(here) { 0 } else { -1 }}
    on.click={controls.click(:place(place), event)}
    on.keydown.enter={controls.key_on_place(place, event)}
    on.keydown.space.prevent={controls.key_on_place(place, event)}
  >
    <Symbol place={here}/>
    <Name place={here} side={name_side(network, place)} note={note(here, look)}/>
    <circle class="target" r={radius(here) + place_margin}/>
  </Pressable>
}

view Trail(network: Network, burst: Int, places: [Int]) {
  laid = network.pipes.get(burst) else return
  (x, y) = middle(network.places[laid.from], network.places[laid.to])
  points = places.map(place => network.places[place].at)
  end = points.last() else return

  <g class="trail">
    <path pathLength="1" d="M{x} {y}{points.map(point => "L{point.x} {point.y}").join("")}"/>
    <circle cx={end.x} cy={end.y} r="22"/>
  </g>
}

view BurstMark(network: Network, pipe: Int) {
  laid = network.pipes.get(pipe) else return
  (x, y) = middle(network.places[laid.from], network.places[laid.to])

  <g class="burst" transform="translate({x} {y})"><Burst/></g>
}

fn spoken_name(place: Place, look: PlaceLook) -> Text {
  "{place.name}, {kind_name(place.kind)} {note(place, look)}".trim()
}

// Each state is written out as well as colored.
fn note(place: Place, look: PlaceLook) -> Text {
  match (place.kind, look) {
    (:neighborhood(people), :dry | :isolated) => "{people.with_commas()} dry"
    (:neighborhood(people), _) => people.with_commas()
    (_, :close) => "close"
    (_, :shut) => "shut"
    (_, :stuck_open) => "stuck"
    (_, :stuck_shut) => "stuck shut"
    else => ""
  }
}
