// The network as a picture.
import ../rules/naming { kind_name, pipe_name }
import ../rules/network { Network, Place, map_height, map_width }
import ./labels { name_side, street_labels }
import ./scene { PipeLook, PlaceLook, Scene }
import ./symbols { Hill, Name, Symbol }

pub view Drawing(network: Network, scene: Scene) {
  live streets = street_labels(network)

  <svg
    class="drawing"
    viewBox="0 0 {map_width} {map_height}"
    role="group"
    aria-label="Map of {network.title}"
  >
    for place in network.sources() { <Hill place={network.places[place]}/> }
    for pipe, look in scene.pipes key pipe { <PipeLine network={network} pipe={pipe} look={look}/> }
    for label in @streets key label.street {
      <text
        class="street"
        y="-11"
        transform="translate({label.x} {label.y}) rotate({label.degrees})"
      >
        {label.street}
      </text>
    }
    for place, look in scene.places key place {
      <Marker network={network} place={place} look={look}/>
    }
  </svg>
}

view PipeLine(network: Network, pipe: Int, look: PipeLook) {
  laid = network.pipes.get(pipe) else return
  (from, to) = (network.places[laid.from].at, network.places[laid.to].at)
  line = "M{from.x} {from.y}L{to.x} {to.y}"

  <g class="pipe" data-look={look.name} aria-label={pipe_name(network, laid)}>
    <path class="road" d={line}/>
    <path class="main" d={line}/>
    <path class="water" d={line}/>
  </g>
}

view Marker(network: Network, place: Int, look: PlaceLook) {
  here = network.places.get(place) else return

  <g
    class="place"
    data-kind={kind_name(here.kind)}
    data-look={look.name}
    data-name={here.name}
    transform="translate({here.at.x} {here.at.y})"
  >
    <Symbol place={here}/>
    <Name place={here} side={name_side(network, place)} note={note(here, look)}/>
  </g>
}

// Each state is written out as well as colored.
fn note(place: Place, look: PlaceLook) -> Text {
  match (place.kind, look) {
    (:neighborhood(people), :dry) => "{people.with_commas()} dry"
    (:neighborhood(people), _) => people.with_commas()
    (_, :shut) => "close"
    (_, :stuck) => "stuck"
    else => ""
  }
}
