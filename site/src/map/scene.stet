// How each pipe and place should look. The map draws a Scene, and decides nothing itself.
import ../rules/network { Network, Pipe, Place }
import ../rules/routes { Reach }
import ../rules/supply { supply }

pub type PipeLook = flowing | flowing_back | still | dry
pub type PlaceLook = supplied | dry | shut | stuck

pub data Scene { pipes: List<PipeLook>, places: List<PlaceLook> }

// Where the water is while these valves are shut.
pub fn water_scene(network: Network, shut: [Int]) -> Scene {
  water = supply(network, shut)
  Scene {
    pipes: network.pipes.map(pipe => pipe_look(water, pipe)),
    places: List.filled_by(network.places.size, place => {
      place_look(network.places[place].is_stuck(), shut.has(place), water.has(place))
    }),
  }
}

// Water is drawn as moving away from the nearest source, which says nothing about real flows.
fn pipe_look(water: Reach, pipe: Pipe) -> PipeLook {
  match (water.has(pipe.from), water.has(pipe.to)) {
    (false, false) => :dry
    (true, true) if water.routes[pipe.from].size > water.routes[pipe.to].size => :flowing_back
    (true, true) => :flowing
    else => :still
  }
}

table place_look(is_stuck: Bool, is_shut: Bool, has_water: Bool) -> PlaceLook {
  true | _    | _    => :stuck
  _    | true | _    => :shut
  _    | _    | true => :supplied
  _    | _    | _    => :dry
}
