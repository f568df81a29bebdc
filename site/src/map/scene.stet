// How each pipe and place should look. The map draws a Scene, and decides nothing itself.
import ../rules/network { Network, Pipe, Place }
import ../rules/plan { Plan }
import ../rules/report { unstoppable_route }
import ../rules/routes { Reach }
import ../rules/supply { supply }

pub type PipeLook = flowing | flowing_back | still | dry | isolated | leaking
pub type PlaceLook = supplied | dry | isolated | shut | stuck

pub data Scene { pipes: List<PipeLook>, places: List<PlaceLook>, burst: Int? = none }

// Where the water is while these valves are shut.
pub fn water_scene(network: Network, shut: [Int]) -> Scene {
  water = supply(network, shut)
  Scene {
    pipes: network.pipes.map(pipe => pipe_look(water, pipe)),
    places: List.filled_by(network.places.size, place => {
      place_look(network.places[place].is_stuck(), shut.has(place), water.has(place))
    }),
  }
}

// How things stand once the plan is carried out.
pub fn plan_scene(network: Network, burst: Int, plan: Plan) -> Scene {
  var scene = Scene { ..water_scene(network, plan.closing), burst }
  if plan.unstoppable is not none {
    scene.paint_route(network, unstoppable_route(plan), :leaking)
    scene.pipes[burst] = :leaking
    return scene
  }

  for position, pipe in network.pipes {
    if position == burst or plan.zone.inside.has(pipe.from) or plan.zone.inside.has(pipe.to) {
      scene.pipes[position] = :isolated
    }
  }

  for place in 0..network.places.size {
    if plan.zone.inside.has(place) and scene.places[place] == :dry {
      scene.places[place] = :isolated
    }
  }

  scene
}

fn Scene.paint_route(edit self, network: Network, route: [Int], look: PipeLook) {
  for position, pipe in network.pipes {
    (from, to) = (route.find(pipe.from) else continue, route.find(pipe.to) else continue)
    if from + 1 == to or to + 1 == from { @pipes[position] = look }
  }
}

// Water is drawn as moving away from the nearest source, which says nothing about real flows.
fn pipe_look(water: Reach, pipe: Pipe) -> PipeLook {
  match (water.has(pipe.from), water.has(pipe.to)) {
    (false, false) => :dry
    (true, true) if water.routes[pipe.from].size > water.routes[pipe.to].size => :flowing_back
    (true, true) => :flowing
    else => :still
  }
}

table place_look(is_stuck: Bool, is_shut: Bool, has_water: Bool) -> PlaceLook {
  true | _    | _    => :stuck
  _    | true | _    => :shut
  _    | _    | true => :supplied
  _    | _    | _    => :dry
}
