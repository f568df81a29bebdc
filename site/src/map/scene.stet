// How each pipe and place should look. The map draws a Scene, and decides nothing itself.
import ../rules/network { Network, Pipe }
import ../rules/plan { Plan }
import ../rules/routes { Reach }
import ../rules/supply { is_supplied, supply }
import ../rules/survey { Exposure, Risk }
import ../rules/unstoppable { unstoppable_route }
import ../rules/walk { Step, trail_to }

pub type PipeLook =
  | flowing
  | flowing_back
  | still
  | dry
  | isolated
  | leaking
  | adjoining
  | at_risk(Risk)

pub type PlaceLook = supplied | dry | isolated | walked | close | shut | stuck_open | stuck_shut

// The word that the style sheet knows a look by.
pub table look_name(look: PipeLook) -> Str {
  :flowing       => "flowing"
  :flowing_back  => "flowing_back"
  :still         => "still"
  :dry           => "dry"
  :isolated      => "isolated"
  :leaking       => "leaking"
  :adjoining     => "adjoining"
  :at_risk(risk) => risk.name
}

pub data Scene {
  pipes: List<PipeLook>,
  places: List<PlaceLook>,
  burst: Int? = none,
  // The way from the burst to the valve that the walk has come to.
  trail: List<Int> = [],
}

// Each place looks stuck open, stuck shut, shut, to close, supplied or dry just when it is, once
// these are closed.
spec fn shows_water(network: Network, closing: [Int], looks: [PlaceLook]) -> Bool {
  shut = network.shut_valves() + closing
  looks.size == network.places.size
    and (every place, look in looks {
      is_stuck = network.places[place].kind == :valve(true)
      match look {
        :stuck_open => is_stuck and not network.places[place].is_shut
        :stuck_shut => is_stuck and network.places[place].is_shut
        :shut => not is_stuck and network.places[place].is_shut
        :close => not is_stuck and not network.places[place].is_shut and closing.has(place)
        :supplied | :walked => not is_stuck and is_supplied(network, shut, place)
        :dry | :isolated =>
          not is_stuck and not shut.has(place) and not is_supplied(network, shut, place)
      }
    })
}

// Where the water is once these valves are closed, as well as those that are shut now.
pub fn water_scene(network: Network, closing: [Int]) -> Scene {
  claim shows_water(network, closing, result.places)

  water = supply(network, network.shut_valves() + closing)
  Scene {
    pipes: network.pipes.map(pipe => pipe_look(water, pipe)),
    places: List.filled_by(network.places.size, place => {
      here = network.places[place]
      place_look(here.is_stuck(), here.is_shut, closing.has(place), water.has(place))
    }),
  }
}

// How things stand once the plan is carried out.
pub fn plan_scene(network: Network, burst: Int, plan: Plan) -> Scene {
  claim shows_water(network, plan.closing, result.places) and result.burst == burst

  var scene = Scene { ..water_scene(network, plan.closing), burst }
  if plan.unstoppable is not none {
    scene.paint_route(network, unstoppable_route(plan), :leaking)
    scene.pipes[burst] = :leaking
    return scene
  }

  for position, pipe in network.pipes {
    if position == burst or plan.zone.inside.has(pipe.from) or plan.zone.inside.has(pipe.to) {
      scene.pipes[position] = :isolated
    }
  }

  for place in 0..network.places.size {
    if plan.zone.inside.has(place) and scene.places[place] == :dry {
      scene.places[place] = :isolated
    }
  }

  scene
}

// How things stand after these steps of the walk, with only the valves passed so far closed.
pub fn walk_scene(network: Network, burst: Int, plan: Plan, steps: [Step]) -> Scene {
  current = steps[steps.size - 1]
  if current.stop == :end { return plan_scene(network, burst, plan) }

  passed = plan.closing.filter(valve => steps.any(step => step.stop == :valve(valve)))
  var scene = Scene { ..water_scene(network, passed), burst }
  if current.stop is :valve(valve) { scene.trail = trail_to(network, burst, valve) }
  for pipe in current.beyond.flat_map(section => section.pipes) { scene.pipes[pipe] = :adjoining }

  for section in steps.filter(step => step.enters).flat_map(step => step.beyond) {
    for pipe in section.pipes { scene.pipes[pipe] = :isolated }
    for place in section.places {
      scene.places[place] = if scene.places[place] == :dry { :isolated } else { :walked }
    }
  }

  scene
}

pub fn survey_scene(network: Network, exposures: [Exposure]) -> Scene {
  var scene = water_scene(network, [])
  for exposure in exposures {
    for pipe in exposure.section.pipes { scene.pipes[pipe] = :at_risk(exposure.risk) }
  }

  scene
}

fn Scene.paint_route(edit self, network: Network, route: [Int], look: PipeLook) {
  for position, pipe in network.pipes {
    (from, to) = (route.find(pipe.from) else continue, route.find(pipe.to) else continue)
    if from + 1 == to or to + 1 == from { @pipes[position] = look }
  }
}

// Water is drawn as moving away from the nearest source, which says nothing about real flows.
fn pipe_look(water: Reach, pipe: Pipe) -> PipeLook {
  match (water.has(pipe.from), water.has(pipe.to)) {
    (false, false) => :dry
    (true, true) if water.routes[pipe.from].size > water.routes[pipe.to].size => :flowing_back
    (true, true) => :flowing
    else => :still
  }
}

table place_look(is_stuck: Bool, is_shut: Bool, is_to_close: Bool, has_water: Bool) -> PlaceLook {
  true | true | _    | _    => :stuck_shut
  true | _    | _    | _    => :stuck_open
  _    | true | _    | _    => :shut
  _    | _    | true | _    => :close
  _    | _    | _    | true => :supplied
  _    | _    | _    | _    => :dry
}
