import random
import ../testing/model { burst_in, comeback_for, wet_places }
import ../testing/odd_towns { move_valves, odd_town, stick_shut_valves }
import ../testing/sketches { names, pipe_between, sketch }
import ./invent { invent }
import ./scenario { Scenario }

// The steps for a burst between V1 and J1, in words.
fn steps(chains: Str) -> Text {
  network = sketch(chains)
  then =
    restoration_for(network, network.pipes[pipe_between(network, "V1", "J1")]) else return "none"
  "close [{names(network, then.closing)}], open [{names(network, then.opening)}], back [{names(network, then.back)}]"
}

test "only a neighborhood that had supply before, and can safely have it again, is brought back" {
  expect steps("R-V1-J1-V2-N1") == "none"
  expect steps("R-V1-J1-N1-K1-R") == "none"
  expect steps("R-V1-J1 R-K1-N1") == "none"
  expect steps("R-V1-J1-T R-X1-N1") == "none"
  expect steps("R-V1-J1 R-X1-N1") == "close [], open [X1], back [N1]"
  expect steps("R-V1-J1-V2-N1-K1-R J1-V3-N2") == "close [V2], open [K1], back [N1]"
  expect steps("R-V1-J1-X1-N1-K1-J2-K2-R") == "close [], open [K1 K2], back [N1]"
}

test "for a tie, a normally shut valve stays shut, and then a later one" {
  expect steps("R-V1-J1-V2-N1 R-K1-N1 R-K2-N1") == "close [V2], open [K1], back [N1]"
  expect steps("R-V1-J1-V2-N1 R-K1-N1 R-X1-N1 R-X2-N1") == "close [V2], open [X1], back [N1]"
}

test "a valve that's stuck shut is done without, by another shut one if there is one" {
  expect steps("R-V1-J1-V2-N1-L1-R") == "none"
  expect steps("R-V1-J1 R-Y1-N1") == "none"
  expect steps("R-V1-J1 R-Y1-N1 R-K1-N1") == "close [], open [K1], back [N1]"
  expect steps("R-V1-J1-V2-N1 R-L1-N1 R-K1-N1 R-K2-N1") == "close [V2], open [K1], back [N1]"
  expect steps("R-V1-J1-V2-N1-Y1-N2-K1-R") == "close [], open [K1], back [N2]"
}

test "a neighborhood that never had supply comes back if it's on the way" {
  expect steps("R-V1-J1-V2-N1-K1-N2-K2-R") == "close [V2], open [K1 K2], back [N1 N2]"
}

// An invented town has more loops, and so more ways round.
fn town_for(seed: Int, is_invented: Bool) -> Scenario {
  if not is_invented { return odd_town(seed, is_mid_job: true) }
  var town = invent(seed), rng = random.new(seed)
  move_valves(edit rng, edit town.network)
  if rng.chance(0.5) { stick_shut_valves(edit rng, edit town.network) }
  town
}

test "the steps are the slow model's" (seed: Int, is_invented: Bool) {
  town = town_for(seed, is_invented)
  (network, burst) = (town.network, burst_in(town))
  expect restoration_for(network, burst).map(then => (then.closing, then.opening, then.back))
    == comeback_for(network, burst).map(then => (then.closing, then.opening, then.back))
}

test "as each step is marked the rest stay the same, the burst stays dry, and nobody is cut off" (
  seed: Int,
  is_invented: Bool,
) {
  town = town_for(seed, is_invented)
  burst = burst_in(town)
  var network = copy town.network
  var then = restoration_for(network, burst) else return
  for valve in plan_for(network, burst).closing { network.places[valve].is_shut = true }

  while not then.opening.is_empty() {
    expect restoration_for(network, burst).map(now => (now.closing, now.opening))
      == some((then.closing, then.opening))
    before = wet_places(network, network.shut_valves())
    valve = if then.closing.is_empty() { then.opening.remove(0) } else { then.closing.remove(0) }
    network.places[valve].is_shut = not network.places[valve].is_shut
    wet = wet_places(network, network.shut_valves())
    expect not wet[burst.from] and not wet[burst.to]
    expect every place, was_wet in before { wet[place] or not was_wet }
  }

  expect restoration_for(network, burst) is none
}
