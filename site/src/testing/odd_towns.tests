// Generated towns of every awkward shape. variety.tests checks that they are.
import random { Rng }
import ../rules/network { Kind, Network, People, Pipe, Place, Point }
import ../rules/scenario { Scenario }

const crowds: List<People> = [0, 0, 1, 37, 410, 410, 2900, 10_000_000]

// A town of up to 48 places, with a burst. Many pipes meet at its first place, which makes for long
// lists, and some of its parts have no pipe to the rest. Mid-job, its valves are in any position,
// and in half of the towns some are stuck shut.
pub fn odd_town(seed: Int, is_mid_job: Bool = false) -> Scenario {
  var rng = random.new(seed)
  var network = Network { title: "Town {seed}" }

  // The names are shuffled, so that their order says nothing about the places'.
  var numbers = List.filled_by(rng.between(3, 48), number => number)
  rng.shuffle(edit numbers)
  for place, number in numbers {
    from = if place < 2 or rng.chance(0.4) { 0 } else { rng.between(max(place - 2, 1), place - 1) }
    kind = if place == 0 {
      Kind.neighborhood(crowds[rng.below(crowds.size)])
    } else if from == 0 and rng.chance(0.95) {
      Kind.valve(false)
    } else {
      odd_kind(edit rng)
    }

    at = Point { x: 80 + place % 8 * 150, y: 80 + place / 8 * 135 }
    network.places.push(Place { name: "P{number}", kind, at })
    if rng.chance(0.85) { join(edit rng, edit network, from, place) }
  }

  for _ in 0..rng.below(numbers.size) {
    join(edit rng, edit network, rng.between(1, numbers.size - 1), rng.between(1, numbers.size - 1))
  }

  join(edit rng, edit network, 0, 1)
  rng.shuffle(edit network.pipes)
  at_hub = network.pipes.find_where(pipe => pipe.from == 0 or pipe.to == 0)
  burst = if rng.chance(0.6) { at_hub } else { rng.below(network.pipes.size) }
  if is_mid_job {
    move_valves(edit rng, edit network)
    if rng.chance(0.5) { stick_shut_valves(edit rng, edit network) }
  }

  Scenario { network, burst }
}

pub fn move_valves(edit rng: Rng, edit network: Network) {
  share = rng.float()
  for edit place in network.places {
    if place.kind is not :valve(_) { continue }
    place.is_normally_shut = rng.chance(0.25)
    place.is_shut =
      place.kind == :valve(false) and rng.chance(if place.is_normally_shut { 0.8 } else { share })
  }
}

// Some of the shut valves won't open.
pub fn stick_shut_valves(edit rng: Rng, edit network: Network) {
  for edit place in network.places {
    if place.is_shut and rng.chance(0.3) { place.kind = :valve(true) }
  }
}

fn odd_kind(edit rng: Rng) -> Kind {
  match rng.below(20) {
    0 => :reservoir
    1 | 2 => :tank
    3 => :junction
    4 | 5 => :valve(true)
    6..=10 => :valve(false)
    else => :neighborhood(crowds[rng.below(crowds.size)])
  }
}

fn join(edit rng: Rng, edit network: Network, one: Int, other: Int) {
  if one == other or network.joins(one, other) { return }
  (from, to) = if rng.chance(0.5) { (one, other) } else { (other, one) }
  network.pipes.push(Pipe { street: "Street {rng.below(4)}", from, to })
}
