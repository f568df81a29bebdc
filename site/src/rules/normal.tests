import random
import ./helpers { names, sketch }
import ./invent { invent }
import ./model { losers, reopening_for, shut_now, stick_shut_valves }

// The way back in words. Each K has been opened.
fn steps(chains: Str) -> Text {
  var network = sketch(chains)
  for edit place in network.places {
    if place.name.starts_with("K") { place.is_shut = false }
  }

  way = way_back(network) else return "none"
  [
    ("open", way.opening),
    ("close", way.closing),
    ("hold", way.held_open),
    ("for", way.relying),
    ("dry", way.dry),
  ]
    .filter(((_, places)) => not places.is_empty())
    .map(((word, places)) => "{word} {names(network, places)}")
    .join(", ")
}

test "a valve that's stuck shut is left out, and the others go back" {
  expect steps("R-X1-N1-Y1-R N1-K1-R") == "open X1, close K1"
  expect steps("R-N1-Y1-R") == "none"
  expect steps("R-L1-N1") == "none"
}

test "with no step left, it still says who is dry behind a valve that's stuck shut" {
  expect steps("R-Y1-N1") == "dry N1"
  expect steps("R-Y1-N1-L1-R") == "dry N1"
}

test "a normally shut valve is held open just while someone who normally has supply needs it" {
  expect steps("R-Y1-N1-K1-R") == "hold K1, for N1"
  expect steps("R-Y1-N1-X1-K1-R") == "open X1, hold K1, for N1, dry N1"
  expect steps("R-Y1-N1-K1-R N1-K2-R") == "close K1, hold K2, for N1"
  expect steps("R-Y1-N1-K1-J1-K2-R R-K3-N2") == "close K3, hold K1 K2, for N1"
  expect steps("R-Y1-J1-K1-R") == "close K1"
  expect steps("R-L1-N1-K1-R") == "close K1"
}

// An invented town after a job in which many valves were moved, and some have stuck shut.
fn after_a_job(seed: Int) -> Network {
  var network = invent(seed).network, rng = random.new(seed)
  for edit place in network.places {
    if not place.is_valve() { continue }
    place.is_normally_shut = rng.chance(0.2)
    place.is_shut = rng.chance(if place.is_normally_shut { 0.2 } else { 0.8 })
  }

  stick_shut_valves(edit rng, edit network)
  network
}

test "some of those towns have valves to hold open" {
  ways = List.filled_by(100, seed => after_a_job(seed)).filter_map(town => reopening_for(town))
  expect ways.count(way => way.held != []) >= 10
  expect ways.count(way => way.held != [] and way.closing != []) >= 5
}

test "the way back is the slow model's" (seed: Int) {
  network = after_a_job(seed)
  expect way_back(network).map(way => (way.opening, way.closing, way.held_open, way.relying))
    == reopening_for(network).map(way => (way.opening, way.closing, way.held, way.relying))
}

test "as each step is marked the rest stay the same, and nobody is cut off" (seed: Int) {
  var network = after_a_job(seed)
  var way = way_back(network) else return
  while not way.opening.is_empty() or not way.closing.is_empty() {
    expect way_back(network).map(now => (now.opening, now.closing, now.held_open))
      == some((way.opening, way.closing, way.held_open))
    valve = if way.opening.is_empty() { way.closing.remove(0) } else { way.opening.remove(0) }
    expect not network.places[valve].is_stuck()
    if not network.places[valve].is_shut {
      expect losers(network, shut_now(network), [valve]) == []
    }

    network.places[valve].is_shut = not network.places[valve].is_shut
  }
}
