import random
import ../testing/model { losers, reopening_for, shut_now }
import ../testing/odd_towns { stick_shut_valves }
import ../testing/sketches { names, sketch }
import ./invent { invent }

// The way back in words. Each K has been opened, unless its name ends in "s".
fn steps(chains: Str) -> Text {
  var network = sketch(chains)
  for edit place in network.places {
    if place.name.starts_with("K") and not place.name.ends_with("s") { place.is_shut = false }
  }

  way = way_back(network) else return "none"
  [
    ("open", way.opening),
    ("close", way.closing),
    ("hold", way.held_open),
    ("for", way.relying),
    ("dry", way.dry),
    ("still", way.still_dry),
  ]
    .filter(((_, places)) => not places.is_empty())
    .map(((word, places)) => "{word} {names(network, places)}")
    .join(", ")
}

test "a valve that's stuck shut is left out, and the others go back" {
  expect steps("R-X1-N1-Y1-R N1-K1-R") == "open X1, close K1"
  expect steps("R-N1-Y1-R") == "none"
  expect steps("R-L1-N1") == "none"
}

test "with no step left, it still says who is dry behind a valve that's stuck shut" {
  expect steps("R-Y1-N1") == "dry N1, still N1"
  expect steps("R-Y1-N1-L1-R") == "dry N1, still N1"
}

test "a normally shut valve is held open just while someone who normally has supply needs it" {
  expect steps("R-Y1-N1-K1-R") == "hold K1, for N1"
  expect steps("R-Y1-N1-X1-K1-R") == "open X1, hold K1, for N1, dry N1"
  expect steps("R-Y1-N1-K1-R N1-K2-R") == "close K1, hold K2, for N1"
  expect steps("R-Y1-N1-K1-J1-K2-R R-K3-N2") == "close K3, hold K1 K2, for N1"
  expect steps("R-Y1-J1-K1-R") == "close K1"
  expect steps("R-L1-N1-K1-R") == "close K1"
}

test "a normally shut valve is opened, after the others, just if someone who had supply needs it" {
  expect steps("R-Y1-N1-K1s-R R-X1-N2 R-K2-N2") == "open X1 K1s, close K2, dry N1"
  expect steps("R-Y1-N1-K1s-J1-K2s-R") == "open K1s K2s, dry N1"
  expect steps("R-Y1-N1-K1s-J1-K2-R") == "open K1s, hold K2, for N1, dry N1"
  expect steps("R-Y1-N1-K1s-R N1-K2-R") == "hold K2, for N1"
  expect steps("R-Y1-N1-K1s-R N1-X1-R") == "open X1, dry N1"
  expect steps("R-Y1-N1 R-K1s-N2 R-Y2-J1-K2s-R") == "dry N1 N2, still N1"
}

test "of two ways round, the later valve stays shut" {
  expect steps("R-Y1-N1 R-K1s-N1 R-K2s-N1") == "open K1s, dry N1"
}

// An invented town after a job in which many valves were moved, and some have stuck shut.
fn after_a_job(seed: Int) -> Network {
  var network = invent(seed).network, rng = random.new(seed)
  still_shut = if seed % 2 == 0 { 0.2 } else { 0.8 }
  for edit place in network.places {
    if not place.is_valve() { continue }
    place.is_normally_shut = rng.chance(0.2)
    place.is_shut = rng.chance(if place.is_normally_shut { still_shut } else { 0.8 })
  }

  stick_shut_valves(edit rng, edit network)
  network
}

test "some of those towns have valves to hold open" {
  ways = List.filled_by(100, seed => after_a_job(seed)).filter_map(town => reopening_for(town))
  expect ways.count(way => way.held != []) >= 10
  expect ways.count(way => way.held != [] and way.closing != []) >= 5
}

test "some of those towns have normally shut valves to open, and people who stay dry" {
  towns = List.filled_by(100, seed => after_a_job(seed))
  expect towns.count(town => {
    reopening_for(town) is some(way)
      and way.opening.any(valve => town.places[valve].is_normally_shut)
  }) >= 10

  expect towns.count(town => reopening_for(town) is some(way) and way.still_dry != []) >= 10
}

test "the way back is the slow model's" (seed: Int) {
  network = after_a_job(seed)
  expect way_back(network)
      .map(way => (way.opening, way.closing, way.held_open, way.relying, way.still_dry))
    == reopening_for(network)
      .map(way => (way.opening, way.closing, way.held, way.relying, way.still_dry))
}

test "as each step is marked the rest stay the same, and nobody is cut off" (seed: Int) {
  var network = after_a_job(seed)
  var way = way_back(network) else return
  while not way.opening.is_empty() or not way.closing.is_empty() {
    expect way_back(network).map(now => (now.opening, now.closing, now.held_open))
      == some((way.opening, way.closing, way.held_open))
    valve = if way.opening.is_empty() { way.closing.remove(0) } else { way.opening.remove(0) }
    expect not network.places[valve].is_stuck()
    if not network.places[valve].is_shut {
      expect losers(network, shut_now(network), [valve]) == []
    }

    if network.places[valve].is_shut and network.places[valve].is_normally_shut {
      way.held_open = (way.held_open + [valve]).sorted()
    }

    network.places[valve].is_shut = not network.places[valve].is_shut
  }
}
