import ../rules/notation { read_network }

// Side Street passes the first place at a distance of 20, and Main Street leads away from it.
fn aimed(place: Str, x: F64, y: F64) -> Text {
  network = read_network("""
    {place}, at 100 100
    junction: J1, at 300 100
    junction: J2, at 0 120
    junction: J3, at 300 120
    main: Main Street, P, J1
    main: Side Street, J2, J3
    """)
  named(network, x, y)
}

fn named(network: Network, x: F64, y: F64) -> Text {
  match target_at(network, Spot { x, y }) {
    some(:place(place)) => network.places[place].name
    some(:pipe(pipe)) => network.pipes[pipe].street
    none => "ground"
  }
}

test "a place wins as far as it's drawn, and its margin doesn't cover another's pipe" {
  expect aimed("tank: P", 100.0, 120.0) == "P"
  expect aimed("tank: P", 123.0, 120.0) == "Side Street"
  expect aimed("valve: P", 100.0, 113.5) == "P"
  expect aimed("valve: P", 100.0, 117.5) == "Side Street"
  expect aimed("valve: P, stuck shut", 100.0, 117.5) == "P"
}

test "a lake wins as far as its shore, which isn't round" {
  expect aimed("reservoir: P", 58.0, 117.0) == "P"
  expect aimed("reservoir: P", 50.0, 94.0) == "P"
  network = read_network("""
    reservoir: Lake, at 100 100
    junction: J1, at 0 139
    junction: J2, at 300 139
    main: Shore Road, J1, J2
    """)
  expect named(network, 100.0, 135.0) == "Lake" and named(network, 100.0, 139.0) == "Shore Road"
}

test "a place keeps its margin along its own pipes" {
  expect aimed("valve: P", 120.5, 100.0) == "P"
  expect aimed("valve: P", 121.5, 100.0) == "Main Street"
}

test "a near miss goes to what's nearest" {
  expect aimed("valve: P", 100.0, 79.5) == "P"
  expect aimed("valve: P", 100.0, 78.5) == "ground"
  expect aimed("junction: P", 100.0, 107.0) == "P"
  expect aimed("junction: P", 97.0, 112.0) == "Side Street"
  expect aimed("valve: P", 200.0, 86.5) == "Main Street"
  expect aimed("valve: P", 200.0, 85.5) == "ground"
  expect aimed("valve: P", 200.0, 109.5) == "Main Street"
  expect aimed("valve: P", 200.0, 110.5) == "Side Street"
}

test "of things that are drawn exactly on each other, the one on top wins" {
  network = read_network("""
    valve: V1, at 10 10
    valve: V2, at 10 10
    junction: J1, at 310 110
    junction: J2, at 610 210
    main: Under, V1, J2
    main: Over, V2, J1
    """)
  expect named(network, 12.0, 9.0) == "V2" and named(network, 400.0, 140.0) == "Under"
  for x in 40..290 {
    expect named(network, F64(x), 11.0 + F64(x - 10) / 3.0) == "Over"
  }
}

expect named(read_network(""), 0.0, 0.0) == "ground"
