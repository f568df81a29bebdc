import ./naming { pipe_name }
import ./notation { read_network }

// Where a burst between V1 and Elms is, once the network is typed again with this main.
fn burst_after(main: Str) -> Text? {
  places = "valve: V1\nneighborhood: Elms\ntank: T\n"
  before = Scenario { network: read_network(places + "main: Elm Road, T, V1, Elms"), burst: 1 }
  after = before.with_network(read_network("junction: J1\n{places}main: {main}"))
  after.burst_pipe().map(pipe => pipe_name(after.network, pipe))
}

test burst_after {
  "Elm Road, J1, T, V1, Elms" => "Elm Road, V1 to Elms"
  "Elm Road, Elms, V1, T"     => "Elm Road, Elms to V1"
  "Oak Road, T, v1, ELMS"     => "Oak Road, V1 to Elms"
  "Elm Road, T, V1, J1, Elms" => none
}

test "the burst follows its ends through a change of capitals, but not of name" {
  before = Scenario { network: read_network("valve: V1\ntank: T\nmain: Elm, T, V1"), burst: 0 }
  expect before.with_network(read_network("valve: v1\ntank: t\nmain: Elm, T, V1")).burst == 0
  expect before.with_network(read_network("valve: V2\ntank: T\nmain: Elm, T, V2")).burst is none
  expect Scenario { ..before, burst: none }.with_network(before.network).burst is none
}

test "a stuck valve can't be moved, and the refusal says which way it's stuck" {
  (is_shut, words) =
    each((false, "stuck open, so it can't be shut"), (true, "stuck shut, so it can't be opened"))
  var scenario = Scenario { network: read_network("valve: V1") }
  scenario.set_mark(0, :shut, is_shut)
  scenario.set_mark(0, :stuck, true)
  expect scenario.set_mark(0, :shut, not is_shut) fails Refusal {
    message: "V1 is {words}. Mark it freed first.",
  }
}
