import ../testing/model { next_to }
import ../testing/odd_towns { odd_town }
import ../testing/sketches { pipe_between, position_of, sketch }
import ./naming { pipe_name }
import ./notation { read_network, write_network }
import ./sample { alderwick }

fn burst_between(chains: Str, one: Str, other: Str) -> Scenario {
  network = sketch(chains)
  Scenario { network, burst: pipe_between(network, one, other) }
}

// The pipes by their ends, with a star on the burst.
fn pipes_of(scenario: Scenario) -> Text {
  places = scenario.network.places
  List
    .filled_by(scenario.network.pipes.size, i => {
      pipe = scenario.network.pipes[i]
      "{places[pipe.from].name}{if scenario.burst == i { "*" } else { "-" }}{places[pipe.to].name}"
    })
    .join(" ")
}

fn without(take scenario: Scenario, name: Str) -> Text {
  remove_place(edit scenario, position_of(scenario.network, name))
  pipes_of(scenario)
}

test "removing a valve mends the pipe, and the burst stays on it" {
  expect without(burst_between("R-V1-N1-N2", "V1", "N1"), "V1") == "R*N1 N1-N2"
  expect without(burst_between("R-V1-N1-N2", "N1", "N2"), "V1") == "R-N1 N1*N2"
}

test "a burst keeps its street when the junction at the corner is removed" {
  network = read_network(
    "tank: T\njunction: J\nneighborhood: N\nmain: Elm Road, T, J\nmain: Oak Lane, J, N"
  )
  var scenario = Scenario { network, burst: 1 }
  remove_place(edit scenario, 1)
  expect scenario.burst_pipe()?.street == "Oak Lane"
}

test "removing any other place takes its pipes, and a burst on one of them" {
  expect without(burst_between("R-N1-N2-N3", "N2", "N3"), "N1") == "N2*N3"
  expect without(burst_between("R-N1-N2-N3", "N1", "N2"), "N1") == "N2-N3"
  expect without(burst_between("R-J1-N1 J1-N2", "R", "J1"), "J1") == ""
  expect without(burst_between("R-V1-N1-R", "N1", "R"), "V1") == "N1*R"
}

test "a place goes onto the pipe itself, and the burst stays with the longer part" {
  (x, expected) = each((480, "High Street, V24 to J3"), (560, "High Street, V9 to V24"))
  var scenario = Scenario { network: alderwick, burst: 1 }
  valve = insert_place(edit scenario, 1, :valve(false), Point { x, y: 329 })
  expect scenario.network.places[valve].at == Point { x, y: 320 }
  expect scenario.burst_pipe().map(pipe => pipe_name(scenario.network, pipe)) == expected
  expect scenario.network.pipes_at(valve).size == 2
}

test "a second pipe between two places is refused, and so is a name that's taken" {
  var scenario = burst_between("R-V1", "R", "V1")
  expect lay_pipe(edit scenario, 1, 0) fails Refusal { message: "A pipe already joins those two." }
  expect rename_place(edit scenario, 1, " r ") fails Refusal {
    message: "There's already a place called “r”.",
  }

  rename_place(edit scenario, 1, "v1")
  expect pipes_of(scenario) == "R*v1"
}

type Edit =
  | add(Kind, Point)
  | insert(u8, Kind, Point)
  | lay(u8, u8)
  | cut(u8)
  | remove(u8)
  | rename(u8, Text)

fn apply(edit scenario: Scenario, change: Edit) {
  (places, pipes) = (scenario.network.places.size, scenario.network.pipes.size)
  match change {
    :add(kind, at) => _ = add_place(edit scenario, kind, at)
    :insert(pipe, kind, at) => if pipe < pipes { _ = insert_place(edit scenario, pipe, kind, at) }
    :lay(from, to) => if from < places and to < places { lay_pipe(edit scenario, from, to) }
    :cut(pipe) => if pipe < pipes { remove_pipe(edit scenario, pipe) }
    :remove(place) => if place < places { remove_place(edit scenario, place) }
    :rename(place, name) => if place < places { rename_place(edit scenario, place, name) }
  }
}

test "whatever is drawn can be written as text and read back" (changes: List<Edit>) {
  var scenario = burst_between("R-V1-J1-S1-N1-V2-T J1-N2", "V1", "J1")
  for change in changes {
    before = copy scenario
    apply(edit scenario, change) catch _ { expect scenario == before }
  }

  expect read_network(write_network(scenario.network)) == scenario.network
}

expect checked_name("Old\nTown") fails Refusal { .. }

test "removing a place keeps every other pipe, and adds none but the one that mends a run" (
  seed: Int,
) {
  before = odd_town(seed).network
  for place, removed in before.places {
    var town = odd_town(seed)
    remove_place(edit town, place)
    others =
      before.pipes.filter(pipe => not pipe.touches(place)).map(pipe => pipe_name(before, pipe))
    remaining = town.network.pipes.map(pipe => pipe_name(town.network, pipe))
    expect remaining.filter(name => others.has(name)) == others

    ends = next_to(before, place)
    is_mended = removed.kind is :valve(_) | :junction
      and ends.size == 2
      and not next_to(before, ends[0]).has(ends[1])
    expect remaining.size == others.size + if is_mended { 1 } else { 0 }
    if is_mended {
      names = ends.map(end => before.places[end].name)
      _ = pipe_between(town.network, names[0], names[1])
    }
  }
}

test "a count of people is saved as it's typed, from none to ten million" {
  var scenario = burst_between("R-N1", "R", "N1")
  for (typed, people) in [("0", 0), (" 1,005 ", 1005), ("10,000,000", 10_000_000)] {
    set_people(edit scenario, 1, typed)
    expect scenario.network.places[1].people() == people
  }

  expect set_people(edit scenario, 1, each("", "-1", "2.5", "10000001")) fails Refusal { .. }
}
