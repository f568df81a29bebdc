// Changes to a network. A refused change leaves all as it was, and the burst keeps to its pipe.
import ./naming { name_problem, place_named }
import ./network { Kind, Network, People, Pipe, Place, Point, most_pipes, most_places }
import ./scenario { Scenario }

pub data Refusal { message: Text }

fn refuse(message: Str) -> never { fail Refusal { message } }

table name_stem(kind: Kind) -> Str {
  :junction        => "J"
  :valve(_)        => "V"
  :reservoir       => "Reservoir "
  :tank            => "Tank "
  :neighborhood(_) => "Neighborhood "
}

fn unused_name(network: Network, kind: Kind) -> Text {
  var number = 1
  while place_named(network, "{name_stem(kind)}{number}") is not none { number += 1 }
  "{name_stem(kind)}{number}"
}

spec fn keeps_pipes(before: Scenario, after: Scenario) -> Bool {
  after.network.pipes == before.network.pipes and after.burst == before.burst
}

// Every place is as it was, stuck or not, and there's one more of this kind.
spec fn adds_one(before: Network, after: Network, kind: Kind) -> Bool {
  after.places.size == before.places.size + 1
    and after.places[..before.places.size] == before.places
    and after.places[before.places.size].kind == kind
}

// Returns the new place.
pub fn add_place(edit scenario: Scenario, kind: Kind, at: Point) -> Int {
  claim fails == (old scenario.network.places.size >= most_places)
  claim if fails { scenario == old scenario }
  claim if succeeds {
    result == old scenario.network.places.size
      and adds_one(old scenario.network, scenario.network, kind)
      and keeps_pipes(old scenario, scenario)
  }

  if scenario.network.places.size >= most_places {
    refuse("The map has room for {most_places} places.")
  }

  scenario.network.places.push(Place { name: unused_name(scenario.network, kind), kind, at })
  scenario.network.places.size - 1
}

fn check_room_for_pipe(network: Network) {
  if network.pipes.size >= most_pipes { refuse("The map has room for {most_pipes} pipes.") }
}

// Cuts a pipe in two with a new place, at its nearest point to `near`, and returns that place.
pub fn insert_place(edit scenario: Scenario, pipe: Int, kind: Kind, near: Point) -> Int {
  spec before = old scenario.network
  claim fails == (before.places.size >= most_places or before.pipes.size >= most_pipes)
  claim if fails { scenario == old scenario }
  claim if succeeds {
    result == before.places.size and adds_one(before, scenario.network, kind)
  }

  // The two parts lead from the new place to the old pipe's ends, and no other pipe changes.
  claim if succeeds {
    (cut, pipes) = (before.pipes[pipe], scenario.network.pipes)
    (kept, added) = (pipes[pipe], pipes[before.pipes.size])
    pipes == before.pipes.with_item_at(pipe, kept) + [added]
      and scenario.burst == old scenario.burst
      and ((kept.joins(cut.from, result) and added.joins(result, cut.to))
        or (added.joins(cut.from, result) and kept.joins(result, cut.to)))
  }

  check_room_for_pipe(scenario.network)
  whole = copy scenario.network.pipes[pipe]
  share = scenario.network.share_along(whole, F64(near.x), F64(near.y))
  at = nearest_point(scenario.network, whole, near)
  place = add_place(edit scenario, kind, at)

  // A burst is drawn halfway along its pipe, so it stays with the longer part.
  (first, second) = (Pipe { ..whole, to: place }, Pipe { ..whole, from: place })

  // allow(slow-guard): this checks the pipes once for a click.
  scenario.network.pipes[pipe] = if share >= 0.5 { first } else { second }
  scenario.network.pipes.push(if share >= 0.5 { second } else { first })
  place
}

pub fn nearest_point(network: Network, pipe: Pipe, near: Point) -> Point {
  (from, to) = (network.places[pipe.from].at, network.places[pipe.to].at)
  share = network.share_along(pipe, F64(near.x), F64(near.y))
  Point { x: mix(from.x, to.x, share), y: mix(from.y, to.y, share) }
}

fn mix(from: Int, to: Int, share: F64) -> Int {
  from + (F64(to - from) * share).round().to_int_clamped()
}

pub fn lay_pipe(edit scenario: Scenario, from: Int, to: Int) {
  require scenario.network.has_place(from) and scenario.network.has_place(to)
  spec before = old scenario.network
  claim fails == (from == to or before.joins(from, to) or before.pipes.size >= most_pipes)
  claim if fails { scenario == old scenario }
  claim if succeeds {
    scenario.network.pipes == before.pipes + [Pipe { street: "New Main", from, to }]
  }

  claim scenario.network.places == before.places and scenario.burst == old scenario.burst

  if from == to { refuse("A pipe can't join a place to itself.") }
  if scenario.network.joins(from, to) { refuse("A pipe already joins those two.") }
  check_room_for_pipe(scenario.network)
  scenario.network.pipes.push(Pipe { street: "New Main", from, to })
}

pub fn remove_pipe(edit scenario: Scenario, pipe: Int) {
  require 0 <= pipe < scenario.network.pipes.size
  claim scenario.burst_pipe()
    == if old scenario.burst == pipe { none } else { old scenario.burst_pipe() }
  claim scenario.network.pipes == (old scenario.network.pipes).without(pipe)
  claim scenario.network.places == old scenario.network.places

  burst = if scenario.burst is some(other) and other != pipe {
    renumbered(other, pipe)
  } else {
    none
  }

  scenario.burst = none
  _ = scenario.network.pipes.remove(pipe)
  scenario.burst = burst
}

// An item's position once an item has been taken out of its list.
fn renumbered(position: Int, removed: Int) -> Int {
  if position > removed { position - 1 } else { position }
}

// A place's pipes go with it, unless it's a valve or a junction in a run of pipe, which is mended.
pub fn remove_place(edit scenario: Scenario, place: Int) {
  spec before = old scenario.network
  claim scenario.network.places == before.places.without(place)

  // A burst elsewhere stays between the same two places.
  claim if old scenario.burst_pipe() is some(was) and not was.touches(place) {
    scenario.burst_pipe() is some(now)
      and scenario.network.places[now.from] == before.places[was.from]
      and scenario.network.places[now.to] == before.places[was.to]
  }

  // No burst ever moves to another street.
  claim if scenario.burst_pipe() is some(now) {
    old scenario.burst_pipe() is some(was) and now.street == was.street
  }

  if scenario.network.places[place].kind is :valve(_) | :junction { bypass(edit scenario, place) }
  attached = scenario.network.pipes_at(place)
  for left, pipe in reverse attached {
    invariant every i in 0..left {
      attached[i] < scenario.network.pipes.size
        and scenario.network.pipes[attached[i]].touches(place)
    }

    invariant if old scenario.burst_pipe() is some(was) and not was.touches(place) {
      scenario.burst_pipe() == was
    }

    invariant if scenario.burst_pipe() is some(now) {
      old scenario.burst_pipe() is some(was) and now.street == was.street
    }

    remove_pipe(edit scenario, pipe)
  }

  scenario.network.pipes = scenario.network.pipes.map(pipe => Pipe {
    ..pipe,
    from: renumbered(pipe.from, place),
    to: renumbered(pipe.to, place),
  })

  _ = scenario.network.places.remove(place)
}

fn bypass(edit scenario: Scenario, place: Int) {
  [kept, spare] = scenario.network.pipes_at(place) else return
  (from, to) =
    (scenario.network.pipes[kept].other_end(place), scenario.network.pipes[spare].other_end(place))
  if from == to or scenario.network.joins(from, to) { return }

  // At a corner the two pipes are on different streets, and a burst has to stay on its own.
  street = copy scenario.network.pipes[if scenario.burst == spare { spare } else { kept }].street
  scenario.network.pipes[kept] = Pipe { street, from, to }
  if scenario.burst == spare { scenario.burst = kept }
}

pub fn rename_place(edit scenario: Scenario, place: Int, typed: Str) {
  spec before = old scenario.network.places
  claim keeps_pipes(old scenario, scenario)
  claim if fails { scenario == old scenario }
  claim if succeeds {
    scenario.network.places
      == before.with_item_at(place, Place { ..before[place], name: typed.trim() })
  }

  name = checked_name(typed)
  if place_named(scenario.network, name) is some(other) and other != place {
    refuse("There's already a place called “{name}”.")
  }

  scenario.network.places[place].name = name
}

pub fn rename_street(edit scenario: Scenario, pipe: Int, typed: Str) {
  spec before = old scenario.network
  claim scenario.network.places == before.places and scenario.burst == old scenario.burst
  claim if fails { scenario == old scenario }
  claim if succeeds {
    scenario.network.pipes
      == before.pipes.with_item_at(pipe, Pipe { ..before.pipes[pipe], street: typed.trim() })
  }

  scenario.network.pipes[pipe].street = checked_name(typed)
}

pub fn set_people(edit scenario: Scenario, neighborhood: Int, typed: Str) {
  require scenario.network.has_place(neighborhood)
  require scenario.network.places[neighborhood].is_neighborhood()
  spec before = old scenario.network.places
  claim keeps_pipes(old scenario, scenario)
  claim if fails { scenario == old scenario }
  claim scenario.network.places[neighborhood].is_neighborhood()
  claim scenario.network.places == before.with_item_at(neighborhood, Place {
    ..before[neighborhood],
    kind: scenario.network.places[neighborhood].kind,
  })

  count = typed.trim().replace(",", "").to_int() else -1
  people = People.of(count) else refuse("Give a whole number from 0 to 10,000,000.")
  scenario.network.places[neighborhood].kind = :neighborhood(people)
}

fn checked_name(typed: Str) -> Text {
  if name_problem(typed.trim()) is some(problem) { refuse(problem) }
  typed.trim()
}
