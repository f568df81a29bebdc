import ../testing/sketches { Tangle, names, pipe_between, position_of, sketch }
import ./plan { plan_for }

// Each step of the walk from a burst between two places of a sketch.
fn told(chains: Str, one: Str, other: Str) -> List<Text> {
  network = sketch(chains)
  burst = pipe_between(network, one, other)
  plan = plan_for(network, network.pipes[burst])
  walk(network, burst)
    .map(step => caption(network, burst, plan, none, step))
    .map(words => "{words.title}: {words.text}")
}

test "the walk goes through a stuck valve, and stops at the others" {
  expect told("R-V1-J1-S1-N1-V2-N2", "V1", "J1") == [
    "Start at the burst: The burst is in the section along Main Street. It ends at V1 and S1.",
    "Close V1: It leads to the section with R. Water would come in from that side.",
    "S1 is stuck: It leads to the section with N1. It won't close, so the walk goes through.",
    "Leave V2 open: It leads to the section with N2. No water can come that way once the listed valves are closed.",
    "Look farther along: The burst is cut off, and so is the last route to N2, with 100 people.",
  ]
}

test "the walk stops at a valve that's stuck shut, and its trail goes round one" {
  expect told("R-V1-J1-Y1-N1-R", "V1", "J1")[2..] == [
    "Y1 is stuck shut: It leads to the section with R and N1. It won't open, and no water gets through it.",
    "Look farther along: The burst is cut off, and nobody farther along loses supply.",
  ]
  network = sketch("J0-J1-Y1-J2-V2 J1-J3-S1-J4-J2")
  expect names(network, trail_to(network, 0, position_of(network, "V2"))) == "J1 J3 S1 J4 J2 V2"
}

test "the walk ends when it meets a source" {
  expect told("N1-V1-J1-S1-T-V2-N2", "V1", "J1")[1..] == [
    "V1 would close: It leads to the section with N1. That's no use while another route stays open.",
    "S1 is stuck: It leads to the section with T. It won't close, so the walk goes through.",
    "The walk has met a source: No working valve stands between T and the burst.",
  ]
}

test "a section on the burst's own street is told apart from the burst's" {
  expect told("R-V1-J1-V2-N1-X1-J2", "V2", "N1")[1..3] == [
    "Close V2: It leads to another section along Main Street, as far as V1. Water would come in from that side.",
    "X1 is already shut: It leads to another section along Main Street. No water gets through it.",
  ]
}

test "a network with no valves has a short walk" {
  expect told("N1-N2", "N1", "N2") == [
    "Start at the burst: The burst is in the section with N1 and N2. It has no valves at all.",
    "Look farther along: The burst is cut off, and nobody farther along loses supply.",
  ]
}

test "a trail goes round a working valve, even if that's longer" {
  network = sketch("J0-J1-V1-J2-V2 J1-J3-S1-J4-J2")
  expect names(network, trail_to(network, 0, position_of(network, "V2"))) == "J1 J3 S1 J4 J2 V2"
}

test "the walk covers just the plan's zone, and stops once at each valve round it" (
  tangle: Tangle,
) {
  network = tangle.network()
  plan = plan_for(network, network.pipes[0])
  steps = walk(network, 0)
  entered = steps.filter(step => step.enters).flat_map(step => step.beyond)
  expect has_source(network, entered) == (plan.unstoppable is not none)
  for step in steps { _ = caption(network, 0, plan, none, step) }
  if plan.unstoppable is not none { return }

  stops = steps.filter_map(step => if step.stop is :valve(valve) and not step.enters {
    valve
  } else {
    none
  })

  expect stops.sorted() == plan.zone.boundary
  expect stops.all(valve => trail_to(network, 0, valve).last() == valve)
  for position, pipe in network.pipes {
    is_in_zone = position == 0 or plan.zone.inside.has(pipe.from) or plan.zone.inside.has(pipe.to)
    expect entered.count(section => section.pipes.has(position)) == if is_in_zone { 1 } else { 0 }
  }
}
