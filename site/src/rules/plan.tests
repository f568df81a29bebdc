import ../testing/model { answer_in, burst_in, shut_now, wet_places }
import ../testing/odd_towns { odd_town }
import ../testing/sketches { Tangle, names, pipe_between, sketch }
import ./report { Outage, outages }
import ./shutdown { shutdown_for }

// The plan for a burst between two places of a sketch, in words.
fn outcome(chains: Str, one: Str, other: Str) -> Text {
  network = sketch(chains)
  plan = plan_for(network, network.pipes[pipe_between(network, one, other)])
  dry = names(network, plan.dry)
  if plan.unstoppable is some(source) { return "open to {names(network, [source])}, dry [{dry}]" }
  "close [{names(network, plan.closing)}], dry [{dry}]"
}

test "a burst in a ring takes a valve on each side" {
  expect outcome("R-V1-N1-V2-N2-V3-R", "V1", "N1") == "close [V1 V2], dry [N1]"
}

test "places farther along go dry too, and the valve that leads to them can stay open" {
  expect outcome("R-V1-N1-V2-N2-V3-N3", "V1", "N1") == "close [V1], dry [N1 N2 N3]"
}

test "a tank farther along keeps its side supplied, and has to be shut off from the burst" {
  expect outcome("R-V1-N1-V2-N2-V3-T", "V1", "N1") == "close [V1 V2], dry [N1]"
}

test "a stuck valve moves the boundary out to the next one" {
  expect outcome("R-V1-N1-S1-N2-V2-N3-V3-R", "V1", "N1") == "close [V1 V2], dry [N1 N2]"
}

test "a valve that's stuck shut holds water off the burst, and keeps the boundary where it was" {
  expect outcome("R-V1-N1-Y1-N2-V2-R", "V1", "N1") == "close [V1], dry [N1]"
  expect outcome("R-L1-N1-V1-N2", "L1", "N1") == "close [], dry [N1 N2]"
}

test "a burst between two valves leaves everyone supplied" {
  expect outcome("R-N1-V1-V2-N2-R", "V1", "V2") == "close [V1 V2], dry []"
}

test "a valve with both of its sides in the zone isn't closed" {
  expect outcome("R-V1-J1-J2-V2-J1", "J1", "J2") == "close [V1], dry []"
}

test "a burst that's open to a source can't be isolated" {
  expect outcome("R-V1-N1", "R", "V1") == "open to R, dry []"
  expect outcome("R-V1-N1-S1-S2-T N2", "V1", "N1") == "open to T, dry [N2]"
}

test "a burst that no source feeds needs no valve" {
  expect outcome("R-N1 N2-V1-N3", "N2", "V1") == "close [], dry [N2 N3]"
}

test "the plan is the best of all the ways to close valves" (tangle: Tangle) {
  network = tangle.network()
  burst = network.pipes[0]
  plan = plan_for(network, burst)
  neighborhoods = network.places_where(place => place.kind is :neighborhood(_))
  planned = wet_places(network, plan.closing)
  expect plan.dry == neighborhoods.filter(place => not planned[place])

  var choices: List<List<Int>> = [[]]
  for valve in network.places_where(place => place.kind == :valve(false)) {
    choices.append(choices.map(choice => choice + [valve]))
  }

  choices.retain(choice => {
    wet = wet_places(network, choice)
    not wet[burst.from] and not wet[burst.to]
  })

  expect (plan.unstoppable is none) == choices.has(plan.closing)
  expect (plan.unstoppable is none) == not choices.is_empty()
  for choice in choices {
    wet = wet_places(network, choice)
    expect plan.dry.all(place => not wet[place])
  }
}

test "the plan is the slow model's, in a larger town too" (seed: Int, is_mid_job: Bool) {
  town = odd_town(seed, is_mid_job: is_mid_job)
  (plan, answer) = (plan_for(town.network, burst_in(town)), answer_in(town))
  expect (plan.unstoppable is none) == answer.is_possible
  expect plan.closing == answer.closing and plan.dry == answer.dry
}

// The rows, without telling those that the repair would supply from those that it wouldn't.
fn repair_aside(rows: [Outage]) -> List<Outage> {
  rows
    .map(row => Outage {
      ..row,
      cause: if row.cause == :shut_off { :farther_along } else { row.cause },
    })
    .sorted_by(row => row.place)
}

test "whichever shut valves are stuck, the same are to close and the same people are dry" (
  seed: Int,
  picks: List<u8>,
) {
  town = odd_town(seed, is_mid_job: true)
  (burst, shut) = (burst_in(town), shut_now(town.network))
  if shut.is_empty() { return }

  var marked = copy town.network
  for pick in picks {
    edit valve = marked.places[shut[Int(pick) % shut.size]]
    valve.kind = :valve(not valve.is_stuck())
  }

  plan = plan_for(town.network, burst)
  expect plan_for(marked, burst) == plan
  expect shutdown_for(marked, burst) == shutdown_for(town.network, burst)

  // Only a valve beside the burst has a say in whether the repair brings someone's water back.
  (before, after) =
    (outages(town.network, plan.dry, plan.zone), outages(marked, plan.dry, plan.zone))
  if plan.zone.boundary.all(valve => marked.places[valve] == town.network.places[valve]) {
    expect after == before
  } else {
    expect repair_aside(after) == repair_aside(before)
  }
}
