// How a plan changes when a valve sticks or is freed.
import ./network { Network, Pipe, is_rising }
import ./plan { Plan, plan_for }
import ./report { count_people, list_names, people_in, population }
import ./supply { Route, is_dry_neighborhood, is_from_source, is_supplied, opening_is_harmless }
import ./unstoppable { unstoppable_route, unstoppable_route_is_open }
import ./zone { can_block, is_leaking, keeps_shut, leaks }

pub data Revision { added: List<Int>, text: Text }

// The note on a revised closing list. An impossible plan has no such list, and so no note.
pub fn revision(network: Network, valve: Int, before: Plan, after: Plan) -> Revision? {
  claim (result is none) == (after.unstoppable is not none)
  claim if result is some(note) {
    every other: Int {
      note.added.has(other) == (after.closing.has(other) and not before.closing.has(other))
    }
  }

  if after.unstoppable is not none { return none }

  added = after.closing.filter(other => not before.closing.has(other))
  dropped = before.closing.filter(other => other != valve and not after.closing.has(other))
  extra = people_in(network, after.dry) - people_in(network, before.dry)

  var changes = List<Text>()
  if not added.is_empty() { changes.push("Now close {list_names(network, added)}.") }
  if not dropped.is_empty() {
    changes.push("There's no longer a need to close {list_names(network, dropped)}.")
  }

  if extra > 0 { changes.push("That cuts off another {count_people(extra)}.") }
  if extra < 0 { changes.push("That spares {count_people(-extra)}.") }

  place = network.places[valve]
  effect = if changes.is_empty() { "The closing list stays the same." } else { changes.join(" ") }
  state = if place.is_stuck_shut() {
    "stuck shut"
  } else if place.is_stuck() {
    "stuck"
  } else {
    "freed"
  }

  Revision { added, text: "{place.name} is {state}. {effect}" }
}

// Having these valves shut keeps water from the burst, opens none, and has no need of this
// one.
spec fn isolates_without(network: Network, burst: Pipe, valve: Int, shut: [Int]) -> Bool {
  can_block(network, shut)
    and keeps_shut(network, shut)
    and not shut.has(valve)
    and not leaks(network, shut, burst)
}

spec fn is_lost_without(network: Network, burst: Pipe, valve: Int, place: Int) -> Bool {
  every shut: List<Int> {
    if isolates_without(network, burst, valve, shut) { is_dry_neighborhood(network, shut, place) }
  }
}

// The neighborhoods that would go dry as well if a valve stuck. It's none if the burst couldn't
// then be isolated.
fn lost_if_stuck(network: Network, burst: Pipe, plan: Plan, valve: Int) -> List<Int>? {
  require network.has_place(burst.from) and network.has_place(burst.to)
  require network.has_place(valve) and network.places[valve].is_valve()
  require not network.places[valve].is_shut
  claim (result is none)
    == every shut: List<Int> { not isolates_without(network, burst, valve, shut) }

  claim if result is some(lost) {
    is_rising(lost)
      and (every place: Int {
        lost.has(place)
          == (is_lost_without(network, burst, valve, place) and not plan.dry.has(place))
      })
  }

  var worse = network
  worse.places[valve].kind = :valve(true)

  // The valve was open, so the same ones are shut.
  prove every shut: List<Int> { keeps_shut(worse, shut) == keeps_shut(network, shut) }
  fallback = plan_for(worse, burst)
  if fallback.unstoppable is not none { return none }

  // Marking the valve stuck doesn't change where water can go, so the fallback is one such list.
  prove isolates_without(network, burst, valve, fallback.shut)
  prove every place: Int {
    is_supplied(worse, fallback.shut, place) == is_supplied(network, fallback.shut, place)
  }

  fallback.dry.filter(place => not plan.dry.has(place))
}

// What it would cost if a valve on the closing list turned out to be stuck.
pub fn if_it_sticks(network: Network, burst: Pipe, plan: Plan, valve: Int) -> Text {
  claim result.bytes == match lost_if_stuck(network, burst, plan, valve) {
    none => "If it sticks: can't isolate".bytes
    some(lost) if population(network, lost) == 0 => "If it sticks: nobody else goes dry".bytes
    some(lost) =>
      "If it sticks: ".bytes + decimal_with_commas(population(network, lost)) + " more go dry".bytes
  }

  lost = lost_if_stuck(network, burst, plan, valve) else return "If it sticks: can't isolate"
  extra = people_in(network, lost)
  if extra == 0 {
    "If it sticks: nobody else goes dry"
  } else {
    "If it sticks: {extra.with_commas()} more go dry"
  }
}

// With this valve working, and every other as it is, these could be shut and would isolate the
// burst.
spec fn isolates_with(network: Network, burst: Pipe, valve: Int, shut: [Int]) -> Bool {
  (every other in shut { other == valve or can_block(network, [other]) })
    and not leaks(network, shut, burst)
}

spec fn helps_if_freed(network: Network, burst: Pipe, valve: Int) -> Bool {
  any shut: List<Int> { isolates_with(network, burst, valve, shut) }
}

// The stuck valves that would each, freed alone, let a burst be isolated that can't be now.
pub fn worth_freeing(network: Network, burst: Pipe) -> List<Int> {
  require network.has_place(burst.from) and network.has_place(burst.to)
  claim is_rising(result)
  claim every valve: Int {
    result.has(valve)
      == (plan_for(network, burst).unstoppable is not none
        and network.has_place(valve)
        and network.places[valve].kind == :valve(true)
        and not network.places[valve].is_shut
        and helps_if_freed(network, burst, valve))
  }

  plan = plan_for(network, burst)
  if plan.unstoppable is none { return [] }

  // Such a valve is on every route that can't be cut, so only those on one route need trying.
  route = unstoppable_route(plan)
  proof unstoppable_route_is_open(network, burst)
  prove every valve: Int {
    every shut: List<Int> {
      if isolates_with(network, burst, valve, shut) { route.has(valve) }
    }
  } by {
    prove route.has(valve) or is_from_source(network, shut, Route { places: route })
  }

  network.stuck_open_valves()
    .filter(valve => route.has(valve) and is_enough_to_free(network, burst, valve))
}

// If any setting isolates the burst, then so does shutting every valve that can be shut.
fn is_enough_to_free(network: Network, burst: Pipe, valve: Int) -> Bool {
  claim result == helps_if_freed(network, burst, valve)

  all = network.blocking_valves() + [valve]
  prove leaks(network, all, burst) or isolates_with(network, burst, valve, all)
  prove every shut: List<Int> {
    if isolates_with(network, burst, valve, shut) { not leaks(network, all, burst) }
  } by {
    opening_is_harmless(network, all, shut)
  }

  not is_leaking(network, all, burst)
}
