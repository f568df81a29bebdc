// Valves that are stuck shut. They may be all that isolates a burst, but that they're stuck makes
// no difference to where water goes, or to what's to close.
import ./network { Network, Pipe, all_but }
import ./plan { plan_for, spares_the_most }
import ./supply {
  flows_on, is_dry_neighborhood, is_normally_supplied, is_supplied, opening_is_harmless,
}
import ./zone { can_block, is_leaking, keeps_shut, leaks, leaks_from_boundary }

// No water reaches the burst now, but it would if the normally open valves that are stuck shut were
// open.
pub fn is_isolated_by_stuck_valves(network: Network, burst: Pipe) -> Bool {
  spec others = network.shut_valves().filter(valve => {
    network.places[valve].kind == :valve(false) or network.places[valve].is_normally_shut
  })

  claim result
    == (not leaks(network, network.shut_valves(), burst) and leaks(network, others, burst))

  wont_open = network.places_where(place => place.is_stuck_shut() and not place.is_normally_shut)
  shut = network.shut_valves()
  not is_leaking(network, shut, burst) and is_leaking(network, all_but(shut, wont_open), burst)
}

// The two networks differ at most in which of their shut valves are stuck.
pub spec fn is_alike(one: Network, other: Network) -> Bool {
  one.pipes == other.pipes
    and one.places.size == other.places.size
    and (every position, place in one.places {
      twin = other.places[position]
      twin.is_shut == place.is_shut
        and twin.is_normally_shut == place.is_normally_shut
        and (twin.kind == place.kind or (place.is_valve() and twin.is_valve() and place.is_shut))
    })
}

pub proof fn sticking_changes_no_supply(one: Network, other: Network) {
  require is_alike(one, other)
  claim every place: Int {
    is_normally_supplied(one, place) == is_normally_supplied(other, place)
  }

  claim every place: Int {
    is_dry_neighborhood(one, one.shut_valves(), place)
      == is_dry_neighborhood(other, other.shut_valves(), place)
  }
}

pub proof fn sticking_changes_no_plan(one: Network, other: Network, burst: Pipe) {
  require is_alike(one, other) and one.has_place(burst.from) and one.has_place(burst.to)

  spec before = plan_for(one, burst)
  spec after = plan_for(other, burst)
  claim (before.unstoppable is none) == (after.unstoppable is none)
  claim every valve: Int { before.closing.has(valve) == after.closing.has(valve) }
  claim every place: Int { before.dry.has(place) == after.dry.has(place) }

  closes_as_much(one, other, burst)
  closes_as_much(other, one, burst)
  same_routes(one, other, before.shut)
  opening_is_harmless(other, before.shut, after.shut)
  opening_is_harmless(other, after.shut, before.shut)
}

proof fn same_routes(one: Network, other: Network, shut: [Int]) {
  require is_alike(one, other)
  claim every place: Int {
    is_supplied(one, shut, place) == is_supplied(other, shut, place)
  }
}

// The other network's plan would isolate this one's burst too, so it can't do without a valve that
// has water behind it here.
proof fn closes_as_much(one: Network, other: Network, burst: Pipe) {
  require is_alike(one, other) and one.has_place(burst.from) and one.has_place(burst.to)

  spec mine = plan_for(one, burst)
  spec theirs = plan_for(other, burst)
  claim if mine.unstoppable is none { theirs.unstoppable is none }
  claim every valve in mine.closing { theirs.closing.has(valve) }

  if mine.unstoppable is not none { return }

  same_routes(one, other, mine.shut)
  same_routes(one, other, theirs.shut)

  // Their plan isolates this burst, and leaves water wherever mine does.
  prove can_block(one, theirs.shut) and not leaks(one, theirs.shut, burst)
  spares_the_most(other, burst, theirs.zone, theirs.shut, mine.shut)
  prove every valve in mine.closing {
    every place: Int {
      if is_supplied(one, mine.shut, place) and one.joins(place, valve) { theirs.shut.has(valve) }
    }
  } by {
    if not theirs.shut.has(valve) {
      flows_on(one, theirs.shut, place, valve)
      leaks_from_boundary(one, burst, mine.zone, theirs.shut, valve)
    }
  }
}
