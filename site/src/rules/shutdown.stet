// What to do about a burst that can't be isolated: stop the sources that feed it, and then close
// valves against the rest.
import ./network { Network, Pipe, Place, is_rising }
import ./plan { Plan, plan_for, skips_one }
import ./routes { all_or_none }
import ./supply { Route, end_of, is_from_source, is_supplied }
import ./unstoppable { unstoppable_sources }
import ./zone { can_block, can_close, leaks }

// The plan is for once those sources are stopped.
pub data Shutdown { stopped: List<Int>, plan: Plan }

// Some open route brings water from a source that's still running. It may pass a stopped one.
spec fn is_still_supplied(network: Network, stopped: [Int], shut: [Int], place: Int) -> Bool {
  any route: Route {
    is_from_source(network, shut, route)
      and not stopped.has(route.places[0])
      and end_of(route) == place
  }
}

spec fn still_leaks(network: Network, stopped: [Int], shut: [Int], burst: Pipe) -> Bool {
  is_still_supplied(network, stopped, shut, burst.from)
    or is_still_supplied(network, stopped, shut, burst.to)
}

pub fn shutdown_for(network: Network, burst: Pipe) -> Shutdown? {
  require network.has_place(burst.from) and network.has_place(burst.to)

  // Every impossible plan has one, which stops just the sources that can't be cut off.
  claim (result is none) == (plan_for(network, burst).unstoppable is none)
  claim if result is some(then) {
    then.stopped == unstoppable_sources(network, plan_for(network, burst))
  }

  // Shut valves are left shut, and none of them is still to close.
  claim if result is some(then) {
    (every valve: Int {
      then.plan.shut.has(valve)
        == (network.shut_valves().has(valve) or then.plan.closing.has(valve))
    }) and (every valve in then.plan.closing { not network.shut_valves().has(valve) })
  }

  // With those stopped and the valves closed, no water reaches the burst. No valve is stuck.
  claim if result is some(then) {
    not still_leaks(network, then.stopped, then.plan.shut, burst)
      and can_close(network, then.plan.closing)
  }

  // None is needless either: leave out any one, and water gets to the burst.
  claim if result is some(then) {
    every fewer: List<Int> {
      if skips_one(fewer, then.plan.shut, then.plan.closing) {
        still_leaks(network, then.stopped, fewer, burst)
      }
    }
  }

  // A neighborhood is listed as dry exactly when no running source has an open route to it.
  claim if result is some(then) {
    every place: Int {
      then.plan.dry.has(place)
        == (network.has_place(place)
          and network.places[place].kind is :neighborhood(_)
          and not is_still_supplied(network, then.stopped, then.plan.shut, place))
    }
  }

  claim if result is some(then) { is_rising(then.plan.closing) and is_rising(then.plan.dry) }

  plan = plan_for(network, burst)
  if plan.unstoppable is none { return none }

  stopped = unstoppable_sources(network, plan)
  rest = with_stopped(network, stopped)

  // No source is left running inside the zone, so closing its whole boundary would do.
  prove every route: Route {
    if is_from_source(network, plan.zone.boundary, route) and not stopped.has(route.places[0]) {
      not plan.zone.inside.has(end_of(route))
    }
  } by {
    all_or_none(network, plan.zone.boundary, [burst.from, burst.to], plan.zone.inside, route.places)
  }

  prove can_block(rest, plan.zone.boundary) and not leaks(rest, plan.zone.boundary, burst)
  Shutdown { stopped, plan: plan_for(rest, burst) }
}

// A stopped source gives no water and lets water through, just as a junction does.
fn with_stopped(network: Network, stopped: [Int]) -> Network {
  proved require every source in stopped {
    network.has_place(source) and network.places[source].is_source()
  }

  claim result.places.size == network.places.size
  claim every position, place in network.places {
    place.is_source() or result.places[position].kind == place.kind
  }

  claim every position, place in result.places {
    place.kind == :junction or network.places[position].kind == place.kind
  }

  claim every position, place in result.places { network.places[position].is_shut == place.is_shut }

  claim every shut: List<Int> {
    every place: Int {
      is_supplied(result, shut, place) == is_still_supplied(network, stopped, shut, place)
    }
  }

  places = List.filled_by(network.places.size, place => Place {
    ..network.places[place],
    kind: if stopped.has(place) { :junction } else { network.places[place].kind },
  })

  Network { ..network, places }
}
