// The sources that feed a burst whichever valves are closed, and the route that shows it.
import ./network { Network, Pipe }
import ./plan { Plan, plan_for }
import ./routes { all_or_none, is_open_route }
import ./supply { Route, end_of, is_from_source }
import ./zone { Zone, is_zone }

// All the sources that feed the burst whichever valves are closed. Each would have to be stopped.
pub fn unstoppable_sources(network: Network, plan: Plan) -> List<Int> {
  network.sources().filter(source => plan.zone.inside.has(source))
}

spec fn feeds_burst(network: Network, burst: Pipe, route: Route) -> Bool {
  is_from_source(network, network.blocking_valves(), route)
    and (end_of(route) == burst.from or end_of(route) == burst.to)
}

// The search's route from the burst to a source in the zone is open the other way too.
proof fn feeds_from_inside(network: Network, burst: Pipe, zone: Zone, source: Int) {
  require is_zone(network, burst, zone) and zone.inside.has(source)
  require network.places[source].is_source()
  claim any route: Route {
    feeds_burst(network, burst, route) and route.places[0] == source
  }

  back = Route { places: zone.inside.routes[source].reversed() }
  prove is_open_route(network, network.blocking_valves(), back.places)
  prove feeds_burst(network, burst, back) and back.places[0] == source
}

// A source is named just when a route leads from it to the burst, past no working valve.
pub proof fn unstoppable_sources_are_exact(network: Network, burst: Pipe) {
  require network.has_place(burst.from) and network.has_place(burst.to)

  spec plan = plan_for(network, burst)
  claim every source in unstoppable_sources(network, plan) {
    any route: Route {
      feeds_burst(network, burst, route) and route.places[0] == source
    }
  }

  claim every route: Route {
    if feeds_burst(network, burst, route) {
      unstoppable_sources(network, plan).has(route.places[0])
    }
  }

  prove every source in unstoppable_sources(network, plan) {
    any route: Route {
      feeds_burst(network, burst, route) and route.places[0] == source
    }
  } by {
    feeds_from_inside(network, burst, plan.zone, source)
  }

  prove every route: Route {
    if feeds_burst(network, burst, route) { plan.zone.inside.has(route.places[0]) }
  } by {
    all_or_none(network, plan.zone.boundary, [burst.from, burst.to], plan.zone.inside, route.places)
  }
}

// The places on a route that no valve can cut, from its source to the burst. It's empty if there's
// none.
pub fn unstoppable_route(plan: Plan) -> List<Int> {
  source = plan.unstoppable else return []
  plan.zone.inside.routes[source].reversed()
}

// The route that's shown runs along pipes from a source to the burst, past no working valve.
pub proof fn unstoppable_route_is_open(network: Network, burst: Pipe) {
  require network.has_place(burst.from) and network.has_place(burst.to)
  claim if plan_for(network, burst) returns plan {
    route = Route { places: unstoppable_route(plan) }
    if plan.unstoppable is some(source) {
      is_from_source(network, network.blocking_valves(), route)
        and route.places[0] == source
        and (end_of(route) == burst.from or end_of(route) == burst.to)
    }
  }
}
