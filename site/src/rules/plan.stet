// Which valves to close for a burst pipe, and who then goes dry.
import ./network { Network, Pipe, is_rising }
import ./routes { all_or_none, is_finished, is_open_route }
import ./supply {
  Route, dry_neighborhoods, end_of, flows_along, flows_on, is_dry_neighborhood, is_from_source,
  is_supplied, supply,
}
import ./zone {
  Zone, boundary_holds, can_close, is_zone, leaks, leaks_from_boundary, leaks_from_inside, zone_of,
}

pub data Plan {
  zone: Zone,
  closing: List<Int>,
  dry: List<Int>,
  // If the burst can't be isolated, this is a source that no working valve can cut off from it.
  unstoppable: Int?,
}

pub fn plan_for(network: Network, burst: Pipe) -> Plan {
  require network.has_place(burst.from) and network.has_place(burst.to)
  claim terminates

  // The closing list cuts every route from a source to the burst, or else no list could.
  claim if result.unstoppable is none { not leaks(network, result.closing, burst) }
  claim if result.unstoppable is not none {
    result.closing.is_empty()
      and (every shut: List<Int> {
        if can_close(network, shut) { leaks(network, shut, burst) }
      })
  }

  // The zone is this burst's, and the source that gets the blame is a real one inside it.
  claim is_zone(network, burst, result.zone)
  claim if result.unstoppable is some(source) {
    network.sources().has(source) and result.zone.inside.has(source)
  }

  // It never relies on a stuck valve.
  claim can_close(network, result.closing)

  // A neighborhood is listed as dry exactly when no open route supplies it.
  claim every place: Int {
    result.dry.has(place) == is_dry_neighborhood(network, result.closing, place)
  }

  // Nothing is on either list twice, where it would be counted twice.
  claim is_rising(result.closing) and is_rising(result.dry)

  // No crew is sent to a valve for nothing: leave out any one, and water gets to the burst.
  claim every fewer: List<Int> {
    if is_less_than(fewer, result.closing) { leaks(network, fewer, burst) }
  }

  // Nobody goes dry who could have been spared by isolating the burst with other valves.
  claim every other: List<Int> {
    if can_close(network, other) and not leaks(network, other, burst) {
      every place in result.dry { not is_supplied(network, other, place) }
    }
  }

  zone = zone_of(network, burst)
  unstoppable = network.sources().first_where(source => zone.inside.has(source))
  if unstoppable is some(source) {
    prove every shut: List<Int> {
      if can_close(network, shut) { leaks(network, shut, burst) }
    } by {
      prove is_from_source(network, shut, Route { places: [source] })
      leaks_from_inside(network, burst, zone, shut, source)
    }

    return Plan { zone, closing: [], dry: dry_neighborhoods(network, []), unstoppable }
  }

  closing = valves_with_water_behind(network, burst, zone)
  prove every other: List<Int> {
    if can_close(network, other) and not leaks(network, other, burst) {
      every place: Int {
        if is_supplied(network, other, place) { is_supplied(network, closing, place) }
      }
    }
  } by {
    spares_the_most(network, burst, zone, closing, other)
  }

  Plan { zone, closing, dry: dry_neighborhoods(network, closing), unstoppable: none }
}

pub spec fn is_less_than(some_valves: [Int], all_valves: [Int]) -> Bool {
  (every valve in some_valves { all_valves.has(valve) })
    and (any valve in all_valves { not some_valves.has(valve) })
}

// A valve of the boundary can stay open if everything behind it goes dry anyway.
fn valves_with_water_behind(network: Network, burst: Pipe, zone: Zone) -> List<Int> {
  proved require is_zone(network, burst, zone)
  proved require every source in network.sources() { not zone.inside.has(source) }
  claim every valve in result { zone.boundary.has(valve) }
  claim if is_rising(zone.boundary) { is_rising(result) }
  claim not leaks(network, result, burst)
  claim every fewer: List<Int> {
    if is_less_than(fewer, result) { leaks(network, fewer, burst) }
  }

  water = supply(network, zone.boundary)
  needed = zone.boundary.filter(valve => water.borders(network, valve))

  // Leaving the others open lets water into nowhere new.
  proof boundary_holds(network, burst, zone)
  prove is_finished(network, needed, network.sources(), water)
  prove every route: Route {
    if is_from_source(network, needed, route) { water.has(end_of(route)) }
  } by {
    all_or_none(network, needed, network.sources(), water, route.places)
  }

  prove every fewer: List<Int> {
    every valve in needed {
      if (every other in fewer { needed.has(other) }) and not fewer.has(valve) {
        leaks(network, fewer, burst)
      }
    }
  } by {
    is_needed(network, burst, zone, fewer, valve)
  }

  needed
}

// Water that's behind a valve of the boundary gets to the burst unless that valve is shut.
proof fn is_needed(network: Network, burst: Pipe, zone: Zone, fewer: [Int], valve: Int) {
  require is_zone(network, burst, zone) and zone.boundary.has(valve)
  require any place: Int {
    is_supplied(network, zone.boundary, place) and network.joins(place, valve)
  }

  require (every other in fewer { zone.boundary.has(other) }) and not fewer.has(valve)
  claim leaks(network, fewer, burst)

  prove every route: Route {
    if is_from_source(network, zone.boundary, route) and network.joins(end_of(route), valve) {
      is_supplied(network, fewer, valve)
    }
  } by {
    flows_on(network, fewer, end_of(route), valve)
  }

  leaks_from_boundary(network, burst, zone, fewer, valve)
}

// Any other way to isolate the burst keeps water from the whole boundary, so the routes that it
// leaves open never pass a valve on the closing list.
proof fn spares_the_most(network: Network, burst: Pipe, zone: Zone, closing: [Int], other: [Int]) {
  require is_zone(network, burst, zone) and (every valve in closing { zone.boundary.has(valve) })
  require can_close(network, other) and not leaks(network, other, burst)
  claim every place: Int {
    if is_supplied(network, other, place) { is_supplied(network, closing, place) }
  }

  prove every valve in closing { not is_supplied(network, other, valve) } by {
    if is_supplied(network, other, valve) {
      leaks_from_boundary(network, burst, zone, other, valve)
    }
  }

  prove every route: Route {
    if is_from_source(network, other, route) { is_from_source(network, closing, route) }
  } by {
    flows_along(network, other, route.places)
  }
}
