// Which valves to close for a burst pipe, and who then goes dry.
import ./network { Network, Pipe, is_rising }
import ./routes { all_or_none, is_finished, is_open_route }
import ./supply {
  Route, dry_neighborhoods, end_of, flows_along, flows_on, is_dry_neighborhood, is_from_source,
  is_supplied, opening_is_harmless, supply,
}
import ./zone {
  Zone, boundary_holds, can_block, can_close, is_zone, keeps_shut, leaks, leaks_from_boundary,
  leaks_from_inside, zone_of,
}

pub data Plan {
  zone: Zone,
  closing: List<Int>,
  // All that's shut once the closing list is closed.
  shut: List<Int>,
  dry: List<Int>,
  // If the burst can't be isolated, this is a source that no working valve can cut off from it.
  unstoppable: Int?,
}

pub fn Plan.is_isolated(self) -> Bool { @unstoppable is none and @closing.is_empty() }

pub fn plan_for(network: Network, burst: Pipe) -> Plan {
  require network.has_place(burst.from) and network.has_place(burst.to)
  claim terminates

  // Shut valves are left shut, and none of them is still to close.
  claim result.shut == network.shut_valves() + result.closing
  claim every valve in result.closing { not network.shut_valves().has(valve) }

  // The burst is said to be isolated exactly when no water reaches it now.
  claim result.is_isolated() == not leaks(network, network.shut_valves(), burst)

  // The closing list cuts every route from a source to the burst, or else no list could.
  claim if result.unstoppable is none { not leaks(network, result.shut, burst) }
  claim if result.unstoppable is not none {
    result.closing.is_empty()
      and (every shut: List<Int> {
        if can_block(network, shut) { leaks(network, shut, burst) }
      })
  }

  // The zone is this burst's, and the source that gets the blame is a real one inside it.
  claim is_zone(network, burst, result.zone)
  claim if result.unstoppable is some(source) {
    network.sources().has(source) and result.zone.inside.has(source)
  }

  claim if result.unstoppable is none {
    every source in network.sources() { not result.zone.inside.has(source) }
  }

  claim is_rising(result.zone.boundary)
    and (every valve in result.closing { result.zone.boundary.has(valve) })

  // It never relies on closing a stuck valve.
  claim can_close(network, result.closing) and can_block(network, result.shut)

  // A neighborhood is listed as dry exactly when no open route supplies it.
  claim every place: Int {
    result.dry.has(place) == is_dry_neighborhood(network, result.shut, place)
  }

  // Nothing is on either list twice, where it would be counted twice.
  claim is_rising(result.closing) and is_rising(result.dry)

  // No crew is sent to a valve for nothing: leave out any one, and water gets to the burst.
  claim every fewer: List<Int> {
    if skips_one(fewer, result.shut, result.closing) { leaks(network, fewer, burst) }
  }

  claim every valve in result.closing { has_water_behind(network, result.shut, valve) }

  // Nobody goes dry who could have been spared by closing other valves to isolate the burst.
  claim every other: List<Int> {
    if can_block(network, other)
        and keeps_shut(network, other)
        and not leaks(network, other, burst) {
      every place in result.dry { not is_supplied(network, other, place) }
    }
  }

  zone = zone_of(network, burst)
  already = network.shut_valves()
  unstoppable = network.sources().first_where(source => zone.inside.has(source))
  if unstoppable is some(source) {
    prove every shut: List<Int> {
      if can_block(network, shut) { leaks(network, shut, burst) }
    } by {
      prove is_from_source(network, shut, Route { places: [source] })
      leaks_from_inside(network, burst, zone, shut, source)
    }

    dry = dry_neighborhoods(network, already)
    return Plan { zone, closing: [], shut: already, dry, unstoppable }
  }

  closing = valves_with_water_behind(network, burst, zone, already)
  shut = already + closing

  // While any valve is still to close, water gets to the burst.
  prove closing.is_empty() or skips_one(network.shut_valves(), shut, closing)
  prove every other: List<Int> {
    if can_block(network, other)
        and keeps_shut(network, other)
        and not leaks(network, other, burst) {
      every place: Int {
        if is_supplied(network, other, place) { is_supplied(network, shut, place) }
      }
    }
  } by {
    spares_the_most(network, burst, zone, shut, other)
  }

  Plan { zone, closing, shut, dry: dry_neighborhoods(network, shut), unstoppable: none }
}

pub spec fn has_water_behind(network: Network, shut: [Int], valve: Int) -> Bool {
  any place: Int {
    is_supplied(network, shut, place) and network.joins(place, valve)
  }
}

// These are some of the valves that should end up shut, without one of those that were to close.
pub spec fn skips_one(fewer: [Int], shut: [Int], closing: [Int]) -> Bool {
  (every valve in fewer { shut.has(valve) }) and (any valve in closing { not fewer.has(valve) })
}

// What to close besides the shut valves. One of the boundary can stay open if everything behind it
// goes dry anyway.
pub fn valves_with_water_behind(
  network: Network,
  burst: Pipe,
  zone: Zone,
  shut: [Int],
) -> List<Int> {
  proved require is_zone(network, burst, zone) and can_block(network, shut)
  proved require every source in network.sources() { not zone.inside.has(source) }
  claim every valve in result { zone.boundary.has(valve) and not shut.has(valve) }
  claim if is_rising(zone.boundary) { is_rising(result) }
  claim not leaks(network, shut + result, burst)
  claim every valve in result { has_water_behind(network, shut + result, valve) }
  claim every fewer: List<Int> {
    if skips_one(fewer, shut + result, result) { leaks(network, fewer, burst) }
  }

  sealed = shut + zone.boundary
  water = supply(network, sealed)
  needed = zone.boundary.filter(valve => not shut.has(valve) and water.borders(network, valve))

  // Leaving the others open lets water into nowhere new.
  proof boundary_holds(network, burst, zone)
  proof opening_is_harmless(network, sealed, zone.boundary)
  proof opening_is_harmless(network, sealed, shut + needed)
  prove not water.has(burst.from) and not water.has(burst.to)
  prove is_finished(network, shut + needed, network.sources(), water)
  prove every route: Route {
    if is_from_source(network, shut + needed, route) { water.has(end_of(route)) }
  } by {
    all_or_none(network, shut + needed, network.sources(), water, route.places)
  }

  prove every fewer: List<Int> {
    every valve in needed {
      if (every other in fewer { sealed.has(other) }) and not fewer.has(valve) {
        leaks(network, fewer, burst)
      }
    }
  } by {
    is_needed(network, burst, zone, sealed, fewer, valve)
  }

  needed
}

// Water that's behind a valve of the boundary gets to the burst unless that valve is shut.
proof fn is_needed(
  network: Network,
  burst: Pipe,
  zone: Zone,
  sealed: [Int],
  fewer: [Int],
  valve: Int,
) {
  require is_zone(network, burst, zone) and zone.boundary.has(valve)
  require any place: Int {
    is_supplied(network, sealed, place) and network.joins(place, valve)
  }

  require (every other in fewer { sealed.has(other) }) and not fewer.has(valve)
  require can_block(network, fewer)
  claim leaks(network, fewer, burst)

  prove every route: Route {
    if is_from_source(network, sealed, route) and network.joins(end_of(route), valve) {
      is_supplied(network, fewer, valve)
    }
  } by {
    flows_on(network, fewer, end_of(route), valve)
  }

  leaks_from_boundary(network, burst, zone, fewer, valve)
}

// Any other way to isolate the burst keeps water from the whole boundary, so the routes that it
// leaves open never pass a valve of it, and closing those as well cuts nobody off.
pub proof fn spares_the_most(network: Network, burst: Pipe, zone: Zone, shut: [Int], other: [Int]) {
  require is_zone(network, burst, zone)
  require every valve in shut { zone.boundary.has(valve) or other.has(valve) }
  require can_block(network, other) and not leaks(network, other, burst)
  claim every place: Int {
    if is_supplied(network, other, place) { is_supplied(network, shut, place) }
  }

  prove every valve in zone.boundary { not is_supplied(network, other, valve) } by {
    if is_supplied(network, other, valve) {
      leaks_from_boundary(network, burst, zone, other, valve)
    }
  }

  prove every route: Route {
    if is_from_source(network, other, route) { is_from_source(network, shut, route) }
  } by {
    flows_along(network, other, route.places)
  }
}
