// The zone is all that's open to a burst even when every working valve is shut.
import ./network { Network, Pipe, is_rising }
import ./routes { Reach, all_or_none, is_finished, is_open_route, is_sound, search }
import ./supply { Route, end_of, flows_along, flows_on, is_from_source, is_supplied, supply }

// Some open route brings water from a source to one end or the other of the burst pipe.
pub spec fn leaks(network: Network, shut: [Int], burst: Pipe) -> Bool {
  is_supplied(network, shut, burst.from) or is_supplied(network, shut, burst.to)
}

pub fn is_leaking(network: Network, shut: [Int], burst: Pipe) -> Bool {
  claim result == leaks(network, shut, burst)

  water = supply(network, shut)
  water.has(burst.from) or water.has(burst.to)
}

// All of these are valves, and none is stuck.
pub spec fn can_close(network: Network, valves: [Int]) -> Bool {
  every valve in valves {
    network.has_place(valve) and network.places[valve].kind == :valve(false)
  }
}

// All of these are valves, and none is stuck open.
pub spec fn can_block(network: Network, valves: [Int]) -> Bool {
  every valve in valves {
    network.has_place(valve)
      and (network.places[valve].kind == :valve(false) or network.places[valve].is_shut)
  }
}

// These can be just the valves that are shut, with no stuck one moved.
pub spec fn is_setting(network: Network, shut: [Int]) -> Bool {
  can_block(network, shut) and (every valve in network.stuck_shut_valves() { shut.has(valve) })
}

// These include every valve that's shut now.
pub spec fn keeps_shut(network: Network, valves: [Int]) -> Bool {
  every valve in network.shut_valves() { valves.has(valve) }
}

// The boundary is the valves round the edge of the zone, which may be open, shut or stuck shut.
pub data Zone { inside: Reach, boundary: List<Int> }

pub spec fn is_zone(network: Network, burst: Pipe, zone: Zone) -> Bool {
  is_sound(network, network.blocking_valves(), [burst.from, burst.to], zone.inside)
    and is_finished(network, zone.boundary, [burst.from, burst.to], zone.inside)
    and can_block(network, zone.boundary)
    and (every valve in zone.boundary {
      burst.touches(valve) or zone.inside.borders(network, valve)
    })
}

pub fn zone_of(network: Network, burst: Pipe) -> Zone {
  require network.has_place(burst.from) and network.has_place(burst.to)
  claim is_zone(network, burst, result) and is_rising(result.boundary)

  blocking = network.blocking_valves()
  inside = search(network, blocking, [burst.from, burst.to])
  boundary = blocking.filter(valve => burst.touches(valve) or inside.borders(network, valve))
  Zone { inside, boundary }
}

// Water that gets into the zone gets to the burst, whichever working valves are shut.
pub proof fn leaks_from_inside(network: Network, burst: Pipe, zone: Zone, shut: [Int], place: Int) {
  require is_zone(network, burst, zone) and can_block(network, shut)
  require zone.inside.has(place) and is_supplied(network, shut, place)
  claim leaks(network, shut, burst)

  route = zone.inside.routes[place]
  flows_along(network, shut, route)
}

// So does water that gets through a valve of the boundary.
pub proof fn leaks_from_boundary(
  network: Network,
  burst: Pipe,
  zone: Zone,
  shut: [Int],
  valve: Int,
) {
  require is_zone(network, burst, zone) and can_block(network, shut)
  require zone.boundary.has(valve) and is_supplied(network, shut, valve)
  claim leaks(network, shut, burst)

  prove every place: Int {
    if zone.inside.has(place) and network.joins(place, valve) { leaks(network, shut, burst) }
  } by {
    flows_on(network, shut, valve, place)
    leaks_from_inside(network, burst, zone, shut, place)
  }
}

// With the boundary shut, water only gets to the burst from a source that's inside the zone.
pub proof fn boundary_holds(network: Network, burst: Pipe, zone: Zone) {
  require is_zone(network, burst, zone)
  require every source in network.sources() { not zone.inside.has(source) }
  claim not leaks(network, zone.boundary, burst)

  prove every route: Route {
    if is_from_source(network, zone.boundary, route) { not zone.inside.has(end_of(route)) }
  } by {
    all_or_none(network, zone.boundary, [burst.from, burst.to], zone.inside, route.places)
  }
}
