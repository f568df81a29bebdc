// Where water gets to while some valves are shut, and who goes without.
import ./network { Network, is_rising }
import ./routes { Reach, all_or_none, is_finished, is_open_route, is_sound, search }

// A claim about every Route covers routes of any length, which one about every List wouldn't.
pub spec data Route { places: List<Int> }

pub spec fn end_of(route: Route) -> Int { route.places[route.places.size - 1] }

pub spec fn is_from_source(network: Network, shut: [Int], route: Route) -> Bool {
  is_open_route(network, shut, route.places)
    and network.places[route.places[0]].kind is :reservoir | :tank
}

// Some open route, however long, brings water from a source to this place.
pub spec fn is_supplied(network: Network, shut: [Int], place: Int) -> Bool {
  any route: Route {
    is_from_source(network, shut, route) and end_of(route) == place
  }
}

pub spec fn is_dry_neighborhood(network: Network, shut: [Int], place: Int) -> Bool {
  network.has_place(place)
    and network.places[place].kind is :neighborhood(_)
    and not is_supplied(network, shut, place)
}

// It "had supply before": it has water with every source running, and each valve as it normally is
// unless it's stuck open.
pub spec fn is_normally_supplied(network: Network, place: Int) -> Bool {
  is_supplied(network, network.normally_shut_valves(), place)
}

pub fn supply(network: Network, shut: [Int]) -> Reach {
  claim every place: Int { result.has(place) == is_supplied(network, shut, place) }
  claim is_sound(network, shut, network.sources(), result)
  claim is_finished(network, shut, network.sources(), result)

  sources = network.sources()
  water = search(network, shut, sources)

  prove every route: Route {
    if is_from_source(network, shut, route) { water.has(end_of(route)) }
  } by {
    all_or_none(network, shut, sources, water, route.places)
  }

  water
}

// Who had supply before.
pub fn normal_supply(network: Network) -> Reach {
  claim every place: Int { result.has(place) == is_normally_supplied(network, place) }

  supply(network, network.normally_shut_valves())
}

pub fn dry_neighborhoods(network: Network, shut: [Int]) -> List<Int> {
  claim is_rising(result)
  claim every place: Int {
    result.has(place) == is_dry_neighborhood(network, shut, place)
  }

  water = supply(network, shut)
  network.places_where(place => place.is_neighborhood()).filter(place => not water.has(place))
}

// Opening valves cuts nobody off.
pub proof fn opening_is_harmless(network: Network, before: [Int], after: [Int]) {
  require every valve in after { before.has(valve) }
  claim every place: Int {
    if is_supplied(network, before, place) { is_supplied(network, after, place) }
  }
}

// Water that gets to a place gets to the next one too, unless that's shut.
pub proof fn flows_on(network: Network, shut: [Int], place: Int, next: Int) {
  require is_supplied(network, shut, place) and network.joins(place, next) and not shut.has(next)
  claim is_supplied(network, shut, next)

  prove every route: Route {
    if is_from_source(network, shut, route) and end_of(route) == place {
      is_supplied(network, shut, next)
    }
  } by {
    prove is_from_source(network, shut, Route { places: route.places + [next] })
  }
}

// An open route has water all the way along, or nowhere.
pub proof fn flows_along(network: Network, shut: [Int], route: [Int]) {
  require is_open_route(network, shut, route)
  claim every i in 0..route.size {
    is_supplied(network, shut, route[i]) == is_supplied(network, shut, route[0])
  }

  prove every i in 0..route.size {
    is_supplied(network, shut, route[i]) == is_supplied(network, shut, route[0])
  } by {
    if i > 0 and is_supplied(network, shut, route[i]) {
      flows_on(network, shut, route[i], route[i - 1])
    }
  }
}
