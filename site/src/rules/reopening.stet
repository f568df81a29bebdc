// Which shut valves the way back to normal opens.
import ./network { Network, all_but }
import ./sparing { is_all_supplied, with_spare_valves }
import ./supply { is_normally_supplied, is_supplied, normal_supply, opening_is_harmless, supply }
import ./zone { can_close, is_setting }

// It's a neighborhood that had supply before, and some setting of the working valves supplies it.
pub spec fn can_be_supplied(network: Network, place: Int) -> Bool {
  is_normally_supplied(network, place)
    and network.places[place].is_neighborhood()
    and (any shut: List<Int> {
      is_setting(network, shut) and is_supplied(network, shut, place)
    })
}

// Shutting this valve as well would leave someone dry who can be supplied.
pub spec fn has_to_be_opened(network: Network, shut: [Int], valve: Int) -> Bool {
  any place: Int {
    can_be_supplied(network, place) and not is_supplied(network, shut + [valve], place)
  }
}

// With these valves shut, all who can be supplied have water, and each normally shut valve that was
// opened is needed for that.
pub spec fn supplies_everyone(network: Network, opening: [Int], shut: [Int]) -> Bool {
  (every place: Int {
    if can_be_supplied(network, place) { is_supplied(network, shut, place) }
  })
    and (every valve in opening {
      if network.places[valve].is_normally_shut { has_to_be_opened(network, shut, valve) }
    })
}

// The normally open valves come first, and each kind is in the network's order.
pub spec fn is_in_opening_order(network: Network, valves: [Int]) -> Bool {
  every later in 0..valves.size {
    every earlier in 0..later {
      (one, other) = (network.places[valves[earlier]], network.places[valves[later]])
      if one.is_normally_shut == other.is_normally_shut {
        valves[earlier] < valves[later]
      } else {
        other.is_normally_shut
      }
    }
  }
}

// Every working valve that's normally open and shut now, and then the normally shut ones that are
// needed. The valves that are due to be closed count as open, since those can be held.
pub fn valves_to_open(network: Network) -> List<Int> {
  spec staying = network.shut_valves().filter(valve => not result.has(valve))
  claim can_close(network, result) and is_in_opening_order(network, result)
  claim every valve in result { network.shut_valves().has(valve) }
  claim every valve in staying {
    network.stuck_shut_valves().has(valve) or network.normally_shut_valves().has(valve)
  }

  claim supplies_everyone(network, result, staying)

  stuck = network.stuck_shut_valves()
  moved = network.places_where(
    place => place.can_close() and place.is_shut and not place.is_normally_shut
  )
  spare =
    network.places_where(place => place.can_close() and place.is_shut and place.is_normally_shut)

  // Ties are settled from last to first, as in restoring supply.
  wanted = neighborhoods_to_supply(network)
  sealed = with_spare_valves(network, stuck, spare.reversed(), wanted)
  opening = moved + all_but(spare, sealed)

  spec left = network.shut_valves().filter(valve => not opening.has(valve))
  prove every valve: Int { left.has(valve) == sealed.has(valve) }
  proof opening_is_harmless(network, sealed, left)
  prove every valve in opening {
    if network.places[valve].is_normally_shut { has_to_be_opened(network, left, valve) }
  } by {
    opening_is_harmless(network, left + [valve], sealed + [valve])
  }

  opening
}

// The most that can have water is what has it with every working valve open.
fn neighborhoods_to_supply(network: Network) -> List<Int> {
  claim every place: Int { result.has(place) == can_be_supplied(network, place) }
  claim is_all_supplied(network, network.stuck_shut_valves(), result)

  stuck = network.stuck_shut_valves()
  prove is_setting(network, stuck)

  normally_supplied_with(network, stuck)
}

// The neighborhoods that normally have supply, and have it with these valves shut.
pub fn normally_supplied_with(network: Network, shut: [Int]) -> List<Int> {
  claim every place: Int {
    result.has(place)
      == (network.has_place(place)
        and network.places[place].is_neighborhood()
        and is_normally_supplied(network, place)
        and is_supplied(network, shut, place))
  }

  (usual, water) = (normal_supply(network), supply(network, shut))
  network
    .places_where(place => place.is_neighborhood())
    .filter(place => usual.has(place) and water.has(place))
}
