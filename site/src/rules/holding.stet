// Which normally shut valves the way back to normal holds open, and for whom.
import ./network { Network, all_but }
import ./reopening { normally_supplied_with }
import ./sparing { with_spare_valves }
import ./supply { is_normally_supplied, is_supplied, opening_is_harmless, supply }

// The valves that have to stay open, and the neighborhoods that closing them would cut off.
pub data Held { valves: List<Int>, relying: List<Int> }

// It had supply before, and loses its water between these two settings of the valves.
pub spec fn is_cut_off(network: Network, before: [Int], after: [Int], place: Int) -> Bool {
  is_normally_supplied(network, place)
    and is_supplied(network, before, place)
    and not is_supplied(network, after, place)
}

// What's shut once all that are due have been closed, but for those that are held.
pub spec fn shut_but_for(staying: [Int], due: [Int], held: [Int]) -> [Int] {
  claim every valve: Int {
    result.has(valve) == (staying.has(valve) or (due.has(valve) and not held.has(valve)))
  }

  staying + due.filter(valve => not held.has(valve))
}

// Which of the valves that are due to be closed have to stay open, while `staying` are shut.
pub fn valves_to_hold(network: Network, staying: [Int], due: [Int]) -> Held {
  proved require every valve in due { not staying.has(valve) }
  spec ending = shut_but_for(staying, due, result.valves)
  claim every valve in result.valves { due.has(valve) }

  // Closing the others cuts off no neighborhood, and closing any held valve as well would.
  claim every place: Int {
    if is_cut_off(network, staying, ending, place) { not network.places[place].is_neighborhood() }
  }

  claim every valve in result.valves {
    any place in result.relying { not is_supplied(network, ending + [valve], place) }
  }

  // Those who rely on them are just those whom closing them all would cut off.
  claim every place: Int {
    result.relying.has(place)
      == (network.has_place(place)
        and network.places[place].is_neighborhood()
        and is_cut_off(network, ending, ending + result.valves, place))
  }

  wanted = normally_supplied_with(network, staying)
  sealed = with_spare_valves(network, staying, due, wanted)
  held = all_but(due, sealed)
  all_closed = copy staying + due
  water = supply(network, all_closed)
  relying = wanted.filter(place => not water.has(place))

  spec last = shut_but_for(staying, due, held)
  proof opening_is_harmless(network, sealed, last)
  proof opening_is_harmless(network, last, staying)
  proof opening_is_harmless(network, last + held, all_closed)
  proof opening_is_harmless(network, all_closed, last + held)
  prove every valve in held {
    any place in relying { not is_supplied(network, last + [valve], place) }
  } by {
    opening_is_harmless(network, last + [valve], sealed + [valve])
    opening_is_harmless(network, all_closed, last + [valve])
  }

  Held { valves: held, relying }
}
