// Which valves can be shut without cutting off certain places.
import ./network { Network }
import ./supply { is_supplied, opening_is_harmless, supply }

pub spec fn is_all_supplied(network: Network, shut: [Int], places: [Int]) -> Bool {
  every place in places { is_supplied(network, shut, place) }
}

// The valves that are kept shut anyway, and each of `order` in turn that the wanted places can do
// without.
pub fn with_spare_valves(network: Network, kept: [Int], order: [Int], wanted: [Int]) -> List<Int> {
  proved require is_all_supplied(network, kept, wanted)
  claim is_all_supplied(network, result, wanted)
  claim every valve in kept { result.has(valve) }
  claim every valve in result { kept.has(valve) or order.has(valve) }
  claim every valve in order {
    result.has(valve) or not is_all_supplied(network, result + [valve], wanted)
  }

  // Often none is needed, which takes only one search to find.
  if supplies_all(network, kept + order, wanted) { return kept + order }

  var sealed: List<Int> = kept
  for done, valve in order {
    // Each valve so far is either shut or needed.
    invariant every other in order[..done] {
      sealed.has(other) or not is_all_supplied(network, sealed + [other], wanted)
    }

    // A valve that was needed is still needed once another is left shut.
    prove every other in order[..done] {
      if is_all_supplied(network, sealed + [valve] + [other], wanted) {
        is_all_supplied(network, sealed + [other], wanted)
      }
    } by {
      opening_is_harmless(network, sealed + [valve] + [other], sealed + [other])
    }

    if supplies_all(network, copy sealed + [valve], wanted) { sealed.push(valve) }
  }

  sealed
}

fn supplies_all(network: Network, shut: [Int], places: [Int]) -> Bool {
  claim result == is_all_supplied(network, shut, places)

  water = supply(network, shut)
  places.all(place => water.has(place))
}
