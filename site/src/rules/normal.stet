// Putting every working valve back in its normal position, once there's no burst. reopening.stet
// chooses the valves to open, and holding.stet those to hold open.
import ./holding { is_cut_off, shut_but_for, valves_to_hold }
import ./network { Network, all_but, is_rising }
import ./reopening {
  can_be_supplied, has_to_be_opened, is_in_opening_order, supplies_everyone, valves_to_open,
}
import ./supply {
  dry_neighborhoods, is_dry_neighborhood, is_normally_supplied, is_supplied, normal_supply,
  opening_is_harmless,
}
import ./zone { can_close }

// The valves of `opening` are opened first, and then those of `closing` are closed.
pub data WayBack {
  // The normally open valves, and then any normally shut ones that lead round a stuck one.
  opening: List<Int>,
  closing: List<Int>,
  // Normally shut valves that have to stay open, since they're the way round one that's stuck shut.
  held_open: List<Int>,
  // The neighborhoods that closing those would cut off.
  relying: List<Int>,
  dry: List<Int>,
  // The neighborhoods that had supply before, and have none after the last step.
  still_dry: List<Int>,
}

pub fn way_back(network: Network) -> WayBack? {
  claim (result is none)
    == (is_all_normal(network)
      and (every place: Int {
        if is_dry_neighborhood(network, network.shut_valves(), place) {
          not is_normally_supplied(network, place)
        }
      }))

  // It never moves a stuck valve, nor any twice, and closes only those that are normally shut.
  claim if result is some(way) {
    can_close(network, way.opening)
      and can_close(network, way.closing)
      and (every valve in way.opening { network.places[valve].is_shut })
      and (every valve in way.closing {
        not network.places[valve].is_shut and network.places[valve].is_normally_shut
      })
      and is_in_opening_order(network, way.opening)
      and is_rising(way.closing)
  }

  // After the last step, every working valve is in its normal position, unless it's held open or
  // has just been opened.
  claim if result is some(way) {
    every valve: Int {
      shut_once_back(network, way).has(valve)
        == (network.stuck_shut_valves().has(valve)
          or (network.normally_shut_valves().has(valve)
            and not way.held_open.has(valve)
            and not way.opening.has(valve)))
    }
  }

  // No normally shut valve is opened that could be spared.
  claim if result is some(way) {
    every valve in way.opening {
      if network.places[valve].is_normally_shut {
        has_to_be_opened(network, shut_once_back(network, way), valve)
      }
    }
  }

  // A valve is only held open if another is stuck shut, and closing it would cut someone off.
  claim if result is some(way) {
    every valve in way.held_open {
      network.normally_shut_valves().has(valve)
        and not network.shut_valves().has(valve)
        and not network.stuck_shut_valves().is_empty()
        and (any place in way.relying {
          not is_supplied(network, shut_once_back(network, way) + [valve], place)
        })
    }
  }

  // Those who are said to rely on the held valves are just those whom closing them would cut off.
  claim if result is some(way) {
    last = shut_once_back(network, way)
    every place: Int {
      way.relying.has(place)
        == (network.has_place(place)
          and network.places[place].is_neighborhood()
          and is_cut_off(network, last, last + way.held_open, place))
    }
  }

  // No step, taken in order, cuts off anyone who normally has supply.
  claim if result is some(way) {
    every step in 0..steps_back(way) {
      keeps_supply(network, shut_midway(network, way, step), shut_midway(network, way, step + 1))
    }
  }

  // It ends with every such neighborhood supplied that any setting of the working valves supplies.
  claim if result is some(way) {
    every place: Int {
      if can_be_supplied(network, place) {
        is_supplied(network, shut_once_back(network, way), place)
      }
    }
  }

  // It names just those that had supply before and are left without.
  claim if result is some(way) {
    is_rising(way.still_dry)
      and (every place: Int {
        way.still_dry.has(place)
          == (is_normally_supplied(network, place)
            and is_dry_neighborhood(network, shut_once_back(network, way), place))
      })
  }

  // A neighborhood is listed as dry exactly when no open route supplies it now.
  claim if result is some(way) {
    is_rising(way.dry)
      and (every place: Int {
        way.dry.has(place) == is_dry_neighborhood(network, network.shut_valves(), place)
      })
  }

  (now, normally) = (network.shut_valves(), network.normally_shut_valves())
  usual = normal_supply(network)
  dry = dry_neighborhoods(network, now)
  if is_all_normal(network) and not dry.any(place => usual.has(place)) { return none }

  opening = valves_to_open(network)
  (staying, due) = (all_but(now, opening), all_but(normally, now))
  held = valves_to_hold(network, staying, due)
  closing = all_but(due, held.valves)
  still_dry = normally_supplied_but_dry(network, copy staying + closing)
  way = WayBack { opening, closing, held_open: held.valves, relying: held.relying, dry, still_dry }

  spec last = shut_once_back(network, way)
  prove last == shut_but_for(staying, due, way.held_open) and last == staying + way.closing
  proof still_supplies_everyone(network, way.opening, staying, last)

  // With none stuck shut, the steps end with nothing shut that isn't normally.
  if network.stuck_shut_valves().is_empty() {
    proof none_is_cut_off(network, last)
    proof none_is_cut_off(network, last + way.held_open)
    prove way.relying.is_empty() or way.relying.has(way.relying[0])

    // So nobody relies on a held valve, and none can be held.
    prove way.relying.is_empty()
  }

  prove every step in 0..steps_back(way) {
    keeps_supply(network, shut_midway(network, way, step), shut_midway(network, way, step + 1))
  } by {
    step_is_harmless(network, way, staying, step)
  }

  way
}

pub fn is_all_normal(network: Network) -> Bool {
  claim result == every place in network.places {
    if place.kind == :valve(false) { place.is_shut == place.is_normally_shut }
  }

  network.places.all(place => place.is_stuck() or place.is_shut == place.is_normally_shut)
}

fn normally_supplied_but_dry(network: Network, shut: [Int]) -> List<Int> {
  claim is_rising(result)
  claim every place: Int {
    result.has(place)
      == (is_normally_supplied(network, place) and is_dry_neighborhood(network, shut, place))
  }

  usual = normal_supply(network)
  dry_neighborhoods(network, shut).filter(place => usual.has(place))
}

// What's shut after this many of the steps.
spec fn shut_midway(network: Network, way: WayBack, steps: Int) -> [Int] {
  opened = way.opening[..min(steps, way.opening.size)]
  closed = way.closing[..max(steps - way.opening.size, 0)]
  network.shut_valves().filter(valve => not opened.has(valve)) + closed
}

spec fn steps_back(way: WayBack) -> Int { way.opening.size + way.closing.size }

spec fn shut_once_back(network: Network, way: WayBack) -> [Int] {
  shut_midway(network, way, steps_back(way))
}

// Behind a valve that's stuck shut, a place where nobody lives may be left dry.
spec fn keeps_supply(network: Network, before: [Int], after: [Int]) -> Bool {
  every place: Int {
    if is_cut_off(network, before, after, place) {
      not network.places[place].is_neighborhood() and not network.stuck_shut_valves().is_empty()
    }
  }
}

proof fn none_is_cut_off(network: Network, shut: [Int]) {
  require every valve in shut { network.normally_shut_valves().has(valve) }
  claim every place: Int {
    if is_normally_supplied(network, place) { is_supplied(network, shut, place) }
  }

  // These are some of the valves that are shut when all is normal.
  opening_is_harmless(network, network.normally_shut_valves(), shut)
}

// The closings cut off no neighborhood, and can't make up for a valve that was opened.
proof fn still_supplies_everyone(network: Network, opening: [Int], staying: [Int], last: [Int]) {
  require can_close(network, opening) and supplies_everyone(network, opening, staying)
  require every valve in staying { last.has(valve) }
  require every place: Int {
    if is_cut_off(network, staying, last, place) { not network.places[place].is_neighborhood() }
  }

  claim supplies_everyone(network, opening, last)

  prove every valve in opening {
    if has_to_be_opened(network, staying, valve) { has_to_be_opened(network, last, valve) }
  } by {
    opening_is_harmless(network, last + [valve], staying + [valve])
  }
}

// An opening cuts nobody off. A closing can only cut off those whom all the closings together do.
proof fn step_is_harmless(network: Network, way: WayBack, staying: [Int], step: Int) {
  require 0 <= step < steps_back(way)
  require every valve in staying {
    network.shut_valves().has(valve) and not way.opening.has(valve)
  }

  require keeps_supply(network, staying, shut_once_back(network, way))
  claim keeps_supply(network, shut_midway(network, way, step), shut_midway(network, way, step + 1))

  (before, after) = (shut_midway(network, way, step), shut_midway(network, way, step + 1))
  if step < way.opening.size {
    opening_is_harmless(network, before, after)
  } else {
    opening_is_harmless(network, before, staying)
    opening_is_harmless(network, shut_once_back(network, way), after)
  }
}
