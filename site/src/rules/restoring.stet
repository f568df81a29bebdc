// How to bring water back to dry neighborhoods while the burst stays isolated.
import ./network { Network, Pipe, all_but, is_rising }
import ./plan { Plan, plan_for, skips_one, spares_the_most, valves_with_water_behind }
import ./sparing { is_all_supplied, with_spare_valves }
import ./supply { is_normally_supplied, is_supplied, normal_supply, opening_is_harmless, supply }
import ./zone { Zone, boundary_holds, can_block, can_close, is_setting, is_zone, leaks }

// The valves of `closing` are closed first, and then those of `opening` are opened.
pub data Restoration { closing: List<Int>, opening: List<Int>, back: List<Int> }

// A valve that the plan leaves open can only stay so until supply is restored, if this holds.
pub fn is_closed_to_restore(restoration: read Restoration?, valve: Int) -> Bool {
  restoration is some(then) and then.closing.has(valve)
}

// What's shut once the plan is carried out, and then this many of the steps.
spec fn shut_after(plan: Plan, then: Restoration, steps: Int) -> [Int] {
  if steps <= then.closing.size { return plan.shut + then.closing[..steps] }
  (plan.shut + then.closing).filter(
    valve => not then.opening[..steps - then.closing.size].has(valve)
  )
}

spec fn step_count(then: Restoration) -> Int { then.closing.size + then.opening.size }

spec fn shut_at_last(plan: Plan, then: Restoration) -> [Int] {
  claim every valve: Int {
    result.has(valve)
      == ((plan.shut.has(valve) or then.closing.has(valve)) and not then.opening.has(valve))
  }

  (plan.shut + then.closing).filter(valve => not then.opening.has(valve))
}

// It's dry and had supply before, and some setting of the working valves supplies it safely.
spec fn can_come_back(network: Network, burst: Pipe, plan: Plan, place: Int) -> Bool {
  plan.dry.has(place)
    and is_normally_supplied(network, place)
    and (any shut: List<Int> {
      is_setting(network, shut)
        and not leaks(network, shut, burst)
        and is_supplied(network, shut, place)
    })
}

spec fn is_safe(network: Network, burst: Pipe, before: [Int], after: [Int]) -> Bool {
  not leaks(network, after, burst)
    and (every place: Int {
      if is_supplied(network, before, place) { is_supplied(network, after, place) }
    })
}

// With these valves shut, one of these places that had supply before has none.
spec fn leaves_one_dry(network: Network, places: [Int], shut: [Int]) -> Bool {
  any place in places {
    is_normally_supplied(network, place) and not is_supplied(network, shut, place)
  }
}

pub fn restoration_for(network: Network, burst: Pipe) -> Restoration? {
  require network.has_place(burst.from) and network.has_place(burst.to)
  spec planned = plan_for(network, burst)

  // There is one just when somebody can come back, and then all such do.
  claim (result is none)
    == every place in planned.dry { not can_come_back(network, burst, planned, place) }
  claim if result is some(then) {
    every place in planned.dry {
      if can_come_back(network, burst, planned, place) { then.back.has(place) }
    }
  }

  // Those who are said to come back are just the dry ones that the steps supply.
  claim if result is some(then) {
    every place: Int {
      then.back.has(place)
        == (planned.dry.has(place) and is_supplied(network, shut_at_last(planned, then), place))
    }
  }

  // It closes only working valves that are open, and opens only working ones that are shut now.
  claim if result is some(then) {
    can_close(network, then.closing)
      and can_close(network, then.opening)
      and (every valve in then.closing { not planned.shut.has(valve) })
      and (every valve in then.opening { network.shut_valves().has(valve) })
      and is_rising(then.closing)
      and is_rising(then.opening)
      and is_rising(then.back)
  }

  // No step, taken in order, lets water reach the burst or cuts anyone off.
  claim if result is some(then) {
    every step in 0..step_count(then) {
      is_safe(network, burst, shut_after(planned, then, step), shut_after(planned, then, step + 1))
    }
  }

  // No step is needless. Skip a closing and the burst gets water, or an opening and someone stays
  // dry.
  claim if result is some(then) {
    every fewer: List<Int> {
      if skips_one(fewer, shut_at_last(planned, then), then.closing) {
        leaks(network, fewer, burst)
      }
    }
  }

  claim if result is some(then) {
    every valve in then.opening {
      leaves_one_dry(network, then.back, shut_at_last(planned, then) + [valve])
    }
  }

  plan = plan_for(network, burst)
  if plan.unstoppable is not none { return none }

  wanted = wanted_back(network, burst, plan)
  if wanted.is_empty() { return none }

  prove plan.dry.has(wanted[0]) and can_come_back(network, burst, plan, wanted[0])
  kept = never_opened(network, plan.zone)
  sealed = with_spare_valves(network, kept, sparing_order(network), wanted)
  then = steps_to(network, burst, plan, sealed)

  spec last = shut_at_last(plan, then)
  prove can_close(network, then.opening)
  prove every valve in sealed { plan.zone.boundary.has(valve) or last.has(valve) }
  proof opening_is_harmless(network, sealed, last)
  prove every place in wanted {
    then.back.has(place) and is_normally_supplied(network, place)
  }

  prove every step in 0..step_count(then) {
    is_safe(network, burst, shut_after(plan, then, step), shut_after(plan, then, step + 1))
  } by {
    step_is_safe(network, burst, plan, then, step)
  }

  prove every valve in then.opening { leaves_one_dry(network, then.back, last + [valve]) } by {
    opening_is_needed(network, burst, plan.zone, sealed, last, wanted, then.back, valve)
  }

  then
}

// Opens the shut valves that aren't in `sealed`, and first closes those that water would then
// reach.
fn steps_to(network: Network, burst: Pipe, plan: Plan, sealed: [Int]) -> Restoration {
  proved require is_zone(network, burst, plan.zone) and can_block(network, plan.shut)
  proved require every source in network.sources() { not plan.zone.inside.has(source) }
  proved require is_rising(plan.zone.boundary) and is_rising(plan.dry)
  proved require every valve in plan.zone.boundary { sealed.has(valve) }
  proved require every valve in plan.shut { sealed.has(valve) or network.shut_valves().has(valve) }
  spec last = shut_at_last(plan, result)
  claim every valve: Int {
    result.opening.has(valve) == (network.shut_valves().has(valve) and not sealed.has(valve))
  }

  claim every valve in result.closing { plan.zone.boundary.has(valve) and not plan.shut.has(valve) }
  claim every valve in last { sealed.has(valve) }
  claim can_block(network, last) and not leaks(network, last, burst)
  claim every fewer: List<Int> {
    if skips_one(fewer, last, result.closing) { leaks(network, fewer, burst) }
  }

  claim every place: Int {
    result.back.has(place) == (plan.dry.has(place) and is_supplied(network, last, place))
  }

  claim is_rising(result.closing) and is_rising(result.opening) and is_rising(result.back)

  opening = all_but(network.shut_valves(), sealed)
  staying = all_but(plan.shut, opening)
  closing = valves_with_water_behind(network, burst, plan.zone, staying)
  shut = staying + closing
  water = supply(network, shut)
  then = Restoration { closing, opening, back: plan.dry.filter(place => water.has(place)) }

  prove every valve: Int { shut_at_last(plan, then).has(valve) == shut.has(valve) }
  then
}

fn never_opened(network: Network, zone: Zone) -> List<Int> {
  claim every valve: Int {
    result.has(valve) == (zone.boundary.has(valve) or network.stuck_shut_valves().has(valve))
  }

  zone.boundary + network.stuck_shut_valves()
}

// The most that can safely have water is what has it with every other valve open.
fn wanted_back(network: Network, burst: Pipe, plan: Plan) -> List<Int> {
  proved require is_zone(network, burst, plan.zone)
  proved require every source in network.sources() { not plan.zone.inside.has(source) }
  claim every place: Int {
    result.has(place) == can_come_back(network, burst, plan, place)
  }

  claim is_all_supplied(network, never_opened(network, plan.zone), result)

  fewest = never_opened(network, plan.zone)
  most = supply(network, fewest)
  usual = normal_supply(network)
  proof boundary_holds(network, burst, plan.zone)
  proof opening_is_harmless(network, fewest, plan.zone.boundary)
  prove is_setting(network, fewest) and not leaks(network, fewest, burst)
  prove every shut: List<Int> {
    if is_setting(network, shut) and not leaks(network, shut, burst) {
      every place: Int {
        if is_supplied(network, shut, place) { most.has(place) }
      }
    }
  } by {
    spares_the_most(network, burst, plan.zone, fewest, shut)
  }

  plan.dry.filter(place => most.has(place) and usual.has(place))
}

// Ties are settled from last to first, the normally shut valves first.
fn sparing_order(network: Network) -> List<Int> {
  claim every valve: Int { result.has(valve) == network.shut_valves().has(valve) }

  shut = network.shut_valves().reversed()
  shut.filter(valve => network.places[valve].is_normally_shut)
    + shut.filter(valve => not network.places[valve].is_normally_shut)
}

// The closings are of valves that have no water, and the openings only add to where it goes.
proof fn step_is_safe(network: Network, burst: Pipe, plan: Plan, then: Restoration, step: Int) {
  require is_zone(network, burst, plan.zone) and 0 <= step < step_count(then)
  require can_block(network, plan.shut) and not leaks(network, plan.shut, burst)
  require every valve in then.closing { plan.zone.boundary.has(valve) }
  require not leaks(network, shut_at_last(plan, then), burst)
  claim is_safe(network, burst, shut_after(plan, then, step), shut_after(plan, then, step + 1))

  (before, after) = (shut_after(plan, then, step), shut_after(plan, then, step + 1))
  if step < then.closing.size {
    spares_the_most(network, burst, plan.zone, after, plan.shut)
  } else {
    opening_is_harmless(network, before, after)
    opening_is_harmless(network, after, shut_at_last(plan, then))
  }
}

// The valves of the boundary that are left open are no way round a valve that was needed.
proof fn opening_is_needed(
  network: Network,
  burst: Pipe,
  zone: Zone,
  sealed: [Int],
  last: [Int],
  wanted: [Int],
  back: [Int],
  valve: Int,
) {
  require is_zone(network, burst, zone) and network.shut_valves().has(valve)
  require can_block(network, last) and not leaks(network, last, burst)
  require every other in sealed { zone.boundary.has(other) or last.has(other) }
  require not is_all_supplied(network, sealed + [valve], wanted)
  require every place in wanted { back.has(place) and is_normally_supplied(network, place) }
  claim leaves_one_dry(network, back, last + [valve])

  spares_the_most(network, burst, zone, sealed + [valve], last + [valve])
}
