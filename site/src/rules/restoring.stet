// How to bring water back to dry neighborhoods while the burst stays isolated.
import ./network { Network, Pipe, is_rising }
import ./plan { Plan, plan_for, skips_one, valves_with_water_behind }
import ./report { is_normally_supplied }
import ./supply { is_supplied, supply }
import ./zone { can_close, leaks }

// The valves of `closing` are closed first, and then those of `opening` are opened.
pub data Restoration { closing: List<Int>, opening: List<Int>, back: List<Int> }

// What's shut once the plan is carried out, and then this many of the steps.
spec fn shut_after(plan: Plan, then: Restoration, steps: Int) -> [Int] {
  if steps <= then.closing.size { return plan.shut + then.closing[..steps] }
  (plan.shut + then.closing).filter(
    valve => not then.opening[..steps - then.closing.size].has(valve)
  )
}

spec fn step_count(then: Restoration) -> Int { then.closing.size + then.opening.size }

spec fn shut_at_last(plan: Plan, then: Restoration) -> [Int] {
  (plan.shut + then.closing).filter(valve => not then.opening.has(valve))
}

// It's dry and had supply before, and some setting of the working valves supplies it safely.
spec fn can_come_back(network: Network, burst: Pipe, plan: Plan, place: Int) -> Bool {
  plan.dry.has(place)
    and is_normally_supplied(network, place)
    and (any shut: List<Int> {
      can_close(network, shut)
        and not leaks(network, shut, burst)
        and is_supplied(network, shut, place)
    })
}

pub fn restoration_for(network: Network, burst: Pipe) -> Restoration? {
  require network.has_place(burst.from) and network.has_place(burst.to)
  spec planned = plan_for(network, burst)

  // There is one just when somebody can come back, and then all such do.
  claim (result is none)
    == every place in planned.dry { not can_come_back(network, burst, planned, place) }
  claim if result is some(then) {
    every place in planned.dry {
      if can_come_back(network, burst, planned, place) { then.back.has(place) }
    }
  }

  // Those who are said to come back are just the dry ones that the steps supply.
  claim if result is some(then) {
    every place: Int {
      then.back.has(place)
        == (planned.dry.has(place) and is_supplied(network, shut_at_last(planned, then), place))
    }
  }

  // It closes only working valves that are open, and opens only those that are shut now.
  claim if result is some(then) {
    can_close(network, then.closing)
      and (every valve in then.closing { not planned.shut.has(valve) })
      and (every valve in then.opening { network.shut_valves().has(valve) })
      and is_rising(then.closing)
      and is_rising(then.opening)
      and is_rising(then.back)
  }

  // No step, taken in order, lets water reach the burst or cuts anyone off.
  claim if result is some(then) {
    every step in 0..step_count(then) {
      is_safe(network, burst, shut_after(planned, then, step), shut_after(planned, then, step + 1))
    }
  }

  // No step is needless. Skip a closing and the burst gets water, or an opening and someone stays
  // dry.
  claim if result is some(then) {
    every fewer: List<Int> {
      if skips_one(fewer, shut_at_last(planned, then), then.closing) {
        leaks(network, fewer, burst)
      }
    }
  }

  claim if result is some(then) {
    every valve in then.opening {
      any place in then.back {
        is_normally_supplied(network, place)
          and not is_supplied(network, shut_at_last(planned, then) + [valve], place)
      }
    }
  }

  plan = plan_for(network, burst)
  if plan.unstoppable is not none { return none }

  // The most that can safely have water is what has it with only the boundary shut.
  most = supply(network, plan.zone.boundary)
  usual = supply(network, network.normally_shut_valves())
  wanted = plan.dry.filter(place => most.has(place) and usual.has(place))
  if wanted.is_empty() { return none }

  sealed = with_spare_valves(network, plan.zone.boundary, wanted)
  opening = network.shut_valves().filter(valve => not sealed.has(valve))
  staying = plan.shut.filter(valve => sealed.has(valve))
  closing = valves_with_water_behind(network, burst, plan.zone, staying)
  water = supply(network, staying + closing)
  Restoration { closing, opening, back: plan.dry.filter(place => water.has(place)) }
}

spec fn is_safe(network: Network, burst: Pipe, before: [Int], after: [Int]) -> Bool {
  not leaks(network, after, burst)
    and (every place: Int {
      if is_supplied(network, before, place) { is_supplied(network, after, place) }
    })
}

// The boundary, and each shut valve that the wanted places can do without.
fn with_spare_valves(network: Network, boundary: [Int], wanted: [Int]) -> List<Int> {
  var sealed: List<Int> = boundary
  for valve in sparing_order(network) {
    if supplies_all(network, copy sealed + [valve], wanted) { sealed.push(valve) }
  }

  sealed
}

// Ties are settled from last to first, the normally shut valves first.
fn sparing_order(network: Network) -> List<Int> {
  shut = network.shut_valves().reversed()
  shut.filter(valve => network.places[valve].is_normally_shut)
    + shut.filter(valve => not network.places[valve].is_normally_shut)
}

fn supplies_all(network: Network, shut: [Int], places: [Int]) -> Bool {
  water = supply(network, shut)
  places.all(place => water.has(place))
}
