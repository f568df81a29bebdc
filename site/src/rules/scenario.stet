// All that the control room knows: the network, with its stuck valves, and which pipe has burst.
import json { Json }
import ./editing { Refusal }
import ./naming { name_key, place_named }
import ./network { Network, Pipe, Place }
import ./plan { Plan, plan_for }
import ./sticking { is_alike }

pub data Scenario { network: Network, burst: Int? = none }
  where burst is not some(pipe) or 0 <= pipe < network.pipes.size

pub Scenario is Json

pub fn Scenario.burst_pipe(self) -> Pipe? { @network.pipes[try @burst] }

pub fn Scenario.plan(self) -> Plan? {
  claim (result is none) == (@burst is none)
  claim if @burst is some(pipe) { result == plan_for(@network, @network.pipes[pipe]) }

  plan_for(@network, try @burst_pipe())
}

// The three things that can be said of a valve, each of which is set by itself.
pub type Mark = stuck | shut | normally_shut

pub fn Scenario.set_mark(edit self, valve: Int, mark: Mark, is_on: Bool) {
  require @network.has_place(valve) and @network.places[valve].is_valve()
  spec was = old @network.places[valve]
  claim fails == (mark == :shut and was.is_stuck() and is_on != was.is_shut)
  claim if fails { self == old self }
  claim @burst == old @burst and @network.pipes == old @network.pipes
  claim @network.places.size == old @network.places.size
  claim if succeeds {
    @network.places[valve] == match mark {
      :stuck => Place { ..was, kind: :valve(is_on) }
      :shut => Place { ..was, is_shut: is_on }
      :normally_shut => Place { ..was, is_normally_shut: is_on }
    }
  }

  claim every other, place in old @network.places {
    other == valve or @network.places[other] == place
  }

  claim if mark == :stuck and was.is_shut { is_alike(old @network, @network) }

  edit place = @network.places[valve]
  match mark {
    :shut if not is_on and place.is_stuck_shut() => fail Refusal {
      message: "{place.name} is stuck shut, so it can't be opened. Mark it freed first.",
    }
    :shut if is_on and place.is_stuck_open() => fail Refusal {
      message: "{place.name} is stuck open, so it can't be shut. Mark it freed first.",
    }
    :stuck => place.kind = :valve(is_on)
    :shut => place.is_shut = is_on
    :normally_shut => place.is_normally_shut = is_on
  }
}

spec fn has_name(network: Network, place: Int, name: Str) -> Bool {
  name_key(network.places[place].name) == name_key(name)
}

spec fn has_distinct_names(network: Network) -> Bool {
  every place in 0..network.places.size {
    every other in 0..place { not has_name(network, other, network.places[place].name) }
  }
}

// A pipe of another network is between the same two names as the burst, either way round.
spec fn is_burst_in(scenario: Scenario, network: Network, pipe: Pipe) -> Bool {
  position = scenario.burst else return false
  burst = scenario.network.pipes[position]
  (one, other) = (scenario.network.places[burst.from].name, scenario.network.places[burst.to].name)
  (has_name(network, pipe.from, one) and has_name(network, pipe.to, other))
    or (has_name(network, pipe.from, other) and has_name(network, pipe.to, one))
}

// Another version of the network, with the same burst if it has a pipe between the same two names.
pub fn Scenario.with_network(self, take network: Network) -> Scenario {
  claim result.network == network
  claim if result.burst is some(pipe) { is_burst_in(self, network, network.pipes[pipe]) }
  claim if has_distinct_names(network) and result.burst is none {
    every pipe in network.pipes { not is_burst_in(self, network, pipe) }
  }

  pipe = @burst_pipe() else return Scenario { network }
  from = place_named(network, @network.places[pipe.from].name) else return Scenario { network }
  to = place_named(network, @network.places[pipe.to].name) else return Scenario { network }
  burst = network.pipes.find_where(other => other.joins(from, to))
  Scenario { network, burst }
}
