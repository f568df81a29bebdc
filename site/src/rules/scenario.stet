// All that the control room knows: the network, with its stuck valves, and which pipe has burst.
import json { Json }
import ./naming { place_named }
import ./network { Network, Pipe }
import ./plan { Plan, plan_for }

pub data Scenario { network: Network, burst: Int? = none }
  where burst is not some(pipe) or 0 <= pipe < network.pipes.size

pub Scenario is Json

pub fn Scenario.burst_pipe(self) -> Pipe? { @network.pipes[try @burst] }

pub fn Scenario.plan(self) -> Plan? {
  claim (result is none) == (@burst is none)
  claim if @burst is some(pipe) { result == plan_for(@network, @network.pipes[pipe]) }

  plan_for(@network, try @burst_pipe())
}

pub fn Scenario.set_stuck(edit self, valve: Int, is_stuck: Bool) {
  require @network.has_place(valve) and @network.places[valve].is_valve()
  claim @network.places[valve].kind == :valve(is_stuck)
  claim @burst == old @burst and @network.pipes == old @network.pipes
  claim every other, place in old @network.places {
    other == valve or @network.places[other] == place
  }

  @network.places[valve].kind = :valve(is_stuck)
}

// The same burst in another version of the network, if that has a pipe between the same two names.
pub fn Scenario.moved_to(self, take network: Network) -> Scenario {
  pipe = @burst_pipe() else return Scenario { network }
  from = place_named(network, @network.places[pipe.from].name) else return Scenario { network }
  to = place_named(network, @network.places[pipe.to].name) else return Scenario { network }
  burst = network.pipes.find_where(other => other.joins(from, to))
  Scenario { network, burst }
}
