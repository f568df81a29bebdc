// All that the control room knows: the network, with its stuck valves, and which pipe has burst.
import json { Json }
import ./network { Network, Pipe }
import ./plan { Plan, plan_for }

pub data Scenario { network: Network, burst: Int? = none }
  where burst is not some(pipe) or 0 <= pipe < network.pipes.size

pub Scenario is Json

pub fn Scenario.burst_pipe(self) -> Pipe? { @network.pipes[try @burst] }
pub fn Scenario.plan(self) -> Plan? { plan_for(@network, try @burst_pipe()) }

pub fn Scenario.set_stuck(edit self, valve: Int, is_stuck: Bool) {
  require @network.has_place(valve) and @network.places[valve].is_valve()

  @network.places[valve].kind = :valve(is_stuck)
}
