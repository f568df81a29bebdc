// The scenario that's on the operator's desk. Every change to it goes through `commit`.
import ./rules/sample { alderwick }
import ./rules/scenario { Scenario }

// The page opens with a burst on High Street, so that there's an answer to look at.
pub var scenario = Scenario { network: alderwick, burst: 1 }

pub live network = @scenario.network
pub live plan = @scenario.plan()

pub fn commit(next: Scenario) { @scenario = next }

pub fn report_burst(pipe: Int?) { commit(Scenario { ..@scenario, burst: pipe }) }

pub fn set_stuck(valve: Int, is_stuck: Bool) {
  var next = copy @scenario
  next.set_stuck(valve, is_stuck)
  commit(next)
}
