// The scenario that's on the operator's desk. Every change to it goes through `commit`.
import ./rules/revision { Revision, revision }
import ./rules/sample { alderwick }
import ./rules/scenario { Scenario }
import ./rules/walk { Step, Stop, walk }

// The page opens with a burst on High Street, so that there's an answer to look at.
pub var scenario = Scenario { network: alderwick, burst: 1 }

pub live network = @scenario.network
pub live plan = @scenario.plan()

// The walk is kept by its stop and not by a number, so it holds its place when a valve sticks.
var stop: Stop? = none

pub live steps: List<Step> = if @scenario.burst is some(burst) { walk(@network, burst) } else { [] }
pub live step_number = @steps.find_where(step => step.stop == @stop)

pub fn go_to_step(number: Int) {
  if @steps.get(number) is some(step) { @stop = step.stop }
}

pub fn leave_walk() { @stop = none }

// What changed in the plan, if the latest change was a valve sticking or being freed.
pub var revised: Revision? = none

pub fn commit(next: Scenario) {
  @revised = none
  if next.burst != @scenario.burst { leave_walk() }
  @scenario = next

  // Freeing a valve can leave the stop outside the walk.
  if @step_number is none { leave_walk() }
}

pub fn report_burst(pipe: Int?) { commit(Scenario { ..@scenario, burst: pipe }) }

pub fn set_stuck(valve: Int, is_stuck: Bool) {
  var next = copy @scenario
  next.set_stuck(valve, is_stuck)
  earlier_plan = copy @plan
  commit(next)
  if earlier_plan is some(before) and @plan is some(after) {
    @revised = revision(@network, valve, before, after)
  }
}
