// The scenario that's on the operator's desk. Every change to it goes through `commit`.
import storage
import tab
import extra/undo
import widgets/toasts
import ./editor
import ./questions { may_report_burst }
import ./rules/restoring { Restoration, restoration_for }
import ./rules/revision { Revision, revision }
import ./rules/sample { alderwick }
import ./rules/scenario { Mark, Scenario }
import ./rules/survey { Exposure, survey }
import ./rules/walk { Step, Stop, walk }

pub table Mode | label: Str {
  isolate      | "Isolate"
  survey       | "Weak spots"
  draw         | "Edit network"
}

pub var mode = Mode.isolate

pub fn switch_to(next: Mode) {
  editor.pick_tool(:select)
  @mode = next
}

// The page opens with a burst on High Street, so that there's an answer to look at.
pub const opening = Scenario { network: alderwick, burst: 1 }

live saved = storage.slot("scenario", opening, on.outside_change: follow_other_tab())

// This is a var of its own, so that a stuck valve still counts when the browser won't save it.
pub var scenario = @saved.value
var history = undo.History<Scenario>.new(max_steps: 200)

// A tab that was already open keeps its scenario, and so has lost nothing.
pub live has_lost_save = @saved.is_unreadable and @scenario == opening

pub live can_undo = @history.can_undo()
pub live can_redo = @history.can_redo()

pub live network = @scenario.network
pub live plan = @scenario.plan()

pub live restoration: Restoration? = if @scenario.burst_pipe() is some(burst) {
  restoration_for(@network, burst)
} else {
  none
}

// This takes a plan for every section, so it's only worked out while it's on show.
pub live exposures: List<Exposure> = if @mode == :survey { survey(@network) } else { [] }

// The walk is kept by its stop and not by a number, so it holds its place when a valve sticks.
var stop: Stop? = none

pub live steps: List<Step> = if @scenario.burst is some(burst) { walk(@network, burst) } else { [] }
pub live step_number = @steps.find_where(step => step.stop == @stop)

pub fn go_to_step(number: Int) {
  if @steps.get(number) is some(step) { @stop = step.stop }
}

pub fn leave_walk() { @stop = none }

// What changed in the plan, if the latest change was a valve sticking or being freed.
pub var revised: Revision? = none

fn show(next: Scenario) {
  @revised = none
  if next.burst != @scenario.burst { leave_walk() }
  @scenario = next

  // Freeing a valve can leave the stop outside the walk.
  if @step_number is none { leave_walk() }
}

pub fn commit(next: Scenario) {
  if next == @scenario { return }
  @history.record(@scenario)
  show_and_save(next)
}

pub fn replace_scenario(next: Scenario) {
  editor.let_go()
  leave_walk()
  commit(next)
}

fn show_and_save(next: Scenario) {
  show(next)
  @saved.set(next)
}

pub fn undo_change() {
  editor.let_go()
  var earlier = copy @scenario
  if @history.undo(edit earlier) { show_and_save(earlier) }
}

pub fn redo_change() {
  editor.let_go()
  var later = copy @scenario
  if @history.redo(edit later) { show_and_save(later) }
}

// Undo would erase the other tab's work, so the history goes.
fn follow_other_tab() {
  editor.let_go()
  @history.clear()
  show(@saved.value)
}

// A tab that the browser has frozen misses the others' changes, and its next one would erase them.
task catch_up {
  run while tab.visible

  @saved.read_again()
}

pub fn set_burst(pipe: Int?) { commit(Scenario { ..@scenario, burst: pipe }) }

pub action report_burst(pipe: Int) {
  skip if running

  if not await may_report_burst(pipe) { return }

  set_burst(pipe)
  switch_to(:isolate)
}

pub fn set_mark(valve: Int, mark: Mark, is_on: Bool) {
  var next = copy @scenario
  next.set_mark(valve, mark, is_on) catch refusal {
    toasts.show(refusal.message, kind: :warning)
    return
  }

  earlier_plan = copy @plan
  commit(next)
  if mark == :stuck and earlier_plan is some(before) and @plan is some(after) {
    @revised = revision(@network, valve, before, after)
  }
}
