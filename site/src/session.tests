// A shift in the control room, with two tabs open, against a plain model of the desk.
import random
import test_tabs { BrowserTab, css, open_tab, wait }
import ./rules/network { Network }
import ./rules/scenario { Scenario }
import ./testing/model { Answer, answer_in, is_job_under_way, places_of_kind }
import ./testing/odd_towns { odd_town }
import ./testing/operator { mark, open_on }
import ./testing/readback { expect_page_shows }
import ./testing/sketches { position_of }
import ./testing/wording { label_of, named, spoken }

with test_tabs

type Move = mark_on_list | mark_on_map | turn | burst | repair | undo | redo | reload | change_tabs

// Only the tab that made the latest change has any history.
data Desk { town: Scenario, owner: Int = 0, past: List<Scenario> = [], future: List<Scenario> = [] }

fn Desk.change(edit self, tab: Int, next: Scenario) {
  if next == @town { return }
  if tab != @owner { @past.clear() }
  @past.push(@town)
  (@town, @owner, @future) = (next, tab, [])
}

fn Desk.step(edit self, tab: Int, is_back: Bool) {
  if tab != @owner { return }
  earlier = (if is_back { @past.pop() } else { @future.pop() }) else return
  if is_back { @future.push(@town) } else { @past.push(@town) }
  @town = earlier
}

fn toggled(take town: Scenario, valve: Int) -> Scenario {
  town.network.places[valve].kind = :valve(town.network.places[valve].kind == :valve(false))
  town
}

// The note and the badges say just how the closing list and the head count have changed.
fn expect_revision(tab: BrowserTab, network: Network, valve: Int, before: Answer, after: Answer) {
  if not after.is_possible { return }
  added = after.closing.filter(other => not before.closing.has(other))
  dropped = before.closing.filter(other => other != valve and not after.closing.has(other))
  expect tab.texts(css(".closing li:has(.badge) .tag")) == named(network, added)

  note = tab.texts(css(".revision")).join("")
  extra = after.people - before.people
  expect note.contains("stays the same") == (before.closing == after.closing)
  expect note.contains("Now close {spoken(network, added)}.") == (added != [])
  expect note.contains("a need to close {spoken(network, dropped)}.") == (dropped != [])
  expect note.contains("cuts off another {extra.with_commas()} p") == (extra > 0)
  expect note.contains("spares {(-extra).with_commas()} p") == (extra < 0)
}

// A shut valve can be both in the restoring steps and in a list of its own.
fn list_with(tab: BrowserTab, valve: Str) -> Str {
  if tab.texts(css(".steps .tag")).has(valve) { ".steps" } else { ".rows" }
}

fn toggle_stuck(tab: BrowserTab, town: Scenario, valve: Int, is_on_list: Bool) {
  place = town.network.places[valve]
  if is_on_list {
    label = "{if place.kind == :valve(true) { "freed" } else { "stuck" }}: {place.name}"
    mark(tab, label, list: list_with(tab, place.name))
  } else {
    tab.press_in(css(".place[data-name={place.name}]"), "enter")
  }

  if town.burst is none { return }
  expect_revision(tab, town.network, valve, answer_in(town), answer_in(toggled(town, valve)))
}

fn work_a_shift(seed: Int, is_mid_job: Bool) {
  var rng = random.new(seed)
  var desk = Desk { town: odd_town(seed, is_mid_job: is_mid_job) }
  var current = 0
  tabs = [open_on(desk.town), open_tab("/")]
  for _ in 0..20 {
    (tab, town) = (tabs[current], copy desk.town)
    stuck = places_of_kind(town.network, :valve(true))
    move = Move.all[
      rng.weighted([5.0, 3.0, if is_mid_job { 8.0 } else { 0.0 }, 2.0, 0.5, 3.0, 2.0, 1.0, 2.0])
        else 0
    ]
    match move {
      :mark_on_list | :mark_on_map => {
        others = match move {
          :mark_on_map => places_of_kind(town.network, :valve(false))
          else => tab.texts(css(".rows:not(.stuck-open, .stuck-shut) .tag"))
            .map(name => position_of(town.network, name))
        }

        valve = rng.choice(stuck + others) else continue
        toggle_stuck(tab, town, valve, move == :mark_on_list)
        desk.change(current, toggled(town, valve))
      }
      :turn => {
        name = rng.choice(tab.texts(css(".rows:not(.stuck-open, .stuck-shut) .tag"))) else continue
        valve = position_of(town.network, name)
        var next = copy town
        next.network.places[valve].is_shut = not town.network.places[valve].is_shut
        mark(
          tab,
          "{if town.network.places[valve].is_shut { "open" } else { "shut" }}: {name}",
          list: list_with(tab, name),
        )
        desk.change(current, next)
      }
      :burst => {
        pipe = rng.below(town.network.pipes.size)
        label = label_of(town.network, town.network.pipes[pipe])
        tab.press_in(css(".pipe[aria-label=\"{label}\"]"), "enter")
        if town.burst is some(reported) and reported != pipe and is_job_under_way(town) {
          tab.click("Replace")
        }

        desk.change(current, Scenario { ..town, burst: pipe })
      }
      :repair => {
        if town.burst is not none { tab.click("Mark repaired") }
        desk.change(current, Scenario { ..town, burst: none })
      }
      :undo | :redo => {
        button = if move == :undo { "Undo" } else { "Redo" }
        desk.step(current, move == :undo)
        expect tab.is_disabled(button) == (desk.town == town)
        if desk.town != town { tab.click(button) }
      }
      :reload => {
        tab.reload()
        if desk.owner == current { desk = Desk { town } }
      }
      :change_tabs => current = 1 - current
    }

    // Any sooner, and the next press could count as half of a double one.
    wait(1s)
    for each_tab in tabs { expect_page_shows(each_tab, desk.town) }
  }
}

test "both tabs show the right plan after every step of a shift" {
  set_time_limit(120s)
  work_a_shift(each(0..12), each(false, true))
}
