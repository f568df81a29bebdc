import json
import test_tabs { BrowserTab, becomes_true, css, open_blank_tab, open_tab, role, wait }
import ../rules/invent { invent }
import ../rules/network { Network }
import ../rules/scenario { Scenario }
import ../testing/model { next_to }
import ../testing/operator {
  click_at, click_pipe, click_place, closing_list, drawn_as, dry_list, open_editor, open_on,
  pipe_look, point_to, position, select_valve, totals,
}

with test_tabs

test "a new valve spares a neighborhood" {
  tab = open_editor()
  tab.click("Valve")
  click_at(tab, 560, 324)
  expect position(tab, "V24") == "translate(560 320)"
  tab.click("Isolate")
  expect closing_list(tab) == ["V9", "V24"] and totals(tab) == ["2", "0"]
}

test "a new pipe gives the places farther along another route" {
  tab = open_editor()
  tab.click("Pipe")
  click_place(tab, "Tanners Green")
  click_at(tab, 760, 680)
  click_place(tab, "Southbank")
  click_place(tab, "Southbank")
  expect tab.count(css(".selected")) == 0
  expect pipe_look(tab, "New Main, J8 to Southbank") == "flowing_back"
  tab.click("Isolate")
  expect closing_list(tab) == ["V6", "V9", "V10", "V16"] and dry_list(tab) == ["Old Town"]
}

test "a pipe that's already there is refused" {
  tab = open_editor()
  tab.click("Pipe")
  click_place(tab, "V9")
  click_place(tab, "J3")
  expect tab.is_visible("A pipe already joins those two.") and tab.is_disabled("Undo")
}

test "a neighborhood with no pipe is dry, with the name and people that it was given" {
  tab = open_editor()
  tab.click("Neighborhood")
  click_at(tab, 110, 720)
  tab.type("Name", "Old town")
  tab.press("enter")
  expect tab.texts(role(:alert)) == ["There's already a place called “Old town”."]
  tab.type("Name", "Newtown")
  tab.type("People", "lots")
  tab.press("enter")
  expect tab.texts(role(:alert)) == ["Give a whole number from 0 to 10,000,000."]
  tab.type("People", "1,005")
  tab.press("enter")
  expect tab.is_visible("No pipe brings water to Newtown.")
  tab.click("Isolate")
  expect dry_list(tab).last() == "Newtown" and tab.is_visible("Had no supply before")
  expect totals(tab) == ["3", "5,635"]
}

test "removing a valve keeps the burst, and Undo drops the selection" {
  tab = open_editor()
  click_place(tab, "V9")
  tab.press("delete")
  click_place(tab, "V10")
  tab.click("Undo")
  expect tab.count(css(".inspector")) == 0
  tab.click("Redo")
  tab.click("Isolate")
  expect tab.is_visible("Between Millbrook and J3")
  expect closing_list(tab) == ["V5", "V6", "V8", "V10", "V13"]
}

test "a pipe can be renamed, and removing the burst pipe clears the burst" {
  tab = open_editor()
  click_pipe(tab, "High Street, V9 to J3")
  tab.type("Street", "Broadway")
  tab.press("backspace")
  tab.click("Isolate")
  expect tab.is_visible("Burst on Broadwa")
  tab.click("Edit network")
  click_pipe(tab, "Broadwa, V9 to J3")
  tab.click("Remove")
  tab.click("Isolate")
  expect tab.is_visible("No burst is reported")
}

// Presses at one point of the map and moves to another, without letting go.
fn pull(tab: BrowserTab, from: (Int, Int), to: (Int, Int)) {
  point_to(tab, from.0, from.1)
  tab.pointer_down()
  point_to(tab, (from.0 + to.0) / 2, (from.1 + to.1) / 2)
  point_to(tab, to.0, to.1)
}

test "a place follows a drag, which is one step of Undo, however the map is zoomed" {
  tab = open_editor()
  if each(false, true) { tab.click("Zoom in") }
  wait(1s)
  pull(tab, (600, 440), (690, 400))
  expect position(tab, "Old Town") == "translate(680 390)" and tab.is_disabled("Undo")
  tab.pointer_up()
  expect position(tab, "Old Town") == "translate(680 390)" and tab.value("Name") == "Old Town"
  tab.click("Undo")
  expect position(tab, "Old Town") == "translate(590 430)" and tab.is_disabled("Undo")
}

test "Escape calls off a drag" {
  tab = open_editor()
  pull(tab, (590, 430), (700, 430))
  tab.press("escape")
  point_to(tab, 720, 430)
  tab.pointer_up()
  expect position(tab, "Old Town") == "translate(590 430)" and tab.is_disabled("Undo")
}

test "a drag with the pipe tool joins two places, and moves neither" {
  tab = open_editor()
  tab.click("Pipe")
  pull(tab, (440, 590), (315, 545))
  expect tab.attribute(css(".laying"), "d") is not none
  tab.pointer_up()
  expect pipe_look(tab, "New Main, Weavers Row to J5") == "flowing_back"
  expect position(tab, "Weavers Row") == "translate(440 590)" and tab.count(css(".selected")) == 0
}

test "a pipe that's dragged onto another is joined to it, so the closing list cuts that route too" {
  tab = open_editor()
  tab.click("Pipe")
  pull(tab, (600, 740), (720, 320))
  tab.pointer_up()
  tab.click("Isolate")
  expect closing_list(tab) == ["V6", "V9", "V10", "V21", "V22"]
}

// Lays a pipe from a new tank to a point on one of the town's pipes, and returns what's then saved.
fn tapped(tab: BrowserTab, at: (Int, Int), is_dragged: Bool) -> Network {
  if is_dragged {
    pull(tab, (1000, 810), at)
    tab.pointer_up()
  } else {
    click_at(tab, 1000, 810)
    click_at(tab, at.0, at.1)
  }

  json.decode<Scenario>(tab.stored(:local, "scenario") else "").network
}

test "a new pipe that ends on any other takes water to it, whether it's dragged or clicked" {
  set_time_limit(120s)
  is_dragged = each(false, true)

  // Its streets are crooked, so the pipes lie at many angles.
  town = invent(1)
  tab = open_on(town)
  tab.resize(1440, 900)
  tab.click("Edit network")
  tab.click("Tank")
  click_at(tab, 1000, 810)
  tab.click("Pipe")
  tank = town.network.places.size
  for pipe in town.network.pipes[..12] {
    (from, to) = (town.network.places[pipe.from].at, town.network.places[pipe.to].at)
    network = tapped(tab, ((from.x + to.x) / 2, (from.y + to.y) / 2), is_dragged)

    // On a short pipe, the point may count as one of its ends.
    [end] = next_to(network, tank) else panic("the tank has one pipe")
    expect pipe.touches(end)
      or next_to(network, end).sorted() == [pipe.from, pipe.to, tank].sorted()
    tab.click("Undo")
  }
}

test "a finger can drag a place unless it's interrupted, and a tap after that still counts" {
  tab = open_blank_tab()
  tab.add_touch_screen()
  tab.visit("/")
  tab.click("Edit network")
  tab.finger_down(css(".place[data-name='Old Town'] .target"), 20.0, 20.0)
  tab.finger_move(css(".place[data-name='Tanners Green'] .target"), 0.0, -60.0)
  is_interrupted = each(false, true)
  if is_interrupted { tab.cancel_touch() } else { tab.finger_up() }
  expect (position(tab, "Old Town") == "translate(590 430)") == is_interrupted
  tab.tap(css(".place[data-name=V9] .target"))
  expect tab.value("Name") == "V9"
}

test "a burst between two valves is drawn as isolated, until one of them is switched to stuck" {
  tab = open_editor()
  tab.click("Valve")
  click_at(tab, 560, 320)
  tab.click("Isolate")
  expect pipe_look(tab, "High Street, V9 to V24") == "isolated"
  tab.click("Edit network")
  click_place(tab, "V24")
  tab.click("Stuck open")
  tab.click("Isolate")
  expect closing_list(tab) == ["V6", "V9", "V10"]
}

test "the pipe tool can cut into a pipe that it starts from" {
  tab = open_editor()
  tab.click("Pipe")
  click_place(tab, "J3")
  click_at(tab, 700, 320)
  expect position(tab, "J8") == "translate(700 320)" and tab.value("Name") == "J8"
}

test "a change in another tab drops the selection, which might now be some other place" {
  (one, other) = (open_editor(), open_editor())
  click_place(one, "V10")
  expect one.count(css(".inspector")) == 1
  click_place(other, "V9")
  other.click("Remove")
  expect becomes_true(2s, () => one.count(css(".inspector")) == 0)
}

test "a half-typed name never goes to the place that another tab's change has moved up" {
  (one, other) = (open_editor(), open_editor())
  click_place(one, "V10")
  one.type("Name", "East gate")
  click_place(other, "V9")
  other.click("Remove")
  expect becomes_true(2s, () => one.count(css(".inspector")) == 0)
  one.click("Isolate")
  expect position(one, "V11") == "translate(940 320)"
}

test "moving a place keeps the burst and the stuck valves" {
  tab = open_editor()
  click_place(tab, "V6")
  tab.click("Stuck open")
  pull(tab, (590, 220), (640, 220))
  tab.pointer_up()
  expect position(tab, "V6") == "translate(640 220)"
  tab.click("Isolate")
  expect tab.is_visible("Between V9 and J3") and closing_list(tab) == ["V2", "V3", "V9", "V10"]
}

test "a tank that's dragged onto a pipe is said to have none, until one is laid" {
  tab = open_editor()
  tab.click("Tank")
  click_at(tab, 700, 220)
  tab.click("Select")
  point_to(tab, 700, 220)
  tab.pointer_down()
  point_to(tab, 700, 320)
  tab.pointer_up()
  expect position(tab, "Tank 1") == "translate(700 320)"
  expect tab.texts(css(".unpiped")) == ["Tank 1 has no pipe, so the plan leaves it out."]
  tab.click("Pipe")
  click_place(tab, "Tank 1")
  click_place(tab, "Old Town")
  expect tab.count(css(".unpiped")) == 0
}

test "the editor says who a shut valve keeps water from, and the key has each state of a valve" {
  tab = open_tab("/")
  select_valve(tab, "V11")
  tab.click("Shut now")
  expect tab.texts(css(".panel .alert"))
    == ["Shut valves keep water from College Hill and The Heights."]
  expect drawn_as(tab, "dry") == ["College Hill", "The Heights", "V15"]
  expect tab.texts(css(".legend li"))[3..] == ["Close", "Shut", "Stuck open", "Stuck shut"]
}
