// When the page asks before another burst replaces the reported one, or text or an edit clears it.
import json
import test_tabs { BrowserTab, becomes_true, css, open_tab }
import ../rules/notation { read_network }
import ../rules/scenario { Scenario }
import ../testing/model { is_job_under_way }
import ../testing/operator {
  choose, click_pipe, click_place, closing_list, drawn_as, mark, open_on, question, use_text,
}
import ../testing/sketches { pipe_between, sketch }
import ../testing/towns { Standing, alderwick_with, dock_road, mill_lane }

with test_tabs

test "a valve that's shut is guarded from another burst and another town, until it's undone" {
  tab = open_tab("/")
  mark(tab, "shut: V6")
  click_pipe(tab, dock_road)
  expect question(tab).contains("Replace the burst on High Street?")
  tab.click("Keep it")
  expect tab.is_visible("Burst on High Street") and closing_list(tab) == ["V9", "V10"]

  saved = tab.stored(:local, "scenario")
  choose(tab, "Invent a town")
  tab.click("Keep it")
  expect tab.stored(:local, "scenario") == saved
  tab.click("Undo")
  expect closing_list(tab) == ["V6", "V9", "V10"]
  click_pipe(tab, dock_road)
  expect question(tab) == "" and tab.is_visible("Burst on Dock Road")
}

type Report = on_map | in_finder | in_weak_spots

fn report_dock_road(tab: BrowserTab, way: Report) {
  match way {
    :on_map => tab.press_in(dock_road, "enter")
    :in_finder => {
      tab.type("Report a burst", "the docks")
      tab.press("enter")
    }
    :in_weak_spots => {
      tab.click("Weak spots")
      tab.click("The Docks")
    }
  }
}

test "every way to report another burst asks first, just while a working valve is out of position" {
  set_time_limit(120s)
  (way, standing) = (each(Report.all), each(Standing.all))
  tab = open_on(Scenario {
    network: read_network(alderwick_with("V6", standing.details)),
    burst: 1,
  })

  tab.press_in("High Street, V9 to J3", "enter")
  expect question(tab) == ""

  report_dock_road(tab, way)
  expect (question(tab) != "") == standing.is_moved
  if standing.is_moved { tab.click("Replace") }
  expect tab.is_visible("Burst on Dock Road")
}

test "no way to report a burst asks once the last is repaired, though a valve is still shut" {
  tab = open_on(Scenario { network: read_network(alderwick_with("V6", "shut")) })
  expect question(tab) == ""
  report_dock_road(tab, each(Report.all))
  expect question(tab) == "" and tab.is_visible("Burst on Dock Road")
}

test "a double click on a pipe doesn't answer the question that it brings up" {
  tab = open_tab("/")
  tab.resize(1440, 900)
  mark(tab, "shut: V6")
  tab.double_click(css(".pipe[aria-label='{dock_road}'] .target"))
  expect question(tab).contains("Replace the burst on High Street?")
}

test "a yes doesn't replace a burst that another tab reported while the question was open" {
  (tab, other) = (open_tab("/"), open_tab("/"))
  mark(tab, "shut: V6")
  tab.press_in(dock_road, "enter")
  other.press_in(mill_lane, "enter")
  other.click("Replace")
  expect becomes_true(2s, () => drawn_as(tab, "close") == ["V13", "V17", "V19"])
  tab.click("Replace")
  expect tab.is_visible("Burst on Mill Lane") and other.is_visible("Burst on Mill Lane")
  expect tab.is_visible("Another tab has just changed the burst, so it wasn't replaced.")
}

test "the question about another burst says what shows that a job is under way" {
  tab = open_tab("/")
  click_pipe(tab, dock_road)
  for (label, sign) in [
    ("shut: V23", "Some valves are out of their normal positions."),
    ("stuck: V23", "This burst is isolated by valves that are stuck shut."),
  ] {
    mark(tab, label)
    click_pipe(tab, "High Street, V9 to J3")
    expect tab.is_visible("Replace the burst on Dock Road?")
    expect tab.texts(css(".room > dialog p")) == [
      "{sign} The page follows one burst at a time, so it could then offer to open the valves that keep water from this one.",
    ]
    tab.click("Keep it")
  }
}

fn with_new_valve(text: Str) -> Text {
  text.replace("V13, J5", "V13, V24, J5") + "valve: V24, at 310 500\n"
}

fn text_on(tab: BrowserTab) -> Text {
  choose(tab, "Type, open or download…")
  text = tab.value("Network text")
  tab.click("Cancel")
  text
}

fn open_isolated_town() -> BrowserTab {
  tab = open_tab("/")
  tab.press_in(mill_lane, "enter")
  for valve in ["V13", "V17", "V19"] { mark(tab, "shut: {valve}") }
  tab
}

type Way = new_valve | pipe_by_button | pipe_by_key | junction

fn clear_by(tab: BrowserTab, way: Way) {
  if way == :new_valve { return use_text(tab, with_new_valve(text_on(tab))) }

  tab.click("Edit network")
  if way == :junction { click_place(tab, "J5") } else { click_pipe(tab, mill_lane) }
  if way == :pipe_by_key { tab.press("delete") } else { tab.click("Remove") }
}

fn accept(tab: BrowserTab) { tab.click(css(".confirm-buttons .danger")) }

test "text or an edit that would clear the burst mid-job names its street, and can be declined" {
  set_time_limit(120s)
  way = each(Way.all)
  tab = open_isolated_town()
  clear_by(tab, way)
  expect question(tab).contains("This clears the burst on Mill Lane")
  if way == :new_valve {
    for button in ["Keep editing", "Cancel", "Discard"] { tab.click(button) }
  } else {
    tab.click("Keep it")
  }

  tab.click("Isolate")
  expect tab.is_visible("Between V13 and J5") and tab.is_visible("The burst is isolated.")

  clear_by(tab, way)
  accept(tab)
  tab.click("Isolate")
  expect tab.is_visible("No burst is reported")
  for (button, bursts) in [("Undo", 1), ("Redo", 0)] {
    tab.click(button)
    expect question(tab) == "" and tab.count(css(".burst")) == bursts
  }
}

test "a valve far from the burst has it asked about just if it's working and out of position" {
  set_time_limit(120s)
  (way, standing) = (each(Way.new_valve, Way.pipe_by_button), each(Standing.all))
  network = read_network(alderwick_with("V22", standing.details))
  tab = open_on(Scenario { network, burst: pipe_between(network, "V13", "J5") })
  clear_by(tab, way)
  expect (question(tab) != "") == standing.is_moved
  expect (tab.count(css(".burst")) == 1) == standing.is_moved
}

test "text and edits that keep the burst aren't asked about, nor is “Mark repaired”" {
  tab = open_isolated_town()
  use_text(tab, text_on(tab) + "junction: J8\n")
  tab.click("Edit network")

  // The pipe is mended where V13 was.
  for place in ["V23", "V13"] {
    click_place(tab, place)
    tab.click("Remove")
  }

  tab.click("Isolate")
  expect tab.is_visible("Between Millbrook and J5")
  tab.click("Mark repaired")
  expect question(tab) == "" and tab.is_visible("Back to normal")
}

test "a yes changes nothing if another tab has reported another burst meanwhile" {
  (way, outcome) =
    each((Way.new_valve, "it wasn't replaced"), (Way.pipe_by_button, "nothing was removed"))
  (tab, other) = (open_isolated_town(), open_tab("/"))
  clear_by(tab, way)
  at_first = tab.attribute(css(".burst"), "transform")
  other.press_in(dock_road, "enter")
  accept(other)
  expect becomes_true(2s, () => tab.attribute(css(".burst"), "transform") != at_first)
  accept(tab)
  expect tab.is_visible("Another tab has just changed the burst, so {outcome}.")
  expect other.is_visible("Burst on Dock Road")
    and other.count(css("[aria-label='{mill_lane}']")) == 1
}

test "a yes removes nothing if another tab has marked a valve meanwhile" {
  (tab, other) = (open_isolated_town(), open_tab("/"))
  clear_by(tab, :pipe_by_button)
  mark(other, "stuck: V17")
  expect becomes_true(2s, () => drawn_as(tab, "stuck_shut") == ["V17"])
  accept(tab)
  expect tab.is_visible("Another tab has just changed the network, so nothing was removed.")
  expect other.is_visible("Burst on Mill Lane") and drawn_as(other, "stuck_shut") == ["V17"]
}

test "a burst that only a stuck shut valve isolates isn't replaced or cleared without asking" {
  set_time_limit(120s)
  high_street = "High Street, V9 to J3"
  tab = open_tab("/")
  click_pipe(tab, dock_road)
  for label in ["shut: V23", "stuck: V23"] { mark(tab, label) }
  click_pipe(tab, high_street)
  expect question(tab).contains("Replace the burst on Dock Road?")
  tab.click("Keep it")

  tab.click("Edit network")
  click_pipe(tab, dock_road)
  tab.click("Remove")
  expect question(tab).contains("This clears the burst on Dock Road")
  tab.click("Keep it")
  tab.click("Isolate")
  expect tab.is_visible("Burst on Dock Road") and tab.is_visible("The burst is isolated.")

  for (button, bursts) in [("Mark repaired", 0), ("Undo", 1), ("Redo", 0)] {
    tab.click(button)
    expect question(tab) == "" and tab.count(css(".burst")) == bursts
  }

  click_pipe(tab, high_street)
  click_pipe(tab, "North Road, J1 to V2")
  expect question(tab) == "" and tab.is_visible("Burst on North Road")
}

test "a yes doesn't clear a burst that another tab has just reported behind a stuck shut valve" {
  (tab, other) = (open_tab("/"), open_tab("/"))
  use_text(tab, alderwick_with("V23", "stuck shut"))
  tab.click("Replace")
  use_text(tab, "title: Elsewhere")
  other.press_in(dock_road, "enter")
  expect becomes_true(2s, () => drawn_as(tab, "close") == [])
  accept(tab)
  expect tab.is_visible("Another tab has just changed the burst, so it wasn't replaced.")
  expect other.is_visible("Burst on Dock Road")
}

test "whatever valves stand before a burst, losing it is asked about just while a job is under way" {
  set_time_limit(120s)
  (is_removed, first) = (each(false, true), each("V", "K", "Y", "L", "S", "X"))
  tab = open_tab("/")
  for second in ["V", "K", "Y", "L"] {
    for other in ["K", "Y", "L", "S"] {
      town = Scenario { network: sketch("J1-J2-{first}1-{second}2-R-{other}3-J1"), burst: 0 }
      tab.store(:local, "scenario", json.encode(town))
      if is_removed {
        tab.click("Edit network")
        tab.press_in("Main Street, J1 to J2", "enter")
        tab.press("delete")
      } else {
        tab.press_in("Main Street, J2 to {first}1", "enter")
      }

      expect (question(tab) != "") == is_job_under_way(town)
      if is_job_under_way(town) { tab.press("escape") }
      expect (tab.stored(:local, "scenario") == json.encode(town)) == is_job_under_way(town)
    }
  }
}
