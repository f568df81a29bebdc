// The plan for a burst: its closing list, its shut and stuck valves, and who is dry.
import test_tabs { BrowserTab, css, open_tab }
import ../testing/operator {
  click_pipe, click_place, closing_list, drawn_as, mark, order_lines, revision_note, shut_list,
  stuck_shut_list, totals,
}
import ../testing/towns { dock_road, mill_lane }

with test_tabs

test "each valve says what it would cost if it stuck" {
  tab = open_tab("/")
  expect tab.texts(css(".closing small")) == [
    "If it sticks: 2,100 more go dry",
    "If it sticks: 1,750 more go dry",
    "If it sticks: 3,310 more go dry",
  ]
  click_pipe(tab, "Reservoir Road, V1 to J1")
  expect closing_list(tab) == ["V1", "V2", "V5"] and totals(tab) == ["3", "0"]
  expect tab.texts(css(".closing small"))[0] == "If it sticks: can't isolate"
  click_pipe(tab, "College Walk, V11 to College Hill")
  expect tab.texts(css(".closing small")) == ["If it sticks: nobody else goes dry"]
}

test "a revised list says what's new" {
  tab = open_tab("/")
  tab.click("Mark stuck: V10")
  expect revision_note(tab)
    == "V10 is stuck. Now close V7 and V14. That cuts off another 3,310 people."
  expect tab.texts(css(".closing li:has(.badge) .tag")) == ["V7", "V14"]

  tab.click("Mark freed: V10")
  expect revision_note(tab)
    == "V10 is freed. Now close V10. There's no longer a need to close V7 and V14. That spares 3,310 people."

  click_place(tab, "V23")
  expect revision_note(tab) == "V23 is stuck. The closing list stays the same."
  click_pipe(tab, "Reservoir Road, V1 to J1")
  expect revision_note(tab) == "" and tab.count(css(".closing .badge")) == 0
}

test "the work order has the revised plan" {
  tab = open_tab("/")
  tab.click("Mark stuck: V6")
  tab.click("Copy the work order")
  expect tab.copied() == """
    Alderwick: burst on High Street, V9 to J3

    Valves to close: 4
    [ ] V2, North Road
    [ ] V3, North Road
    [ ] V9, High Street
    [ ] V10, High Street
    Stuck open: V6

    Without water: 6,730 people
    - Old Town, 3,200 people
    - Northgate, 2,100 people
    - Tanners Green, 870 people
    - Weavers Row, 560 people
    """
}

test "a valve that's marked shut leaves the closing list, until the burst is isolated" {
  tab = open_tab("/")
  click_pipe(tab, mill_lane)
  expect closing_list(tab) == ["V13", "V17", "V19"]
  mark(tab, "shut: V17")
  mark(tab, "stuck: V13")
  expect closing_list(tab) == ["V5", "V9", "V19"] and shut_list(tab) == ["V17"]
  expect drawn_as(tab, "close") == ["V5", "V9", "V19"] and drawn_as(tab, "shut") == ["V17"]
  expect totals(tab) == ["3", "3,370"]
  expect order_lines(tab)[6..8] == ["Already shut: V17", "Stuck open: V13"]

  for valve in ["V5", "V9", "V19"] {
    expect not tab.is_visible("The burst is isolated.")
    mark(tab, "shut: {valve}")
  }

  expect tab.is_visible("The burst is isolated.") and totals(tab) == ["0", "3,370"]
  mark(tab, "open: V9")
  expect closing_list(tab) == ["V9"] and not tab.is_visible("The burst is isolated.")
}

test "a valve that's stuck shut changes no plan, and is listed after one that's stuck open" {
  tab = open_tab("/")
  mark(tab, "shut: V6")
  click_place(tab, "V6")
  expect tab.is_visible("V6 is stuck shut. The closing list stays the same.")
  expect stuck_shut_list(tab) == ["V6"] and shut_list(tab) == []
  expect closing_list(tab) == ["V9", "V10"] and totals(tab) == ["2", "4,630"]
  mark(tab, "stuck: V9")
  expect closing_list(tab) == ["V5", "V8", "V10", "V13"] and totals(tab) == ["4", "6,380"]
  expect order_lines(tab)[7..10] == ["Stuck open: V9", "Stuck shut: V6", ""]
  expect tab.texts(css(".panel section > h3"))[1..3] == ["Stuck open", "Stuck shut"]
}

fn dry_with_reasons(tab: BrowserTab) -> List<Text> { tab.texts(css(".rows.dry :is(b, small)")) }

fn end_of_walk(tab: BrowserTab) -> Text {
  tab.click("Walk out from the burst")
  while not tab.is_visible("Finish") { tab.click("Next") }
  tab.texts(css(".walk p")).join("")
}

test "a burst isn't blamed for people who are dry behind a valve that's shut elsewhere" {
  tab = open_tab("/")
  tab.press_in(dock_road, "enter")
  mark(tab, "shut: V23")
  tab.click("Mark repaired")
  mark(tab, "stuck: V23")
  docks: List<Text> = ["The Docks", "Behind a shut valve"]

  tab.press_in("North Road, J1 to V2", "enter")
  expect closing_list(tab) == ["V1", "V2", "V5"] and dry_with_reasons(tab) == docks
  expect end_of_walk(tab) == "The burst is cut off, and nobody farther along loses supply."

  tab.press_in("College Walk, J4 to V11", "enter")
  expect dry_with_reasons(tab)
    == ["College Hill", "Farther along", "The Heights", "Farther along"] + docks
  expect totals(tab)[1] == "4,030"
  expect end_of_walk(tab).ends_with("route to College Hill and The Heights, with 3,310 people.")

  tab.press_in("High Street, V9 to J3", "enter")
  for valve in ["V6", "V9", "V10"] { mark(tab, "shut: {valve}") }
  expect dry_with_reasons(tab)[2..]
    == ["Tanners Green", "Farther along", "Weavers Row", "Farther along"] + docks
}
