// Follows a job from shutting to reopening, with answers that were worked out by hand.
import test_tabs { BrowserTab, css, open_tab }
import ./testing/operator {
  click_pipe, click_place, closing_list, drawn_as, dry_list, mark, order_lines, shut_list, steps_in,
  totals, use_text,
}
import ./testing/towns { elm_village, mill_lane, open_divided_town, open_village }

with test_tabs

const isolated = "The burst is isolated."

test "a valve that's marked shut leaves the closing list, until the burst is isolated" {
  tab = open_tab("/")
  click_pipe(tab, mill_lane)
  expect closing_list(tab) == ["V13", "V17", "V19"]
  mark(tab, "shut: V17")
  mark(tab, "stuck: V13")
  expect closing_list(tab) == ["V5", "V9", "V19"] and shut_list(tab) == ["V17"]
  expect drawn_as(tab, "close") == ["V5", "V9", "V19"] and drawn_as(tab, "shut") == ["V17"]
  expect totals(tab) == ["3", "3,370"]
  expect order_lines(tab)[6..8] == ["Already shut: V17", "Stuck open: V13"]

  for valve in ["V5", "V9", "V19"] {
    expect not tab.is_visible(isolated)
    mark(tab, "shut: {valve}")
  }

  expect tab.is_visible(isolated) and totals(tab) == ["0", "3,370"]
  mark(tab, "open: V9")
  expect closing_list(tab) == ["V9"] and not tab.is_visible(isolated)
}

test "going back to normal leaves a stuck valve alone, and says who is still dry" {
  tab = open_tab("/")
  click_pipe(tab, mill_lane)
  for label in ["shut: V17", "stuck: V13", "shut: V5", "shut: V9", "shut: V19"] { mark(tab, label) }
  tab.click("Mark repaired")
  expect steps_in(tab, ".normal") == [
    "Open V5, Mill Lane",
    "Open V9, High Street",
    "Open V17, Orchard Way",
    "Open V19, Mill Lane",
  ]
  expect tab.texts(css(".normal .dry b")) == ["Millbrook", "Westfield", "Orchard End"]
  mark(tab, "open: V5")
  expect tab.texts(css(".normal .dry b")) == [] and tab.is_visible("Without water: 0 people")
}

test "a valve can be marked shut before the source is stopped" {
  tab = open_tab("/")
  click_place(tab, "V1")
  click_pipe(tab, "Reservoir Road, V1 to J1")
  expect tab.is_visible("Once Highmoor Reservoir is stopped")
  mark(tab, "shut: V5", list: ".shutdown")
  expect tab.is_visible("Isolation is impossible") and shut_list(tab) == ["V5"]
  expect tab.texts(css(".shutdown .tag")) == ["V2"] and tab.count(css(".restoring")) == 0
  expect order_lines(tab)[2..] == [
    "ISOLATION IS IMPOSSIBLE. No working valve cuts off Highmoor Reservoir.",
    "Already shut: V5",
    "Stuck open: V1",
    "",
    "Without water: 0 people",
    "",
    "Once Highmoor Reservoir is stopped, valves to close: 1",
    "[ ] V2, North Road",
    "Without water then: 0 people",
  ]
}

fn restoring(tab: BrowserTab) -> List<Text> { steps_in(tab, ".restoring") }
fn back_list(tab: BrowserTab) -> List<Text> { tab.texts(css(".back b")) }

test "a valve that's kept shut is no supply, and the order says how to restore one through it" {
  tab = open_divided_town()
  expect closing_list(tab) == ["V13", "V17"] and totals(tab) == ["2", "3,750"]
  tab.click("Weak spots")
  row = tab.texts(css("tbody small")).find("V13 and V17") else panic("the section has a row")
  expect tab.texts(css("tbody td:nth-child(2)"))[row] == "2"
  expect tab.texts(css("tbody td:nth-child(3)"))[row] == "3,750"
  tab.click("Isolate")
  mark(tab, "shut: V13")
  expect order_lines(tab).join("\n") == """
    Alderwick: burst on Mill Lane, V13 to J5

    Valves to close: 1
    [ ] V17, Orchard Way
    Already shut: V13

    Without water: 3,750 people
    - Southbank, 2,300 people
    - Riverside, 1,450 people

    To restore supply, once the burst is isolated:
    [ ] Close V19, Mill Lane
    [ ] Open V22, River Road
    Back in supply: 3,750 people
    - Southbank, 2,300 people
    - Riverside, 1,450 people
    """
}

test "a valve that's opened too early puts another on the closing list, and all go back after" {
  tab = open_divided_town()
  for valve in ["V13", "V17"] { mark(tab, "shut: {valve}") }
  expect tab.is_visible(isolated)
  mark(tab, "open: V22")
  expect not tab.is_visible(isolated) and closing_list(tab) == ["V19"]
  expect dry_list(tab) == [] and tab.count(css(".restoring")) == 0
  mark(tab, "shut: V19")
  expect tab.is_visible(isolated)

  tab.reload()
  tab.click("Mark repaired")
  expect order_lines(tab).join("\n") == """
    Alderwick: back to normal

    [ ] Open V13, Mill Lane
    [ ] Open V17, Orchard Way
    [ ] Open V19, Mill Lane
    [ ] Close V22, River Road

    Without water: 0 people
    """
  for label in ["open: V13", "open: V17", "open: V19", "shut: V22"] { mark(tab, label) }
  expect tab.count(css(".normal")) == 0 and drawn_as(tab, "shut") == ["V22"]
}

test "a stuck valve among the restoring steps brings back fewer, or nobody" {
  tab = open_divided_town()
  mark(tab, "shut: V13")
  mark(tab, "stuck: V19")
  expect closing_list(tab) == ["V17"]
  expect order_lines(tab)[4..6] == ["Already shut: V13", "Stuck open: V19"]
  expect restoring(tab) == ["Close V21, River Road", "Open V22, River Road"]
  expect back_list(tab) == ["Southbank"] and tab.is_visible("Back in supply: 2,300 people")
  mark(tab, "stuck: V21")
  expect tab.count(css(".restoring")) == 0 and shut_list(tab) == ["V13", "V22"]
}

// New Estate is behind a valve that's kept shut, and so has never had supply.
const new_estate = """
  valve: V5, normally shut
  neighborhood: New Estate, 50 people
  main: New Road, Lake, V5, New Estate
  """

test "supply is restored by a normally open valve if it can be, and only to those who had it" {
  (v4, opened, shut_lines) =
    each(("shut", "V4, Mill Lane", 1), ("normally shut", "V3, Back Lane", 0))
  tab = open_village("{elm_village(v4)}\n{new_estate}")
  expect closing_list(tab) == ["V1"] and shut_list(tab) == List.filled(shut_lines, Text("V4"))
  expect dry_list(tab) == ["Elms", "New Estate"]
  expect restoring(tab) == ["Close V2, Elm Road", "Open {opened}"] and back_list(tab) == ["Elms"]

  order = order_lines(tab)
  expect order.has("- New Estate, 50 people (had no supply before)")
  expect order.count(line => line.starts_with("Already shut")) == shut_lines
}

test "a valve that's both shut and stuck is refused at its line" {
  tab = open_tab("/")
  use_text(tab, elm_village("shut, stuck"))
  expect tab.is_visible(
    "Line 6: “stuck” means stuck open. For a valve that won't open, write “stuck shut”."
  )
}

test "restoring says to close before opening, just while there's a valve to close" {
  tab = open_divided_town()
  expect tab.texts(css(".restoring .muted"))
    == ["Close before you open, or water will reach the burst."]
  for valve in ["V13", "V17", "V19"] { mark(tab, "shut: {valve}") }
  expect tab.texts(css(".restoring .muted")) == [] and restoring(tab) == ["Open V22, River Road"]
}

test "going back to normal says to open before closing, just when it has steps of both kinds" {
  was_restored = each(false, true)
  tab = open_divided_town()
  for valve in ["V13", "V17", "V19"] { mark(tab, "shut: {valve}") }
  if was_restored { mark(tab, "open: V22") }
  tab.click("Mark repaired")
  openings: List<Text> = ["Open V13, Mill Lane", "Open V17, Orchard Way", "Open V19, Mill Lane"]
  (steps, advice) = (steps_in(tab, ".normal"), tab.texts(css(".normal .muted")))
  if was_restored {
    expect steps == openings + ["Close V22, River Road"]
    expect advice == ["Open before you close, so that nobody is cut off on the way."]
  } else {
    expect steps == openings and advice == []
  }
}
