// Jobs in which a shut valve won't open, with answers that were worked out by hand.
import test_tabs { BrowserTab, css, open_tab }
import ./testing/operator {
  click_place, closing_list, drawn_as, dry_list, mark, order_lines, shut_list, steps_in,
  stuck_shut_list, totals,
}
import ./testing/towns { dock_road, elm_village, open_divided_town, open_village }

with test_tabs

test "restoring supply goes without a valve that's stuck shut, and comes back once it's freed" {
  tab = open_divided_town()
  expect tab.texts(css(".spare")) == ["V19 can stay open only until supply is restored."]
  mark(tab, "stuck: V22", list: ".restoring")
  for _ in 0..2 {
    expect tab.texts(css(".spare")) == ["V19 can stay open, as no water will come that way."]
    expect tab.count(css(".restoring")) == 0
    expect order_lines(tab).join("\n") == """
      Alderwick: burst on Mill Lane, V13 to J5

      Valves to close: 2
      [ ] V13, Mill Lane
      [ ] V17, Orchard Way
      Stuck shut: V22

      Without water: 3,750 people
      - Southbank, 2,300 people
      - Riverside, 1,450 people
      """
    tab.reload()
  }

  mark(tab, "freed: V22")
  expect drawn_as(tab, "shut") == ["V22"]
  expect steps_in(tab, ".restoring") == ["Close V19, Mill Lane", "Open V22, River Road"]
}

test "a valve that's stuck shut changes no plan, and is listed after one that's stuck open" {
  tab = open_tab("/")
  mark(tab, "shut: V6")
  click_place(tab, "V6")
  expect tab.is_visible("V6 is stuck shut. The closing list stays the same.")
  expect stuck_shut_list(tab) == ["V6"] and shut_list(tab) == []
  expect closing_list(tab) == ["V9", "V10"] and totals(tab) == ["2", "4,630"]
  mark(tab, "stuck: V9")
  expect closing_list(tab) == ["V5", "V8", "V10", "V13"] and totals(tab) == ["4", "6,380"]
  expect order_lines(tab)[7..10] == ["Stuck open: V9", "Stuck shut: V6", ""]
  expect tab.texts(css(".panel section > h3"))[1..3] == ["Stuck open", "Stuck shut"]
}

// Mill Lane has been repaired, with Riverside and Southbank supplied through V22 meanwhile.
fn open_repaired_town() -> BrowserTab {
  tab = open_divided_town()
  for label in ["shut: V13", "shut: V17", "shut: V19", "open: V22"] { mark(tab, label) }
  tab.click("Mark repaired")
  tab
}

test "going back to normal leaves out a valve that's stuck shut, until it's freed" {
  tab = open_repaired_town()
  mark(tab, "stuck: V17")
  expect order_lines(tab).join("\n") == """
    Alderwick: back to normal

    [ ] Open V13, Mill Lane
    [ ] Open V19, Mill Lane
    [ ] Close V22, River Road
    Stuck shut: V17

    Without water: 0 people
    """
  for label in ["open: V13", "open: V19", "shut: V22"] { mark(tab, label) }
  expect tab.count(css(".normal")) == 0 and stuck_shut_list(tab) == ["V17"]
  mark(tab, "freed: V17")
  expect steps_in(tab, ".normal") == ["Open V17, Orchard Way"]
}

test "going back to normal doesn't close the only way round a valve that's stuck shut" {
  tab = open_repaired_town()
  mark(tab, "stuck: V19")
  warning = "Leave V22 open for now, or Riverside and Southbank would be cut off behind a valve that's stuck shut."
  expect order_lines(tab)[2..] == [
    "[ ] Open V13, Mill Lane",
    "[ ] Open V17, Orchard Way",
    warning,
    "Stuck shut: V19",
    "",
    "Without water: 0 people",
  ]
  for label in ["open: V13", "open: V17"] { mark(tab, label) }
  expect steps_in(tab, ".normal") == [] and tab.is_visible(warning)
  mark(tab, "freed: V19")
  expect steps_in(tab, ".normal") == ["Open V19, Mill Lane", "Close V22, River Road"]
  expect not tab.is_visible(warning)
}

// Mill Lane has been repaired with V22 still shut, and now V19 won't open.
fn open_stranded_town() -> BrowserTab {
  tab = open_divided_town()
  for valve in ["V13", "V17", "V19"] { mark(tab, "shut: {valve}") }
  tab.click("Mark repaired")
  mark(tab, "stuck: V19")
  tab
}

test "going back to normal opens the way round a valve that's stuck shut, until that's freed" {
  tab = open_stranded_town()
  expect order_lines(tab)[2..] == [
    "[ ] Open V13, Mill Lane",
    "[ ] Open V17, Orchard Way",
    "[ ] Open V22, River Road",
    "Stuck shut: V19",
    "",
    "Without water: 3,750 people",
    "- Southbank, 2,300 people",
    "- Riverside, 1,450 people",
  ]
  expect tab.texts(css(".steps .tag")) == ["V13", "V17", "V22"]
  expect tab.count(css(".still-dry")) == 0
  for valve in ["V13", "V17", "V22"] { mark(tab, "open: {valve}") }
  expect steps_in(tab, ".normal") == [] and tab.is_visible("Without water: 0 people")
  expect tab.has_text(css(".held-open"), "Leave V22 open for now, or Riverside and Southbank would")
  mark(tab, "freed: V19")
  expect steps_in(tab, ".normal") == ["Open V19, Mill Lane", "Close V22, River Road"]
}

test "if the way round is stuck too, those who will still be dry are named" {
  tab = open_stranded_town()
  click_place(tab, "V22")
  expect steps_in(tab, ".normal") == ["Open V13, Mill Lane", "Open V17, Orchard Way"]
  warning = "Still dry after the last step: Southbank and Riverside"
  expect tab.texts(css(".still-dry")) == [warning] and order_lines(tab).last() == warning
}

test "people who are dry behind the last shut valve are still listed once it's stuck" {
  tab = open_tab("/")
  tab.press_in(dock_road, "enter")
  mark(tab, "shut: V23")
  tab.click("Mark repaired")
  mark(tab, "stuck: V23")
  expect steps_in(tab, ".normal") == [] and tab.texts(css(".normal .dry b")) == ["The Docks"]
  expect order_lines(tab)[2..] == [
    "Stuck shut: V23",
    "",
    "Without water: 720 people",
    "- The Docks, 720 people",
    "Still dry after the last step: The Docks",
  ]
}

fn dry_rows(tab: BrowserTab) -> List<Text> { tab.texts(css(".rows.dry :is(b, small)")) }

fn end_of_walk(tab: BrowserTab) -> Text {
  tab.click("Walk out from the burst")
  while not tab.is_visible("Finish") { tab.click("Next") }
  tab.texts(css(".walk p")).join("")
}

test "a burst isn't blamed for people who are dry behind a valve that's shut elsewhere" {
  tab = open_tab("/")
  tab.press_in(dock_road, "enter")
  mark(tab, "shut: V23")
  tab.click("Mark repaired")
  mark(tab, "stuck: V23")
  docks: List<Text> = ["The Docks", "Behind a shut valve"]

  tab.press_in("North Road, J1 to V2", "enter")
  expect closing_list(tab) == ["V1", "V2", "V5"] and dry_rows(tab) == docks
  expect end_of_walk(tab) == "The burst is cut off, and nobody farther along loses supply."

  tab.press_in("College Walk, J4 to V11", "enter")
  expect dry_rows(tab) == ["College Hill", "Farther along", "The Heights", "Farther along"] + docks
  expect totals(tab)[1] == "4,030"
  expect end_of_walk(tab).ends_with("route to College Hill and The Heights, with 3,310 people.")

  tab.press_in("High Street, V9 to J3", "enter")
  for valve in ["V6", "V9", "V10"] { mark(tab, "shut: {valve}") }
  expect dry_rows(tab)[2..]
    == ["Tanners Green", "Farther along", "Weavers Row", "Farther along"] + docks
}

test "supply is restored by another shut valve, unless that's stuck too" {
  is_stuck_too = each(false, true)
  text = elm_village("stuck shut")
  tab = open_village(
    if is_stuck_too { text.replace("normally shut", "normally shut, stuck shut") } else { text }
  )
  expect closing_list(tab) == ["V1"] and dry_list(tab) == ["Elms"]
  if is_stuck_too {
    expect tab.count(css(".restoring")) == 0 and order_lines(tab).has("Stuck shut: V3 and V4")
  } else {
    expect steps_in(tab, ".restoring") == ["Close V2, Elm Road", "Open V3, Back Lane"]
  }
}
