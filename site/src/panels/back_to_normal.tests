// The way back to normal, once there's no burst.
import test_tabs { BrowserTab, css, open_tab }
import ../rules/scenario { Scenario }
import ../testing/operator { click_pipe, click_place, mark, order_lines, steps_in, stuck_shut_list }
import ../testing/readback { expect_page_shows, in_thirty_towns }
import ../testing/towns { dock_road, mill_lane, open_divided_town }

with test_tabs

test "going back to normal leaves a stuck valve alone, and says who is still dry" {
  tab = open_tab("/")
  click_pipe(tab, mill_lane)
  for label in ["shut: V17", "stuck: V13", "shut: V5", "shut: V9", "shut: V19"] { mark(tab, label) }
  tab.click("Mark repaired")
  expect steps_in(tab, ".normal") == [
    "Open V5, Mill Lane",
    "Open V9, High Street",
    "Open V17, Orchard Way",
    "Open V19, Mill Lane",
  ]
  expect tab.texts(css(".normal .dry b")) == ["Millbrook", "Westfield", "Orchard End"]
  mark(tab, "open: V5")
  expect tab.texts(css(".normal .dry b")) == [] and tab.is_visible("Without water: 0 people")
}

test "going back to normal says to open before closing, just when it has steps of both kinds" {
  was_restored = each(false, true)
  tab = open_divided_town()
  for valve in ["V13", "V17", "V19"] { mark(tab, "shut: {valve}") }
  if was_restored { mark(tab, "open: V22") }
  tab.click("Mark repaired")
  openings: List<Text> = ["Open V13, Mill Lane", "Open V17, Orchard Way", "Open V19, Mill Lane"]
  (steps, advice) = (steps_in(tab, ".normal"), tab.texts(css(".normal .muted")))
  if was_restored {
    expect steps == openings + ["Close V22, River Road"]
    expect advice == ["Open before you close, so that nobody is cut off on the way."]
  } else {
    expect steps == openings and advice == []
  }
}

// Mill Lane has been repaired, with Riverside and Southbank supplied through V22 meanwhile.
fn open_repaired_town() -> BrowserTab {
  tab = open_divided_town()
  for label in ["shut: V13", "shut: V17", "shut: V19", "open: V22"] { mark(tab, label) }
  tab.click("Mark repaired")
  tab
}

test "going back to normal leaves out a valve that's stuck shut, until it's freed" {
  tab = open_repaired_town()
  mark(tab, "stuck: V17")
  expect order_lines(tab).join("\n") == """
    Alderwick: back to normal

    [ ] Open V13, Mill Lane
    [ ] Open V19, Mill Lane
    [ ] Close V22, River Road
    Stuck shut: V17

    Without water: 0 people
    """
  for label in ["open: V13", "open: V19", "shut: V22"] { mark(tab, label) }
  expect tab.count(css(".normal")) == 0 and stuck_shut_list(tab) == ["V17"]
  mark(tab, "freed: V17")
  expect steps_in(tab, ".normal") == ["Open V17, Orchard Way"]
}

test "going back to normal doesn't close the only way round a valve that's stuck shut" {
  tab = open_repaired_town()
  mark(tab, "stuck: V19")
  warning = "Leave V22 open for now, or Riverside and Southbank would be cut off behind a valve that's stuck shut."
  expect order_lines(tab)[2..] == [
    "[ ] Open V13, Mill Lane",
    "[ ] Open V17, Orchard Way",
    warning,
    "Stuck shut: V19",
    "",
    "Without water: 0 people",
  ]
  for label in ["open: V13", "open: V17"] { mark(tab, label) }
  expect steps_in(tab, ".normal") == [] and tab.is_visible(warning)
  mark(tab, "freed: V19")
  expect steps_in(tab, ".normal") == ["Open V19, Mill Lane", "Close V22, River Road"]
  expect not tab.is_visible(warning)
}

// Mill Lane has been repaired with V22 still shut, and now V19 won't open.
fn open_stranded_town() -> BrowserTab {
  tab = open_divided_town()
  for valve in ["V13", "V17", "V19"] { mark(tab, "shut: {valve}") }
  tab.click("Mark repaired")
  mark(tab, "stuck: V19")
  tab
}

test "going back to normal opens the way round a valve that's stuck shut, until that's freed" {
  tab = open_stranded_town()
  expect order_lines(tab)[2..] == [
    "[ ] Open V13, Mill Lane",
    "[ ] Open V17, Orchard Way",
    "[ ] Open V22, River Road",
    "Stuck shut: V19",
    "",
    "Without water: 3,750 people",
    "- Southbank, 2,300 people",
    "- Riverside, 1,450 people",
  ]
  expect tab.texts(css(".steps .tag")) == ["V13", "V17", "V22"]
  expect tab.count(css(".still-dry")) == 0
  for valve in ["V13", "V17", "V22"] { mark(tab, "open: {valve}") }
  expect steps_in(tab, ".normal") == [] and tab.is_visible("Without water: 0 people")
  expect tab.has_text(css(".held-open"), "Leave V22 open for now, or Riverside and Southbank would")
  mark(tab, "freed: V19")
  expect steps_in(tab, ".normal") == ["Open V19, Mill Lane", "Close V22, River Road"]
}

test "if the way round is stuck too, those who will still be dry are named" {
  tab = open_stranded_town()
  click_place(tab, "V22")
  expect steps_in(tab, ".normal") == ["Open V13, Mill Lane", "Open V17, Orchard Way"]
  warning = "Still dry after the last step: Southbank and Riverside"
  expect tab.texts(css(".still-dry")) == [warning] and order_lines(tab).last() == warning
}

test "people who are dry behind the last shut valve are still listed once it's stuck" {
  tab = open_tab("/")
  tab.press_in(dock_road, "enter")
  mark(tab, "shut: V23")
  tab.click("Mark repaired")
  mark(tab, "stuck: V23")
  expect steps_in(tab, ".normal") == [] and tab.texts(css(".normal .dry b")) == ["The Docks"]
  expect order_lines(tab)[2..] == [
    "Stuck shut: V23",
    "",
    "Without water: 720 people",
    "- The Docks, 720 people",
    "Still dry after the last step: The Docks",
  ]
}

test "with no burst, the panel and the order have the whole way back to normal" {
  set_time_limit(120s)
  in_thirty_towns((tab, town) => {
    tab.click("Mark repaired")
    expect_page_shows(tab, Scenario { ..town, burst: none })
  })
}
