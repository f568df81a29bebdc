import test_tabs { css, open_tab, wait }
import ../testing/operator {
  choose, click_at, click_pipe, click_place, drawn_as, open_editor, position, positions_of,
  question, select_valve, totals,
}

with test_tabs

test "a refused head count isn't dropped without a word on the way back to the plan" {
  tab = open_editor()
  click_place(tab, "Old Town")
  tab.type("People", "9 000")
  tab.click("Isolate")
  expect totals(tab) == ["3", "4,630"]
  expect tab.is_visible("“9 000” wasn't saved. Give a whole number from 0 to 10,000,000.")
}

type Exit = other_place | ground | other_tool | other_mode

test "whichever click leaves a field, its text is saved or the page says that it wasn't" {
  set_time_limit(120s)
  exit = each(Exit.all)
  tab = open_editor()
  for (field, typed, is_valid) in [
    ("Name", "V1", false),
    ("People", "many", false),
    ("Street", "Elm, North", false),
    ("People", "9000", true),
  ] {
    tab.click("Edit network")
    tab.click("Select")
    if field == "Street" {
      click_pipe(tab, "High Street, V9 to J3")
    } else {
      click_place(tab, "Old Town")
    }

    tab.type(field, typed)
    match exit {
      :other_place => click_place(tab, "V10")
      :ground => click_at(tab, 700, 430)
      :other_tool => tab.click("Valve")
      :other_mode => tab.click("Isolate")
    }

    expect tab.has_text(css("body"), "“{typed}” wasn't saved.") == not is_valid
    expect tab.is_disabled("Undo") == not is_valid
  }
}

test "a name that's left half typed goes to its own place" {
  tab = open_editor()
  click_place(tab, "V9")
  tab.type("Name", "West gate")
  click_place(tab, "V10")
  expect tab.value("Name") == "V10" and position(tab, "West gate") == "translate(445 320)"
}

test "each position is set by itself, and is shared, undone, saved and counted as work" {
  set_time_limit(120s)
  (switch, set) = each(("Shut now", (true, false)), ("Normally shut", (false, true)))
  (tab, other) = (open_tab("/"), open_tab("/"))
  select_valve(tab, "V22")
  tab.click(switch)
  expect positions_of(tab, "V22") == set and positions_of(other, "V22") == set
  tab.click("Undo")
  expect positions_of(tab, "V22") == (false, false) and tab.is_disabled("Undo")
  tab.click("Redo")
  tab.reload()
  expect positions_of(tab, "V22") == set and positions_of(tab, "V21") == (false, false)
  choose(tab, "Invent a town")
  expect question(tab).contains("Alderwick would go")
}

test "a stuck valve can't be opened or shut until it's freed, which leaves it as it was" {
  is_shut = each(false, true)
  tab = open_tab("/")
  select_valve(tab, "V22")
  if is_shut { tab.click("Shut now") }
  switch = if is_shut { "Stuck shut" } else { "Stuck open" }
  tab.click(switch)
  expect tab.is_disabled("Shut now") and not tab.is_disabled("Normally shut")
  expect drawn_as(tab, if is_shut { "stuck_shut" } else { "stuck_open" }) == ["V22"]
  wait(1s)
  tab.click(switch)
  expect not tab.is_disabled("Shut now") and tab.is_checked("Shut now") == is_shut
}
