import test_tabs { BrowserTab, css, open_tab, role }
import ../helpers {
  click_at, click_pipe, click_place, closing_list, dry_list, pipe_look, position, totals,
}

with test_tabs

fn open_editor() -> BrowserTab {
  tab = open_tab("/")
  tab.resize(1440, 900)
  tab.click("Edit network")
  tab
}

test "a new valve spares a neighborhood" {
  tab = open_editor()
  tab.click("Valve")
  click_at(tab, 560, 324)
  expect position(tab, "V24") == "translate(560 320)"
  tab.click("Isolate")
  expect closing_list(tab) == ["V9", "V24"] and totals(tab) == ["2", "0"]
}

test "a new pipe gives the places farther along another route" {
  tab = open_editor()
  tab.click("Pipe")
  click_place(tab, "Tanners Green")
  click_at(tab, 760, 680)
  click_place(tab, "Southbank")
  click_place(tab, "Southbank")
  expect tab.count(css(".selected")) == 0
  expect pipe_look(tab, "New Main, J8 to Southbank") == "flowing_back"
  tab.click("Isolate")
  expect closing_list(tab) == ["V6", "V9", "V10", "V16"] and dry_list(tab) == ["Old Town"]
}

test "a pipe that's already there is refused" {
  tab = open_editor()
  tab.click("Pipe")
  click_place(tab, "V9")
  click_place(tab, "J3")
  expect tab.is_visible("A pipe already joins those two.") and tab.is_disabled("Undo")
}

test "a neighborhood with no pipe is dry, with the name and people that it was given" {
  tab = open_editor()
  tab.click("Neighborhood")
  click_at(tab, 110, 720)
  tab.type("Name", "Old town")
  tab.press("enter")
  expect tab.texts(role(:alert)) == ["There's already a place called “Old town”."]
  tab.type("Name", "Newtown")
  tab.type("People", "lots")
  tab.press("enter")
  expect tab.texts(role(:alert)) == ["Give a whole number from 0 to 10,000,000."]
  tab.type("People", "1,005")
  tab.press("enter")
  expect tab.is_visible("No pipe brings water to Newtown.")
  tab.click("Isolate")
  expect dry_list(tab).last() == "Newtown" and tab.is_visible("Had no supply before")
  expect totals(tab) == ["3", "5,635"]
}

test "a name that's left half typed goes to its own place" {
  tab = open_editor()
  click_place(tab, "V9")
  tab.type("Name", "West gate")
  click_place(tab, "V10")
  expect tab.value("Name") == "V10" and position(tab, "West gate") == "translate(445 320)"
}

test "removing a valve keeps the burst, and Undo drops the selection" {
  tab = open_editor()
  click_place(tab, "V9")
  tab.press("delete")
  click_place(tab, "V10")
  tab.click("Undo")
  expect tab.count(css(".inspector")) == 0
  tab.click("Redo")
  tab.click("Isolate")
  expect tab.is_visible("Between Millbrook and J3")
  expect closing_list(tab) == ["V5", "V6", "V8", "V10", "V13"]
}

test "a pipe can be renamed, and removing the burst pipe clears the burst" {
  tab = open_editor()
  click_pipe(tab, "High Street, V9 to J3")
  tab.type("Street", "Broadway")
  tab.press("backspace")
  tab.click("Isolate")
  expect tab.is_visible("Burst on Broadwa")
  tab.click("Edit network")
  click_pipe(tab, "Broadwa, V9 to J3")
  tab.click("Remove")
  tab.click("Isolate")
  expect tab.is_visible("No burst is reported")
}
