// Every control that marks a valve is a toggle, so a press that counted twice would undo itself.
import test_tabs { BrowserTab, css, open_blank_tab, open_tab, wait }
import ./testing/operator { click_place, drawn_as, mark }

with test_tabs

type Control = on_list | on_map | on_survey_map | in_walk | in_editor
type Press = click | double_click | double_tap | key | held_key

// Brings up a control that marks V6, and returns it.
fn reach(tab: BrowserTab, control: Control, is_stuck: Bool, is_shut: Bool = false) -> Text {
  match control {
    :on_list => if is_stuck { "Mark freed: V6" } else { "Mark stuck: V6" }
    :on_map => css(".place[data-name=V6]")
    :on_survey_map => {
      tab.click("Weak spots")
      css(".place[data-name=V6]")
    }
    :in_walk => {
      tab.click("Walk out from the burst")
      tab.click("Next")
      if is_stuck { "It's freed" } else { "It's stuck" }
    }
    :in_editor => {
      tab.click("Edit network")
      click_place(tab, "V6")
      if is_shut { "Stuck shut" } else { "Stuck open" }
    }
  }
}

// Both taps land on the same point of the screen, whatever the first has put there.
fn double_tap(tab: BrowserTab, target: Str) {
  tab.resize(1440, 1000)
  box = tab.bounding_box(target)
  for _ in 0..2 {
    tab.finger_down(css(".room"), box.x + box.width / 2.0, box.y + box.height / 2.0)
    tab.finger_up()
  }
}

// A pointer goes to `spot`, and a key to `target`.
fn make_press(tab: BrowserTab, press: Press, target: Str, spot: Str, takes_enter: Bool = true) {
  match press {
    :click => tab.click(spot)
    :double_click => tab.double_click(spot)
    :double_tap => double_tap(tab, spot)
    :key => tab.press_in(target, "space")
    :held_key => {
      key = if takes_enter { each("space", "enter") } else { "space" }
      tab.focus(target)
      tab.key_down(key)
      tab.key_repeat(key)
      tab.key_up(key)
    }
  }
}

test "however a valve is marked, that valve alone changes, and it's one step of Undo" {
  set_time_limit(120s)
  (control, press, was_stuck) = (each(Control.all), each(Press.all), each(false, true))
  tab = open_blank_tab()
  if press == :double_tap { tab.add_touch_screen() }
  tab.visit("/")
  if was_stuck { tab.click("Mark stuck: V6") }
  tab.reload()
  target = reach(tab, control, was_stuck)
  wait(1s)

  // The middle of a valve and its name is off the valve.
  spot = if control is :on_map | :on_survey_map {
    css(".place[data-name=V6] .target")
  } else {
    target
  }

  make_press(tab, press, target, spot, takes_enter: control != :in_editor)
  expect drawn_as(tab, "stuck_open") == if was_stuck { [] } else { ["V6"] }
  tab.click("Undo")
  expect tab.is_disabled("Undo")
}

test "a shut valve is marked stuck and freed by every control, once for a double click" {
  set_time_limit(120s)
  (control, was_stuck) = (each(Control.all), each(false, true))
  tab = open_tab("/")
  mark(tab, "shut: V6")
  if was_stuck { mark(tab, "stuck: V6") }
  target = reach(tab, control, was_stuck, is_shut: true)
  wait(1s)
  tab.double_click(
    if control is :on_map | :on_survey_map { css(".place[data-name=V6] .target") } else { target }
  )
  expect drawn_as(tab, if was_stuck { "shut" } else { "stuck_shut" }) == ["V6"]
}

test "however a valve is marked shut or open, that valve alone moves, as one step of Undo" {
  set_time_limit(120s)
  (press, was_shut) = (each(Press.all), each(false, true))
  tab = open_blank_tab()
  if press == :double_tap { tab.add_touch_screen() }
  tab.visit("/")
  if was_shut {
    for valve in ["V6", "V9", "V10"] { mark(tab, "shut: {valve}") }
  }

  tab.reload()
  target = if was_shut { "Mark open: V6" } else { "Mark shut: V6" }
  make_press(tab, press, target, target)
  expect drawn_as(tab, "shut") == if was_shut { ["V9", "V10"] } else { ["V6"] }
  expect drawn_as(tab, "stuck_open") == []
  tab.click("Undo")
  expect tab.is_disabled("Undo")
}

test "a later tap frees the valve again, and a quick one on another valve counts" {
  tab = open_blank_tab()
  tab.add_touch_screen()
  tab.visit("/")
  for valve in ["V6", "V9"] { tab.tap(css(".place[data-name={valve}] .target")) }
  wait(1s)
  tab.tap(css(".place[data-name=V9] .target"))
  expect drawn_as(tab, "stuck_open") == ["V6"]
}

test "a double click or tap zooms the map on a neighborhood, but not on a valve" {
  set_time_limit(120s)
  (mode, is_touch) = (each("Isolate", "Weak spots", "Edit network"), each(false, true))
  tab = open_blank_tab()
  if is_touch { tab.add_touch_screen() }
  tab.visit("/")
  tab.click(mode)
  for (name, zooms) in [("V6", false), ("Northgate", mode != "Edit network")] {
    wait(1s)
    target = css(".place[data-name={name}] .target")
    if is_touch { double_tap(tab, target) } else { tab.double_click(target) }
    wait(1s)
    expect tab.is_disabled("Zoom out") == not zooms
  }
}

test "the map can still be dragged by a valve" {
  tab = open_tab("/")
  tab.resize(1440, 900)
  tab.click("Zoom in")
  wait(1s)
  before = tab.bounding_box(css(".ground")).y
  tab.drag(css(".place[data-name=V16] .target"), css(".place[data-name='Old Town'] .target"))
  expect tab.bounding_box(css(".ground")).y < before - 50.0
}

test "a double click marks only one valve" {
  tab = open_tab("/")
  tab.double_click("Mark stuck: V9")
  expect drawn_as(tab, "stuck_open") == ["V9"]
}
