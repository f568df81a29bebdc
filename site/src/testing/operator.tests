// What an operator does on the page, and reads from it.
import json
import test_tabs { BrowserTab, css, open_blank_tab, open_tab, wait }
import ../rules/scenario { Scenario }

pub fn open_on(town: Scenario) -> BrowserTab {
  tab = open_blank_tab()
  tab.store(:local, "scenario", json.encode(town))
  tab.visit("/")
  tab
}

pub fn click_place(tab: BrowserTab, name: Str) {
  tab.click(css(".place[data-name=\"{name}\"] .target"))
}

pub fn click_pipe(tab: BrowserTab, name: Str) {
  tab.click(css(".pipe[aria-label=\"{name}\"] .target"))
}

pub fn choose(tab: BrowserTab, item: Str) {
  tab.click(css(".network-menu"))
  tab.click(item)
}

pub fn open_dialog() -> BrowserTab {
  tab = open_tab("/")
  tab.click(css(".network-menu"))
  tab.click("Type, open or download…")
  tab
}

pub fn open_editor() -> BrowserTab {
  tab = open_tab("/")
  tab.resize(1440, 900)
  tab.click("Edit network")
  tab
}

pub fn select_valve(tab: BrowserTab, valve: Str) {
  tab.click("Edit network")
  click_place(tab, valve)
}

// Whether the editor has a valve as shut now, and as normally shut.
pub fn positions_of(tab: BrowserTab, valve: Str) -> (Bool, Bool) {
  select_valve(tab, valve)
  (tab.is_checked("Shut now"), tab.is_checked("Normally shut"))
}

// The text is pasted, since typing a whole town takes most of a minute.
pub fn use_text(tab: BrowserTab, text: Str) {
  choose(tab, "Type, open or download…")
  tab.type("Network text", "")
  tab.paste("Network text", text)
  tab.click("Use this network")
}

// Presses a button in a list, such as "shut: V6". It may be where the last one was, so this
// first waits until it can't count as half of a double click.
pub fn mark(tab: BrowserTab, label: Str, list: Str = ".rows") {
  wait(1s)
  tab.click(css("{list} button[aria-label='Mark {label}']"))
}

// All that the page is asking, if anything.
pub fn question(tab: BrowserTab) -> Text { tab.texts(css(".room > dialog")).join("") }

pub fn order_lines(tab: BrowserTab) -> List<Text> {
  tab.click("Copy the work order")
  (tab.copied() else "").lines().map(line => Text(line))
}

pub fn closing_list(tab: BrowserTab) -> List<Text> { tab.texts(css(".closing .tag")) }

pub fn shut_list(tab: BrowserTab) -> List<Text> { tab.texts(css(".rows.shut .tag")) }

pub fn revision_note(tab: BrowserTab) -> Text { tab.texts(css(".revision")).join("") }

pub fn stuck_shut_list(tab: BrowserTab) -> List<Text> { tab.texts(css(".rows.stuck-shut .tag")) }

// The steps in a part of the panel, each as "Close V19, Mill Lane".
pub fn steps_in(tab: BrowserTab, part: Str) -> List<Text> {
  words = tab.texts(css("{part} .steps :is(.verb, .tag, .where)"))
  List.filled_by(words.size / 3, i => "{words[3 * i]} {words[3 * i + 1]}, {words[3 * i + 2]}")
}

pub fn dry_list(tab: BrowserTab) -> List<Text> {
  tab.texts(css("[aria-label='Dry neighborhoods'] b"))
}

pub fn totals(tab: BrowserTab) -> List<Text> { tab.texts(css(".totals dd")) }

// The names of the places that the map draws in a certain way.
pub fn drawn_as(tab: BrowserTab, look: Str) -> List<Text> {
  tab.texts(css(".place[data-look={look}] .name"))
}

pub fn pipe_look(tab: BrowserTab, name: Str) -> Text {
  tab.attribute(css(".pipe[aria-label=\"{name}\"]"), "data-look") else "none"
}

// Where a point of the map, in the map's own units, is drawn in its frame.
fn in_frame(tab: BrowserTab, x: Int, y: Int) -> (F64, F64) {
  (ground, frame) = (tab.bounding_box(css(".ground")), tab.bounding_box(css(".map")))
  scale = ground.width / 1200.0
  (ground.x - frame.x + F64(x) * scale, ground.y - frame.y + F64(y) * scale)
}

pub fn point_to(tab: BrowserTab, x: Int, y: Int) {
  (across, down) = in_frame(tab, x, y)
  tab.point_at(css(".map"), across, down)
}

pub fn tap_at(tab: BrowserTab, x: Int, y: Int) {
  (across, down) = in_frame(tab, x, y)
  tab.finger_down(css(".map"), across, down)
  tab.finger_up()
}

pub fn click_at(tab: BrowserTab, x: Int, y: Int) {
  point_to(tab, x, y)
  tab.pointer_down()
  tab.pointer_up()
}

pub fn position(tab: BrowserTab, name: Str) -> Text {
  tab.attribute(css(".place[data-name=\"{name}\"]"), "transform") else "none"
}
