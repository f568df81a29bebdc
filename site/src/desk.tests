import json
import test_tabs { css, open_tab }
import ./testing/operator { closing_list, drawn_as, mark, positions_of, shut_list, stuck_shut_list }
import ./testing/sketches { position_of }

with test_tabs

test "changes can be undone and redone, by button or by key" {
  tab = open_tab("/")
  expect tab.is_disabled("Undo")
  tab.click("Mark stuck: V6")
  tab.click("Mark repaired")
  tab.click("Undo")
  expect closing_list(tab) == ["V2", "V3", "V9", "V10"]
  tab.press("ctrl+z")
  expect closing_list(tab) == ["V6", "V9", "V10"] and tab.is_disabled("Undo")
  tab.press("ctrl+shift+z")
  expect drawn_as(tab, "stuck_open") == ["V6"]
  tab.click("Mark stuck: V9")
  expect tab.is_disabled("Redo")
}

test "stuck valves outlast a reload, and so does an undo" {
  tab = open_tab("/")
  tab.click("Mark stuck: V6")
  tab.click("Mark stuck: V9")
  tab.click("Undo")
  tab.reload()
  expect closing_list(tab) == ["V2", "V3", "V9", "V10"]
}

test "two tabs share their stuck valves, and neither can undo the other's" {
  (one, other) = (open_tab("/"), open_tab("/"))
  one.click("Mark stuck: V6")
  other.click("Mark stuck: V9")
  expect drawn_as(one, "stuck_open") == ["V6", "V9"]
    and drawn_as(other, "stuck_open") == ["V6", "V9"]
  expect one.is_disabled("Undo")
}

test "a stuck valve counts even if it can't be saved" {
  tab = open_tab("/")
  tab.set_storage_full(true)
  tab.click("Mark stuck: V6")
  expect closing_list(tab) == ["V2", "V3", "V9", "V10"]
}

const damage_notice =
  "The saved network couldn't be read, so this is the sample town, with none of your stuck valves."

test "a saved scenario that makes no sense gives way to the sample, and the page says so" {
  tab = open_tab("/")
  broken = each(
    `{"network":{"title":"X"},"burst":0}`,
    `{"network":{"title":"X","pipes":[{"street":"S","from":0,"to":1}]}}`,
  )
  tab.store(:local, "scenario", broken)
  tab.reload()
  expect tab.texts(css("h2")) == ["Burst on High Street"] and tab.is_visible(damage_notice)
}

test "a save that's cut short anywhere is reported, until the next change replaces it" {
  tab = open_tab("/")
  tab.click("Mark stuck: V6")
  whole = tab.stored(:local, "scenario") else panic("the mark is saved")
  tenths = each(1..=10)
  tab.store(:local, "scenario", whole.first_bytes(whole.size * tenths / 10))
  expect drawn_as(tab, "stuck_open") == ["V6"] and not tab.is_visible(damage_notice)
  tab.reload()
  expect tab.is_visible(damage_notice) == (tenths < 10)
  expect drawn_as(tab, "stuck_open") == if tenths < 10 { [] } else { ["V6"] }
  tab.click("Mark repaired")
  expect not tab.is_visible(damage_notice)
}

test "a tab that slept through another's stuck valve doesn't free it" {
  tab = open_tab("/")
  var marked = opening
  marked.set_mark(position_of(marked.network, "V6"), :stuck, true)
  tab.hide()
  tab.store(:local, "scenario", json.encode(marked), is_heard: false)
  tab.show()
  tab.click("Mark stuck: V9")
  expect drawn_as(tab, "stuck_open") == ["V6", "V9"]
}

test "a stuck valve that couldn't be saved still counts after a look at another tab" {
  tab = open_tab("/")
  if each(false, true) { tab.click("Mark stuck: V10") }
  tab.set_storage_full(true)
  tab.click("Mark stuck: V6")
  tab.hide()
  tab.show()
  expect drawn_as(tab, "stuck_open").has("V6") and not tab.is_disabled("Undo")
}

test "a shut valve's stuck mark is shared, undone and saved" {
  (tab, other) = (open_tab("/"), open_tab("/"))
  for label in ["shut: V6", "stuck: V6"] { mark(tab, label) }
  expect stuck_shut_list(other) == ["V6"]
  tab.click("Undo")
  expect stuck_shut_list(tab) == [] and shut_list(tab) == ["V6"]
  tab.click("Redo")
  tab.reload()
  expect stuck_shut_list(tab) == ["V6"] and shut_list(tab) == []
}

// The page wrote this before valves had positions.
const old_save = `{"network":{"title":"Untitled network","places":[{"name":"T","kind":"tank","at":{"x":100,"y":100}},{"name":"V1","kind":{"valve":false},"at":{"x":300,"y":100}},{"name":"V2","kind":{"valve":true},"at":{"x":500,"y":100}}],"pipes":[{"street":"Elm","from":0,"to":1},{"street":"Elm","from":1,"to":2}]},"burst":1}`

test "a network that was saved before valves had positions has them all open" {
  tab = open_tab("/")
  tab.store(:local, "scenario", old_save)
  tab.reload()
  expect closing_list(tab) == ["V1"] and drawn_as(tab, "stuck_open") == ["V2"]
  expect positions_of(tab, "V1") == (false, false) and positions_of(tab, "V2") == (false, false)
}
