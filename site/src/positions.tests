// A valve's two positions are set, saved and guarded as its stuck mark is.
import test_tabs { BrowserTab, css, open_tab, wait }
import ./testing/operator {
  choose, click_place, closing_list, drawn_as, mark, question, shut_list, stuck_shut_list,
}

with test_tabs

fn select(tab: BrowserTab, valve: Str) {
  tab.click("Edit network")
  click_place(tab, valve)
}

// Whether the editor has a valve as shut now, and as normally shut.
fn positions(tab: BrowserTab, valve: Str) -> (Bool, Bool) {
  select(tab, valve)
  (tab.is_checked("Shut now"), tab.is_checked("Normally shut"))
}

test "each position is set by itself, and is shared, undone, saved and counted as work" {
  set_time_limit(120s)
  (switch, set) = each(("Shut now", (true, false)), ("Normally shut", (false, true)))
  (tab, other) = (open_tab("/"), open_tab("/"))
  select(tab, "V22")
  tab.click(switch)
  expect positions(tab, "V22") == set and positions(other, "V22") == set
  tab.click("Undo")
  expect positions(tab, "V22") == (false, false) and tab.is_disabled("Undo")
  tab.click("Redo")
  tab.reload()
  expect positions(tab, "V22") == set and positions(tab, "V21") == (false, false)
  choose(tab, "Invent a town")
  expect question(tab).contains("Alderwick would go")
}

test "a stuck valve can't be opened or shut until it's freed, which leaves it as it was" {
  is_shut = each(false, true)
  tab = open_tab("/")
  select(tab, "V22")
  if is_shut { tab.click("Shut now") }
  switch = if is_shut { "Stuck shut" } else { "Stuck open" }
  tab.click(switch)
  expect tab.is_disabled("Shut now") and not tab.is_disabled("Normally shut")
  expect drawn_as(tab, if is_shut { "stuck_shut" } else { "stuck" }) == ["V22"]
  wait(1s)
  tab.click(switch)
  expect not tab.is_disabled("Shut now") and tab.is_checked("Shut now") == is_shut
}

test "a shut valve's stuck mark is shared, undone and saved" {
  (tab, other) = (open_tab("/"), open_tab("/"))
  for label in ["shut: V6", "stuck: V6"] { mark(tab, label) }
  expect stuck_shut_list(other) == ["V6"]
  tab.click("Undo")
  expect stuck_shut_list(tab) == [] and shut_list(tab) == ["V6"]
  tab.click("Redo")
  tab.reload()
  expect stuck_shut_list(tab) == ["V6"] and shut_list(tab) == []
}

// The page wrote this before valves had positions.
const old_save = `{"network":{"title":"Untitled network","places":[{"name":"T","kind":"tank","at":{"x":100,"y":100}},{"name":"V1","kind":{"valve":false},"at":{"x":300,"y":100}},{"name":"V2","kind":{"valve":true},"at":{"x":500,"y":100}}],"pipes":[{"street":"Elm","from":0,"to":1},{"street":"Elm","from":1,"to":2}]},"burst":1}`

test "a network that was saved before valves had positions has them all open" {
  tab = open_tab("/")
  tab.store(:local, "scenario", old_save)
  tab.reload()
  expect closing_list(tab) == ["V1"] and drawn_as(tab, "stuck") == ["V2"]
  expect positions(tab, "V1") == (false, false) and positions(tab, "V2") == (false, false)
}

test "the editor says who a shut valve keeps water from, and the key has each state of a valve" {
  tab = open_tab("/")
  select(tab, "V11")
  tab.click("Shut now")
  expect tab.texts(css(".panel .alert"))
    == ["Shut valves keep water from College Hill and The Heights."]
  expect drawn_as(tab, "dry") == ["College Hill", "The Heights", "V15"]
  expect tab.texts(css(".legend li"))[3..] == ["Close", "Shut", "Stuck open", "Stuck shut"]
}
