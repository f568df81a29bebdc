import test_tabs { css, open_tab }
import ./helpers { closing_list, drawn_as }

with test_tabs

test "changes can be undone and redone, by button or by key" {
  tab = open_tab("/")
  expect tab.is_disabled("Undo")
  tab.click("Mark stuck: V6")
  tab.click("Mark repaired")
  tab.click("Undo")
  expect closing_list(tab) == ["V2", "V3", "V9", "V10"]
  tab.press("ctrl+z")
  expect closing_list(tab) == ["V6", "V9", "V10"] and tab.is_disabled("Undo")
  tab.press("ctrl+shift+z")
  expect drawn_as(tab, "stuck") == ["V6"]
  tab.click("Mark stuck: V9")
  expect tab.is_disabled("Redo")
}

test "stuck valves outlast a reload, and so does an undo" {
  tab = open_tab("/")
  tab.click("Mark stuck: V6")
  tab.click("Mark stuck: V9")
  tab.click("Undo")
  tab.reload()
  expect closing_list(tab) == ["V2", "V3", "V9", "V10"]
}

test "two tabs share their stuck valves, and neither can undo the other's" {
  (one, other) = (open_tab("/"), open_tab("/"))
  one.click("Mark stuck: V6")
  other.click("Mark stuck: V9")
  expect drawn_as(one, "stuck") == ["V6", "V9"] and drawn_as(other, "stuck") == ["V6", "V9"]
  expect one.is_disabled("Undo")
}

test "a stuck valve counts even if it can't be saved" {
  tab = open_tab("/")
  tab.set_storage_full(true)
  tab.click("Mark stuck: V6")
  expect closing_list(tab) == ["V2", "V3", "V9", "V10"]
}

test "a saved scenario that makes no sense gives way to the sample" {
  tab = open_tab("/")
  broken = each(
    `{"network":{"title":"X"},"burst":0}`,
    `{"network":{"title":"X","pipes":[{"street":"S","from":0,"to":1}]}}`,
  )
  tab.store(:local, "scenario", broken)
  tab.reload()
  expect tab.texts(css("h2")) == ["Burst on High Street"]
}
