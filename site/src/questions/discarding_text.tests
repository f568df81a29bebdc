// When the page asks before text that's been typed is thrown away.
import test_tabs { BrowserTab, css, wait }
import ../testing/operator { open_dialog }

with test_tabs

test "a look at the example doesn't wipe what's been typed" {
  tab = open_dialog()
  tab.type("Network text", "tank: Mine")
  tab.click("Replace with a short example")
  expect tab.value("Network text") == "tank: Mine"
}

type WayOut = cancel | escape | example | file | reload

// Returns whether the page, or the browser, asked first.
fn is_asked_on(tab: BrowserTab, way: WayOut) -> Bool {
  tab.add_file("town.txt", "text/plain", "tank: Filed".bytes)
  match way {
    :cancel => tab.click("Cancel")
    :escape => tab.press_in("Cancel", "escape")
    :example => tab.click("Replace with a short example")
    :file => tab.type(css("input[type=file]"), "town.txt")
    :reload => tab.reload()
  }

  tab.is_visible("Discard this text?") or tab.browser_messages() == ["Leave site?"]
}

test "every way to lose the text asks first, just when something has been typed" {
  (way, has_typed) = (each(WayOut.all), each(false, true))
  tab = open_dialog()
  if has_typed { tab.type("Network text", "tank: Mine") }
  expect is_asked_on(tab, way) == has_typed
  if not has_typed or way == :reload { return }

  tab.click("Keep editing")
  expect tab.value("Network text") == "tank: Mine"
  wait(1s)
  expect is_asked_on(tab, way)
  tab.click("Discard")
  match way {
    :example => expect tab.value("Network text").starts_with("title: Elm Village")
    :file => expect tab.value("Network text") == "tank: Filed"
    else => expect tab.count(css("dialog")) == 0
  }
}
