import test_tabs { css, open_tab }
import ../testing/operator { closing_list, dry_list, open_dialog, totals, use_text }
import ../testing/towns { elm_village }

with test_tabs

test "the example can be used as it stands" {
  tab = open_dialog()
  tab.click("Replace with a short example")
  tab.click("Use this network")
  expect tab.is_visible("No burst is reported") and tab.count(css("dialog")) == 0
  tab.type("Report a burst", "green")
  tab.press("enter")
  expect closing_list(tab) == ["V1"] and dry_list(tab) == ["The Green", "Hilltop"]
  expect totals(tab) == ["1", "550"]
}

test "the burst stays on its pipe when the text moves that pipe down the list" {
  tab = open_dialog()
  town = tab.value("Network text")
  tab.type("Network text", "main: Link, Tanners Green, Southbank\n")
  tab.paste("Network text", town)
  tab.click("Use this network")
  expect tab.is_visible("Between V9 and J3") and closing_list(tab) == ["V6", "V9", "V10", "V16"]
}

test "a mistake is pointed out, and the text isn't lost without asking" {
  tab = open_dialog()
  tab.type("Network text", "tank: T\nmain: Elm, T, V1")
  tab.click("Use this network")
  expect tab.texts(css(".text-dialog [role=alert]")) == ["Line 2: No place is called “V1”."]
  tab.click("Cancel")
  tab.click("Keep editing")
  expect tab.value("Network text") == "tank: T\nmain: Elm, T, V1"
  tab.click("Cancel")
  tab.click("Discard")
  expect tab.count(css("dialog")) == 0 and closing_list(tab) == ["V6", "V9", "V10"]
}

test "a file can be opened and downloaded" {
  tab = open_dialog()
  tab.add_file("photo.txt", "text/plain", [0xff, 0xfe])
  tab.add_file("town.txt", "text/plain", "\u{feff}title: Tiny\ntank: T".bytes)
  tab.type(css("input[type=file]"), "photo.txt")
  expect tab.is_visible("That file isn't plain text.")
  tab.type(css("input[type=file]"), "town.txt")
  expect tab.value("Network text") == "title: Tiny\ntank: T"
  tab.click("Download")
  expect tab.downloads().map(file => file.text()) == ["title: Tiny\ntank: T"]
}

test "the burst is kept when its main is written the other way round" {
  tab = open_dialog()
  town =
    tab.value("Network text").replace("Millbrook, V9, J3, V10, J4", "J4, V10, J3, V9, Millbrook")
  tab.type("Network text", "# V6 has stuck.\n")
  tab.paste("Network text", town.replace("valve: V6,", "valve: V6, stuck,"))
  tab.click("Use this network")
  expect tab.is_visible("Between J3 and V9") and closing_list(tab) == ["V2", "V3", "V9", "V10"]
}

test "a valve that's both shut and stuck is refused at its line" {
  tab = open_tab("/")
  use_text(tab, elm_village("shut, stuck"))
  expect tab.is_visible(
    "Line 6: “stuck” means stuck open. For a valve that won't open, write “stuck shut”."
  )
}
