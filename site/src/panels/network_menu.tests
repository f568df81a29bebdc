import test_tabs { css, open_tab }
import ../testing/operator {
  choose, click_at, click_pipe, click_place, closing_list, drawn_as, dry_list,
}

with test_tabs

test "an invented town comes with a burst, and Undo brings back the town before it" {
  tab = open_tab("/")
  tab.click("Mark stuck: V6")
  tab.click("Walk out from the burst")
  tab.click("Zoom in")
  choose(tab, "Invent a town")
  tab.click("Replace")
  expect tab.is_disabled("Zoom out")
  expect tab.has_text(css(".network-menu"), "minster") and tab.is_visible("Walk out from the burst")
  expect closing_list(tab) != [] and closing_list(tab) == drawn_as(tab, "close")
  tab.click("Undo")
  expect closing_list(tab) == ["V2", "V3", "V9", "V10"]
  choose(tab, "Open the sample town")
  tab.click("Replace")
  expect closing_list(tab) == ["V6", "V9", "V10"]
}

test "a network can be drawn from nothing" {
  tab = open_tab("/")
  choose(tab, "Draw on a blank map")
  expect tab.is_visible("There's no water yet. Add a reservoir or a tank.")
  tab.click("Reservoir")
  click_at(tab, 200, 300)
  tab.click("Neighborhood")
  click_at(tab, 800, 300)
  tab.click("Pipe")
  click_place(tab, "Reservoir 1")
  click_place(tab, "Neighborhood 1")
  tab.click("Valve")
  click_at(tab, 400, 300)
  tab.click("Isolate")
  click_pipe(tab, "New Main, V1 to Neighborhood 1")
  expect closing_list(tab) == ["V1"] and dry_list(tab) == ["Neighborhood 1"]
}
