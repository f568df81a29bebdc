// Follows a job from shutting to reopening, with answers that were worked out by hand.
import test_tabs { BrowserTab, css, open_tab }
import ./helpers {
  click_pipe, click_place, closing_list, drawn_as, mark, order_lines, shut_list, totals,
}

with test_tabs

const isolated = "The burst is isolated."
const mill_lane = "Mill Lane, V13 to J5"

test "a valve that's marked shut leaves the closing list, until the burst is isolated" {
  tab = open_tab("/")
  click_pipe(tab, mill_lane)
  expect closing_list(tab) == ["V13", "V17", "V19"]
  mark(tab, "shut: V17")
  mark(tab, "stuck: V13")
  expect closing_list(tab) == ["V5", "V9", "V19"] and shut_list(tab) == ["V17"]
  expect drawn_as(tab, "close") == ["V5", "V9", "V19"] and drawn_as(tab, "shut") == ["V17"]
  expect totals(tab) == ["3", "3,370"]
  expect order_lines(tab)[6..8] == ["Already shut: V17", "Stuck open: V13"]

  for valve in ["V5", "V9", "V19"] {
    expect not tab.is_visible(isolated)
    mark(tab, "shut: {valve}")
  }

  expect tab.is_visible(isolated) and totals(tab) == ["0", "3,370"]
  mark(tab, "open: V9")
  expect closing_list(tab) == ["V9"] and not tab.is_visible(isolated)
}

test "a valve can be marked shut before the source is stopped" {
  tab = open_tab("/")
  click_place(tab, "V1")
  click_pipe(tab, "Reservoir Road, V1 to J1")
  expect tab.is_visible("Once Highmoor Reservoir is stopped")
  mark(tab, "shut: V5", list: ".shutdown")
  expect tab.is_visible("Isolation is impossible") and shut_list(tab) == ["V5"]
  expect tab.texts(css(".shutdown .tag")) == ["V2"]
  expect order_lines(tab)[2..] == [
    "ISOLATION IS IMPOSSIBLE. No working valve cuts off Highmoor Reservoir.",
    "Already shut: V5",
    "Stuck open: V1",
    "",
    "Without water: 0 people",
    "",
    "Once Highmoor Reservoir is stopped, valves to close: 1",
    "[ ] V2, North Road",
    "Without water then: 0 people",
  ]
}
