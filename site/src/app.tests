import test_tabs { css, open_tab, wait }
import ./testing/operator {
  choose, click_pipe, click_place, closing_list, drawn_as, dry_list, mark, order_lines,
  revision_note, shut_list, totals,
}

with test_tabs

test "the page opens on a burst, with its closing list and everyone who goes dry" {
  tab = open_tab("/")
  expect tab.is_visible("Burst on High Street") and tab.is_visible("Between V9 and J3")
  expect closing_list(tab) == ["V6", "V9", "V10"]
  expect tab.texts(css(".closing .where")) == ["Church Street", "High Street", "High Street"]
  expect tab.is_visible("V16 can stay open, as no water will come that way.")
  expect dry_list(tab) == ["Old Town", "Tanners Green", "Weavers Row"]
  expect tab.texts(css(".rows.dry small")) == ["Beside the burst", "Farther along", "Farther along"]
  expect tab.texts(css(".rows.dry .number")) == ["3,200", "870", "560"]
  expect totals(tab) == ["3", "4,630"]
}

test "the example in README.md runs as shown" {
  tab = open_tab("/")
  if each(false, true) { choose(tab, "Open the sample town") }
  tab.type("Report a burst", "mill lane v13 j5")
  tab.press("enter")
  expect closing_list(tab) == ["V13", "V17", "V19"] and totals(tab) == ["3", "0"]
  mark(tab, "shut: V17")
  expect shut_list(tab) == ["V17"]
  mark(tab, "stuck: V13")
  expect revision_note(tab)
    == "V13 is stuck. Now close V5 and V9. That cuts off another 3,370 people."
  expect order_lines(tab).join("\n") == """
    Alderwick: burst on Mill Lane, V13 to J5

    Valves to close: 3
    [ ] V5, Mill Lane
    [ ] V9, High Street
    [ ] V19, Mill Lane
    Already shut: V17
    Stuck open: V13

    Without water: 3,370 people
    - Millbrook, 1,750 people
    - Westfield, 980 people
    - Orchard End, 640 people
    """

  for valve in ["V5", "V9", "V19"] { mark(tab, "shut: {valve}") }
  expect tab.is_visible("The burst is isolated.")
  tab.click("Mark repaired")
  expect tab.texts(css(".normal .tag")) == ["V5", "V9", "V17", "V19"]
}

test "a stuck valve widens the boundary, and freeing it narrows it again" {
  tab = open_tab("/")
  tab.click("Mark stuck: V10")
  expect closing_list(tab) == ["V6", "V7", "V9", "V14"]
  expect dry_list(tab)
    == ["Old Town", "College Hill", "Tanners Green", "Weavers Row", "The Heights"]
  expect totals(tab) == ["4", "7,940"]
  expect drawn_as(tab, "stuck_open") == ["V10"]
    and tab.texts(css(".rows.stuck-open .tag")) == ["V10"]
  tab.click("Mark freed: V10")
  expect closing_list(tab) == ["V6", "V9", "V10"] and drawn_as(tab, "stuck_open") == []
}

test "stuck valves all the way to the tank make isolation impossible" {
  tab = open_tab("/")
  for valve in ["V10", "V7", "V4"] { click_place(tab, valve) }
  expect tab.is_visible("Isolation is impossible")
  expect tab.has_text(
    css(".impossible"),
    "Water from Beacon Tank gets to the burst through V4, V7 and V10",
  )
  expect tab.is_visible("Beacon Tank → V4 → J2 → V7 → J4 → V10 → J3 → burst")
  expect closing_list(tab) == [] and drawn_as(tab, "close") == [] and dry_list(tab) == []
  expect tab.count(css(".pipe[data-look=leaking]")) == 7
  click_place(tab, "V4")
  expect closing_list(tab) == ["V3", "V4", "V6", "V9", "V14"]
}

test "a click on a pipe moves the burst, and a repair restores everyone" {
  tab = open_tab("/")
  click_pipe(tab, "Dock Road, V23 to The Docks")
  expect closing_list(tab) == ["V23"] and dry_list(tab) == ["The Docks"]
  click_pipe(tab, "Beacon Lane, V4 to Beacon Tank")
  expect tab.has_text(css(".impossible"), "There is no valve between Beacon Tank and the burst.")
  tab.click("Mark repaired")
  expect tab.is_visible("No burst is reported") and tab.count(css(".burst")) == 0
  expect tab.count(css(".place[data-kind=neighborhood][data-look=supplied]")) == 13
}

test "every mode fits a phone" {
  tab = open_tab("/")
  tab.resize(360, 740)
  for mode in ["Weak spots", "Edit network", "Isolate"] {
    tab.click(mode)
    expect not tab.overflows_horizontally(css("html"))
      and not tab.overflows_horizontally(css(".panel"))
  }
}

test "the page stands up to random use" {
  set_time_limit(120s)
  open_tab("/").run_random_steps(60)
}

test "at 1440 by 900, messages keep off the panel and the map's key" {
  tab = open_tab("/")
  tab.resize(1440, 900)
  tab.click("Copy the work order")
  choose(tab, "Invent a town")
  wait(1s)
  expect tab.is_visible("The work order is copied.") and tab.count(css(".toast")) == 2
  (panel, key) = (tab.bounding_box(css("aside")), tab.bounding_box(css(".legend")))
  for toast in tab.bounding_boxes(css(".toast")) {
    expect 0.0 <= toast.x and toast.x + toast.width <= panel.x and toast.y + toast.height <= key.y
  }
}
