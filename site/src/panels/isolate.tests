import json
import test_tabs { BrowserTab, css, open_tab }
import ../rules/scenario { Scenario }
import ../testing/odd_towns { odd_town }
import ../testing/operator {
  click_pipe, click_place, closing_list, drawn_as, dry_list, mark, open_on, order_lines, totals,
  use_text,
}
import ../testing/readback { expect_page_shows }
import ../testing/sketches { sketch }

with test_tabs

fn revision_note(tab: BrowserTab) -> Text { tab.texts(css(".revision")).join("") }

test "each valve says what it would cost if it stuck" {
  tab = open_tab("/")
  expect tab.texts(css(".closing small")) == [
    "If it sticks: 2,100 more go dry",
    "If it sticks: 1,750 more go dry",
    "If it sticks: 3,310 more go dry",
  ]
  click_pipe(tab, "Reservoir Road, V1 to J1")
  expect closing_list(tab) == ["V1", "V2", "V5"] and totals(tab) == ["3", "0"]
  expect tab.texts(css(".closing small"))[0] == "If it sticks: can't isolate"
  click_pipe(tab, "College Walk, V11 to College Hill")
  expect tab.texts(css(".closing small")) == ["If it sticks: nobody else goes dry"]
}

test "a revised list says what's new" {
  tab = open_tab("/")
  tab.click("Mark stuck: V10")
  expect revision_note(tab)
    == "V10 is stuck. Now close V7 and V14. That cuts off another 3,310 people."
  expect tab.texts(css(".closing li:has(.badge) .tag")) == ["V7", "V14"]

  tab.click("Mark freed: V10")
  expect revision_note(tab)
    == "V10 is freed. Now close V10. There's no longer a need to close V7 and V14. That spares 3,310 people."

  click_place(tab, "V23")
  expect revision_note(tab) == "V23 is stuck. The closing list stays the same."
  click_pipe(tab, "Reservoir Road, V1 to J1")
  expect revision_note(tab) == "" and tab.count(css(".closing .badge")) == 0
}

test "a double click marks only one valve" {
  tab = open_tab("/")
  tab.double_click("Mark stuck: V9")
  expect drawn_as(tab, "stuck") == ["V9"]
}

test "the work order has the revised plan" {
  tab = open_tab("/")
  tab.click("Mark stuck: V6")
  tab.click("Copy the work order")
  expect tab.copied() == """
    Alderwick: burst on High Street, V9 to J3

    Valves to close: 4
    [ ] V2, North Road
    [ ] V3, North Road
    [ ] V9, High Street
    [ ] V10, High Street
    Stuck open: V6

    Without water: 6,730 people
    - Old Town, 3,200 people
    - Northgate, 2,100 people
    - Tanners Green, 870 people
    - Weavers Row, 560 people
    """
}

// The heading, the valves and the dry neighborhoods of the part for once the sources are stopped.
fn shutdown_part(tab: BrowserTab) -> List<Text> { tab.texts(css(".shutdown :is(h3, li b)")) }

test "an impossible plan says so, and what to close once the source is stopped" {
  tab = open_tab("/")
  click_pipe(tab, "Beacon Lane, V4 to Beacon Tank")
  expect tab.is_visible("Isolation is impossible")
  expect shutdown_part(tab) == ["Once Beacon Tank is stopped", "V4"]
  tab.click("Copy the work order")
  expect tab.copied() == """
    Alderwick: burst on Beacon Lane, V4 to Beacon Tank

    ISOLATION IS IMPOSSIBLE. No working valve cuts off Beacon Tank.

    Without water: 0 people

    Once Beacon Tank is stopped, valves to close: 1
    [ ] V4, Beacon Lane
    Without water then: 0 people
    """
}

test "a valve that's to close once the source is stopped can stick too" {
  tab = open_tab("/")
  click_place(tab, "V1")
  click_pipe(tab, "Reservoir Road, V1 to J1")
  expect shutdown_part(tab) == ["Once Highmoor Reservoir is stopped", "V2", "V5"]
  tab.click("Mark stuck: V5")
  expect shutdown_part(tab)[1..] == ["V2", "V8", "V9", "V13", "Millbrook"]
  expect order_lines(tab)
    .join("\n")
    .ends_with("\nWithout water then: 1,750 people\n- Millbrook, 1,750 people")
  expect dry_list(tab) == []
  tab.click("Mark freed: V1")
  expect shutdown_part(tab) == []
}

test "with every source stopped, there's no valve to close and everyone is dry" {
  tab = open_tab("/")
  for valve in ["V1", "V2", "V3", "V4"] { click_place(tab, valve) }
  click_pipe(tab, "North Road, V2 to Northgate")
  expect tab.is_visible("Once Highmoor Reservoir and Beacon Tank are stopped")
  expect tab.is_visible("There is no valve to close then.")
  expect tab.count(css(".shutdown .dry li")) == 13
  expect tab.is_visible("Without water then: 19,180 people")
}

test "water still passes through a tank that's stopped" {
  tab = open_tab("/")
  use_text(tab, """
    reservoir: Lake
    tank: Tower
    valve: V1
    neighborhood: Elms, 300 people
    main: Elm Road, Lake, V1, Tower, Elms
    """)
  click_pipe(tab, "Elm Road, Tower to Elms")
  expect shutdown_part(tab) == ["Once Tower is stopped", "V1", "Elms"]
}

test "every source that can't be cut off is named, since stopping one wouldn't be enough" {
  tab = open_on(Scenario { network: sketch("N-J-S-R J-T"), burst: 0 })
  tab.click("Copy the work order")
  expect (tab.copied() else "").lines()[2]
    == "ISOLATION IS IMPOSSIBLE. No working valve cuts off R and T."
  expect tab.is_visible("No working valve cuts off T either, so stopping one source isn't enough.")
}

const two_ways = """
  title: Two Ways
  reservoir: Lake
  valve: V1, stuck
  junction: J1
  junction: J2
  junction: J3
  neighborhood: Elms, 300 people
  main: Elm Road, Lake, V1, J1
  main: Bypass, Lake, J2, J3, J1
  main: Spur, J1, Elms
  """

test "freeing a valve is only advised if the burst could then be isolated" {
  (text, advice) = each(
    (two_ways, "Stop it at the source."),
    (two_ways.replace("main: Bypass", "# Bypass"), "Free V1, or stop it at the source."),
  )
  tab = open_tab("/")
  use_text(tab, text)
  tab.press_in("Spur, J1 to Elms", "enter")
  expect tab.is_visible("Isolation is impossible") and tab.is_visible("Once Lake is stopped")
  expect tab.texts(css(".impossible p"))[0]
    == "Water from Lake gets to the burst through V1, which won't close. {advice}"
}

test "a burst can be reported from the keyboard" {
  tab = open_tab("/")
  tab.type("Report a burst", "nowhere")
  expect tab.is_visible("No pipe matches that.")
  tab.press("enter")
  expect tab.is_visible("Burst on High Street")
  tab.type("Report a burst", "heights college")
  expect tab.texts(css("[role=option]")) == ["College Walk, V15 to The Heights"]
  tab.press("enter")
  expect closing_list(tab) == ["V15"] and totals(tab) == ["1", "410"]
  tab.press_in("V15, valve close", "enter")
  expect closing_list(tab) == ["V11"] and totals(tab) == ["1", "3,310"]
}

test "every pipe of a street is offered, and the one that's picked is the one that bursts" {
  tab = open_tab("/")
  tab.type("Report a burst", "mill lane")
  expect tab.texts(css("[role=option]")) == [
    "Mill Lane, J1 to V5",
    "Mill Lane, V5 to Millbrook",
    "Mill Lane, Millbrook to V13",
    "Mill Lane, V13 to J5",
    "Mill Lane, J5 to V19",
    "Mill Lane, V19 to Riverside",
  ]
  tab.click(css("[role=option]", text: "Mill Lane, V19 to Riverside"))
  expect tab.is_visible("Between V19 and Riverside") and closing_list(tab) == ["V19", "V21"]
}

test "typing a valve's name offers its own pipes before those of longer names" {
  tab = open_tab("/")
  tab.type("Report a burst", "v1")
  expect tab.texts(css("[role=option]"))[..3] == [
    "Reservoir Road, Highmoor Reservoir to V1",
    "Reservoir Road, V1 to J1",
    "High Street, J3 to V10",
  ]
  tab.press("enter")
  expect tab.is_visible("Between Highmoor Reservoir and V1")
}

test "an impossible plan has no note on a revised list, and all is new once a valve is freed" {
  tab = open_tab("/")
  for valve in ["V10", "V7", "V4"] { mark(tab, "stuck: {valve}") }
  expect tab.texts(css(".impossible p"))[0]
    == "Water from Beacon Tank gets to the burst through V4, V7 and V10, which won't close. Free any one of V4, V7 and V10, or stop it at the source."
  expect revision_note(tab) == ""
  mark(tab, "freed: V7")
  expect revision_note(tab)
    == "V7 is freed. Now close V6, V7, V9 and V14. That cuts off another 7,940 people."
  expect tab.texts(css(".closing li:has(.badge) .tag")) == ["V6", "V7", "V9", "V14"]
  expect tab.texts(css(".closing .badge")) == ["New", "New", "New", "New"]
}

// These are the towns that testing/variety.tests shows to have every kind of awkward case.
test "the panel, the map and the work order have the whole plan, in a hundred towns" {
  set_time_limit(120s)
  is_mid_job = each(false, true)
  tab = open_on(odd_town(0))
  for seed in 0..100 {
    town = odd_town(seed, is_mid_job: is_mid_job)
    tab.store(:local, "scenario", json.encode(town))
    expect_page_shows(tab, town)
  }
}

test "the panel, the map and the work order have the whole plan, in any town" (
  seed: Int,
  is_mid_job: Bool,
) {
  town = odd_town(seed, is_mid_job: is_mid_job)
  expect_page_shows(open_on(town), town)
}
