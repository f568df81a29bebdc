// A burst that can't be isolated, and what to close once its sources are stopped.
import json
import random
import test_tabs { BrowserTab, css, open_tab }
import ../rules/scenario { Scenario }
import ../testing/model { answer_in, burst_in, worth_a_try }
import ../testing/odd_towns { odd_town }
import ../testing/operator {
  click_pipe, click_place, dry_list, mark, open_on, order_lines, revision_note, shut_list, use_text,
}
import ../testing/readback { expect_open_route }
import ../testing/sketches { sketch }

with test_tabs

// The heading, the valves and the dry neighborhoods of the part for once the sources are stopped.
fn shutdown_part(tab: BrowserTab) -> List<Text> { tab.texts(css(".shutdown :is(h3, li b)")) }

test "an impossible plan says so, and what to close once the source is stopped" {
  tab = open_tab("/")
  click_pipe(tab, "Beacon Lane, V4 to Beacon Tank")
  expect tab.is_visible("Isolation is impossible")
  expect shutdown_part(tab) == ["Once Beacon Tank is stopped", "V4"]
  tab.click("Copy the work order")
  expect tab.copied() == """
    Alderwick: burst on Beacon Lane, V4 to Beacon Tank

    ISOLATION IS IMPOSSIBLE. No working valve cuts off Beacon Tank.

    Without water: 0 people

    Once Beacon Tank is stopped, valves to close: 1
    [ ] V4, Beacon Lane
    Without water then: 0 people
    """
}

test "a valve that's to close once the source is stopped can stick too" {
  tab = open_tab("/")
  click_place(tab, "V1")
  click_pipe(tab, "Reservoir Road, V1 to J1")
  expect shutdown_part(tab) == ["Once Highmoor Reservoir is stopped", "V2", "V5"]
  tab.click("Mark stuck: V5")
  expect shutdown_part(tab)[1..] == ["V2", "V8", "V9", "V13", "Millbrook"]
  expect order_lines(tab)
    .join("\n")
    .ends_with("\nWithout water then: 1,750 people\n- Millbrook, 1,750 people")
  expect dry_list(tab) == []
  tab.click("Mark freed: V1")
  expect shutdown_part(tab) == []
}

test "a valve can be marked shut before the source is stopped" {
  tab = open_tab("/")
  click_place(tab, "V1")
  click_pipe(tab, "Reservoir Road, V1 to J1")
  expect tab.is_visible("Once Highmoor Reservoir is stopped")
  mark(tab, "shut: V5", list: ".shutdown")
  expect tab.is_visible("Isolation is impossible") and shut_list(tab) == ["V5"]
  expect tab.texts(css(".shutdown .tag")) == ["V2"] and tab.count(css(".restoring")) == 0
  expect order_lines(tab)[2..] == [
    "ISOLATION IS IMPOSSIBLE. No working valve cuts off Highmoor Reservoir.",
    "Already shut: V5",
    "Stuck open: V1",
    "",
    "Without water: 0 people",
    "",
    "Once Highmoor Reservoir is stopped, valves to close: 1",
    "[ ] V2, North Road",
    "Without water then: 0 people",
  ]
}

test "with every source stopped, there's no valve to close and everyone is dry" {
  tab = open_tab("/")
  for valve in ["V1", "V2", "V3", "V4"] { click_place(tab, valve) }
  click_pipe(tab, "North Road, V2 to Northgate")
  expect tab.is_visible("Once Highmoor Reservoir and Beacon Tank are stopped")
  expect tab.is_visible("There is no valve to close then.")
  expect tab.count(css(".shutdown .dry li")) == 13
  expect tab.is_visible("Without water then: 19,180 people")
}

test "water still passes through a tank that's stopped" {
  tab = open_tab("/")
  use_text(tab, """
    reservoir: Lake
    tank: Tower
    valve: V1
    neighborhood: Elms, 300 people
    main: Elm Road, Lake, V1, Tower, Elms
    """)
  click_pipe(tab, "Elm Road, Tower to Elms")
  expect shutdown_part(tab) == ["Once Tower is stopped", "V1", "Elms"]
}

test "every source that can't be cut off is named, since stopping one wouldn't be enough" {
  tab = open_on(Scenario { network: sketch("N-J-S-R J-T"), burst: 0 })
  tab.click("Copy the work order")
  expect (tab.copied() else "").lines()[2]
    == "ISOLATION IS IMPOSSIBLE. No working valve cuts off R and T."
  expect tab.is_visible("No working valve cuts off T either, so stopping one source isn't enough.")
}

test "an impossible plan has no note on a revised list, and all is new once a valve is freed" {
  tab = open_tab("/")
  for valve in ["V10", "V7", "V4"] { mark(tab, "stuck: {valve}") }
  expect tab.texts(css(".impossible p"))[0]
    == "Water from Beacon Tank gets to the burst through V4, V7 and V10, which won't close. Free any one of V4, V7 and V10, or stop it at the source."
  expect revision_note(tab) == ""
  mark(tab, "freed: V7")
  expect revision_note(tab)
    == "V7 is freed. Now close V6, V7, V9 and V14. That cuts off another 7,940 people."
  expect tab.texts(css(".closing li:has(.badge) .tag")) == ["V6", "V7", "V9", "V14"]
  expect tab.texts(css(".closing .badge")) == ["New", "New", "New", "New"]
}

const two_ways = """
  title: Two Ways
  reservoir: Lake
  valve: V1, stuck
  junction: J1
  junction: J2
  junction: J3
  neighborhood: Elms, 300 people
  main: Elm Road, Lake, V1, J1
  main: Bypass, Lake, J2, J3, J1
  main: Spur, J1, Elms
  """

test "freeing a valve is only advised if the burst could then be isolated" {
  (text, advice) = each(
    (two_ways, "Stop it at the source."),
    (two_ways.replace("main: Bypass", "# Bypass"), "Free V1, or stop it at the source."),
  )
  tab = open_tab("/")
  use_text(tab, text)
  tab.press_in("Spur, J1 to Elms", "enter")
  expect tab.is_visible("Isolation is impossible") and tab.is_visible("Once Lake is stopped")
  expect tab.texts(css(".impossible p"))[0]
    == "Water from Lake gets to the burst through V1, which won't close. {advice}"
}

// Few of those towns have a burst that's fed past stuck valves, so here most valves are stuck.
test "the advice names just the valves that are worth freeing, in towns with many stuck" {
  set_time_limit(120s)
  tab = open_on(odd_town(0))
  var counts = List<Int>()
  for seed in 0..60 {
    var town = odd_town(seed, is_mid_job: seed % 2 == 0), rng = random.new(seed)
    for edit place in town.network.places {
      if place.kind == :valve(false) and rng.chance(0.7) { place.kind = :valve(true) }
    }

    if answer_in(town).is_possible { continue }
    tab.store(:local, "scenario", json.encode(town))
    expect_open_route(tab, town.network, burst_in(town))
    if tab.has_text(css(".impossible"), "won't close") {
      counts.push(min(worth_a_try(town.network, burst_in(town)).size, 2))
    }
  }

  expect counts.has(0) and counts.has(1) and counts.has(2)
}
