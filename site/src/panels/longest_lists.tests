// The longest lists that a map can have. The slow model is too slow for these, so their answers
// are by hand.
import test_tabs { css }
import ../rules/scenario { Scenario }
import ../testing/operator {
  closing_list, drawn_as, dry_list, open_on, order_lines, shut_list, steps_in, stuck_shut_list,
  totals,
}
import ../testing/sketches { sketch }

with test_tabs

test "the longest closing list is shown and copied in full" {
  set_time_limit(120s)
  valves = List.filled_by(498, i => "V{i}")
  network = sketch(valves.map(valve => "N-{valve}-R").join(" "))
  tab = open_on(Scenario { network, burst: 0 })
  expect closing_list(tab) == valves and drawn_as(tab, "close") == valves
  expect totals(tab) == ["498", "100"]
  expect order_lines(tab)[2..]
    == ["Valves to close: 498"]
      + valves.map(valve => "[ ] {valve}, Main Street")
      + ["", "Without water: 100 people", "- N, 100 people"]
}

test "the longest dry list is shown and copied in full" {
  set_time_limit(120s)
  homes = List.filled_by(498, i => "N{i}")
  var network = sketch("R-V-{homes.join("-")}")
  for home in 2..500 { network.places[home].kind = :neighborhood(10_000_000) }
  tab = open_on(Scenario { network, burst: 1 })
  expect dry_list(tab) == homes and totals(tab) == ["1", "4,980,000,000"]
  expect order_lines(tab)[5..]
    == ["Without water: 4,980,000,000 people"] + homes.map(home => "- {home}, 10,000,000 people")
}

test "the longest list of stuck valves is shown and copied in full, and so is the route" {
  set_time_limit(120s)
  valves = List.filled_by(498, i => "S{i}")
  tab = open_on(Scenario { network: sketch("R-{valves.join("-")}-N"), burst: 498 })
  expect tab.texts(css(".rows.stuck-open .tag")) == valves
  expect tab.texts(css(".route")) == ["R → {valves.join(" → ")} → burst"]
  expect order_lines(tab)[3] == "Stuck open: {valves[..497].join(", ")} and S497"
}

test "the longest lists for once a source is stopped are shown and copied in full" {
  set_time_limit(120s)
  (valves, homes) = (List.filled_by(249, i => "V{i}"), List.filled_by(249, i => "N{i}"))
  network = sketch("T-{homes.join("-")} {valves.map(valve => "T-{valve}-R").join(" ")}")
  tab = open_on(Scenario { network, burst: 0 })
  expect tab.texts(css(".shutdown li b")) == valves + homes
  expect order_lines(tab)[6..]
    == ["Once T is stopped, valves to close: 249"]
      + valves.map(valve => "[ ] {valve}, Main Street")
      + ["Without water then: 24,900 people"]
      + homes.map(home => "- {home}, 100 people")
}

test "the longest restoring part and way back to normal are shown and copied in full" {
  set_time_limit(120s)
  valves = List.filled_by(496, i => "X{i}")
  tab = open_on(Scenario { network: sketch("J-V-R-{valves.join("-")}-N"), burst: 0 })
  steps = valves.map(valve => "Open {valve}, Main Street")
  boxes = steps.map(step => "[ ] {step}")
  expect shut_list(tab) == valves and steps_in(tab, ".restoring") == steps
  expect order_lines(tab)[10..] == boxes + ["Back in supply: 100 people", "- N, 100 people"]
  tab.click("Mark repaired")
  expect steps_in(tab, ".normal") == steps
  expect order_lines(tab)[2..] == boxes + ["", "Without water: 100 people", "- N, 100 people"]
}

test "the longest lists of valves stuck shut and held open are shown and copied in full" {
  set_time_limit(120s)
  (stuck, held) = (List.filled_by(249, i => "Y{i}"), List.filled_by(249, i => "K{i}"))
  var network = sketch("N-{held.join("-")}-R {stuck.map(valve => "R-{valve}-N").join(" ")}")
  for valve in 1..=249 { network.places[valve].is_shut = false }
  tab = open_on(Scenario { network })
  note = "Leave {held[..248].join(", ")} and K248 open for now, or N would be cut off behind a valve that's stuck shut."
  expect stuck_shut_list(tab) == stuck and tab.texts(css(".held-open")) == [note]
  expect order_lines(tab)[2..4] == [note, "Stuck shut: {stuck[..248].join(", ")} and Y248"]
}

test "the longest way round a stuck valve and list of those still dry are shown and copied in full" {
  set_time_limit(120s)
  (valves, homes) = (List.filled_by(248, i => "K{i}"), List.filled_by(248, i => "N{i}"))
  network = sketch("N-Y1-R-{valves.join("-")}-N R-Y2-{homes.join("-")}")
  tab = open_on(Scenario { network })
  steps = valves.map(valve => "Open {valve}, Main Street")
  warning = "Still dry after the last step: {homes[..247].join(", ")} and N247"
  expect steps_in(tab, ".normal") == steps and tab.texts(css(".still-dry")) == [warning]
  order = order_lines(tab)
  expect order[2..250] == steps.map(step => "[ ] {step}") and order.last() == warning
}

test "no long list is cut off by the box that it's in" {
  set_time_limit(120s)
  network = sketch(List.filled_by(30, i => "R-V{i}-J-S{i}-N{i}").join(" "))
  tab = open_on(Scenario { network, burst: 1 })
  tab.resize(each(360, 1440), 740)
  for list in [".closing", ".rows.stuck-open", ".rows.dry"] {
    rows = tab.bounding_boxes(css("{list} li"))
    expect rows.size == 30
    for holder in [list, "section:has(> {list})"] {
      frame = tab.bounding_box(css(holder))
      expect rows.all(
        row => frame.y <= row.y and row.y + row.height <= frame.y + frame.height + 1.0
      )
    }
  }
}
