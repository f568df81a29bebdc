// Reads back all that an operator or a crew acts on, and compares it with the slow model's answer.
import json
import test_tabs { BrowserTab, css }
import ../rules/network { Network, Pipe }
import ../rules/scenario { Scenario }
import ./model {
  Answer, answer_for, answer_in, burst_in, comeback_for, dry_rows, dry_rows_with_no_burst, feeding,
  listed_as_shut, next_to, openable, people_at, places_of_kind, reopening_for, shut_now, stuck_open,
  stuck_shut, wet_places, worth_a_try,
}
import ./odd_towns { odd_town }
import ./operator { closing_list, drawn_as, dry_list, open_on, steps_in, stuck_shut_list, totals }
import ./sketches { position_of }
import ./wording {
  buttons_for, causes, cost_of_sticking, dry_text, headcount, named, notes_on_unpiped, once,
  order_for, spare_note, spoken, steps_for, streets,
}

pub fn expect_page_shows(tab: BrowserTab, town: Scenario) {
  expect tab.texts(css(".rows.stuck-open .tag")) == named(town.network, stuck_open(town.network))
  expect drawn_as(tab, "stuck_open") == named(town.network, stuck_open(town.network))
  for (look, note, valves) in [
    ("shut", "shut", openable(town.network)),
    ("stuck_shut", "stuck shut", stuck_shut(town.network)),
  ] {
    expect drawn_as(tab, look) == named(town.network, valves)
    expect tab.count(css("[data-kind=valve] .note", text: note)) == valves.size
  }

  expect stuck_shut_list(tab) == named(town.network, stuck_shut(town.network))
  expect tab.texts(css(".rows:is(.stuck-open, .stuck-shut) button"))
    == places_of_kind(town.network, :valve(true)).map(_ => Text("Mark freed"))
  expect tab.texts(css(".unpiped")) == notes_on_unpiped(town.network)
  if town.burst is none {
    expect tab.texts(css("h2")) == ["No burst is reported"] and drawn_as(tab, "close") == []
    return expect_way_back(tab, town.network)
  }

  expect tab.count(css(".normal")) == 0

  (network, burst, answer) = (town.network, burst_in(town), answer_in(town))
  expect tab.texts(css(".burst-heading :is(h2, p)"))
    == ["Burst on {burst.street}", "Between {spoken(network, [burst.from, burst.to])}"]
  expect_closing_list(tab, network, burst, answer)
  if not answer.is_possible { expect_open_route(tab, network, burst) }
  expect_dry_list(tab, network, burst, answer)
  expect_shutdown(tab, network, burst)
  expect_restoring(tab, network, burst)
  expect_map(tab, network, answer)

  tab.click("Copy the work order")
  expect tab.copied() == order_for(network, burst, answer)
}

fn expect_closing_list(tab: BrowserTab, network: Network, burst: Pipe, answer: Answer) {
  expect closing_list(tab) == named(network, answer.closing)
  expect tab.texts(css(".closing .where")) == answer.closing.map(valve => streets(network, valve))
  expect tab.texts(css(".closing button")) == buttons_for(network, answer.closing)
  expect tab.texts(css(".rows.shut .tag")) == named(network, listed_as_shut(network, burst))
  expect tab.texts(css(".rows.shut button")) == buttons_for(network, listed_as_shut(network, burst))
  expect tab.texts(css(".closing small"))
    == answer.closing.map(valve => cost_of_sticking(network, burst, answer, valve))
  expect totals(tab)
    == if answer.is_possible { ["{answer.closing.size}", answer.people.with_commas()] } else { [] }
  expect tab.is_visible("Isolation is impossible") == not answer.is_possible
  wet = wet_places(network, shut_now(network))
  expect tab.is_visible("The burst is isolated.") == (not wet[burst.from] and not wet[burst.to])
  expect tab.is_visible("No source feeds this pipe, so there is nothing to close.")
    == not wet_places(network, [])[burst.from]
  expect tab.texts(css("[aria-label='Closing list'] .spare")) == spare_note(network, burst, answer)
}

// Any route will do that runs from a source to the burst past no working valve.
pub fn expect_open_route(tab: BrowserTab, network: Network, burst: Pipe) {
  stops = tab.texts(css(".impossible .route")).join("").split_text(" → ").list()
  expect stops.last() == "burst"
  route = stops[..stops.size - 1].map(name => position_of(network, name))
  expect network.places[route[0]].kind is :reservoir | :tank
  expect route.last() == burst.from or route.last() == burst.to
  expect route.all(place => network.places[place].kind != :valve(false))
  expect not route.any(place => network.places[place].is_shut)
  for i in 1..route.size { expect next_to(network, route[i - 1]).has(route[i]) }

  stuck = route.filter(place => network.places[place].kind == :valve(true))
  helpful = worth_a_try(network, burst)
  advice = match helpful.size {
    0 => "Stop it at the source."
    1 => "Free {spoken(network, helpful)}, or stop it at the source."
    else => "Free any one of {spoken(network, helpful)}, or stop it at the source."
  }

  expect tab.texts(css(".impossible p"))[0]
    == if stuck.is_empty() and helpful.is_empty() {
      "There is no valve between {stops[0]} and the burst. It has to be stopped at the source."
    } else {
      "Water from {stops[0]} gets to the burst through {spoken(network, stuck)}, which won't close. {advice}"
    }

  others = feeding(network, burst).filter(source => source != route[0])
  note = "No working valve cuts off {spoken(network, others)} either, so stopping one source isn't enough."
  expect tab.texts(css(".impossible .others")) == if others.is_empty() { [] } else { [note] }
}

fn expect_dry_list(tab: BrowserTab, network: Network, burst: Pipe, answer: Answer) {
  rows = dry_rows(network, burst, answer.dry)
  expect dry_list(tab) == rows.map(row => row.name)
  expect tab.texts(css("[aria-label='Dry neighborhoods'] small"))
    == rows.map(row => causes[row.rank])
  expect tab.texts(css("[aria-label='Dry neighborhoods'] .number"))
    == rows.map(row => row.people.with_commas())
  expect tab.is_visible("None. An open route still supplies every one.") == rows.is_empty()
}

fn expect_shutdown(tab: BrowserTab, network: Network, burst: Pipe) {
  stopped = feeding(network, burst)
  expect tab.texts(css(".shutdown h3")) == if stopped == [] { [] } else { [once(network, stopped)] }
  if stopped == [] { return }

  answer = answer_for(network, burst, stopped)
  expect tab.texts(css(".shutdown .tag")) == named(network, answer.closing)
  expect tab.texts(css(".shutdown .where")) == answer.closing.map(valve => streets(network, valve))
  expect tab.texts(css(".shutdown button")) == buttons_for(network, answer.closing)
  expect tab.is_visible("There is no valve to close then.") == answer.closing.is_empty()
  expect tab.is_visible("Valves to close then: {answer.closing.size}") == (answer.closing != [])
  expect tab.texts(css(".shutdown .spare")) == spare_note(network, burst, answer)

  rows = dry_rows(network, burst, answer.dry)
  expect tab.is_visible("Without water then: {headcount(answer.people)}")
  expect tab.texts(css(".shutdown .dry :is(b, small, .number)"))
    == rows.flat_map(row => [row.name, causes[row.rank], row.people.with_commas()])
}

fn expect_restoring(tab: BrowserTab, network: Network, burst: Pipe) {
  found = comeback_for(network, burst)
  expect tab.count(css(".restoring")) == if found is none { 0 } else { 1 }
  comeback = found else return
  expect steps_in(tab, ".restoring")
    == steps_for(network, "Close", comeback.closing) + steps_for(network, "Open", comeback.opening)
  expect tab.texts(css(".restoring button"))
    == buttons_for(network, comeback.closing + comeback.opening)

  rows = dry_rows(network, burst, comeback.back)
  expect tab.is_visible("Back in supply: {headcount(rows.sum(row => row.people))}")
  expect tab.texts(css(".back :is(b, .number)"))
    == rows.flat_map(row => [row.name, row.people.with_commas()])
  expect tab.texts(css(".back li:has(small) b"))
    == rows.filter(row => row.rank == 3).map(row => row.name)
}

fn expect_way_back(tab: BrowserTab, network: Network) {
  found = reopening_for(network)
  expect tab.is_visible("Back to normal") == (found is not none)
  expect tab.is_visible("Copy the work order") == (found is not none)
  way = found else return

  (opening, closing) = (way.opening, way.closing)
  note = "Leave {spoken(network, way.held)} open for now, or {spoken(network, way.relying)} would be cut off behind a valve that's stuck shut."
  notes: List<Text> = if way.held == [] { [] } else { [note] }
  expect tab.texts(css(".held-open")) == notes
  steps = steps_for(network, "Open", opening) + steps_for(network, "Close", closing)
  expect steps_in(tab, ".normal") == steps
  expect tab.texts(css(".normal button")) == buttons_for(network, opening + closing)

  rows = dry_rows_with_no_burst(network)
  expect tab.is_visible("Without water: {headcount(rows.sum(row => row.people))}")
  expect tab.texts(css(".normal .dry :is(b, small, .number)"))
    == rows.flat_map(row => [row.name, causes[row.rank], row.people.with_commas()])

  left_dry = way.still_dry.sorted_by(place => -people_at(network, place))
  warning = "Still dry after the last step: {spoken(network, left_dry)}"
  expect tab.texts(css(".still-dry")) == if left_dry == [] { [] } else { [warning] }

  tab.click("Copy the work order")
  var lines = steps.map(step => "[ ] {step}") + notes
  if stuck_shut(network) != [] {
    lines.push("Stuck shut: {spoken(network, stuck_shut(network))}")
  }

  boxes = lines.map(line => "{line}\n").join("")
  ending = if left_dry == [] { "" } else { "\n{warning}" }
  expect tab.copied()
    == "{network.title}: back to normal\n\n{boxes}\nWithout water: {dry_text(rows)}{ending}"
}

fn expect_map(tab: BrowserTab, network: Network, answer: Answer) {
  expect drawn_as(tab, "close") == named(network, answer.closing)
  expect tab.texts(css("[data-kind=neighborhood]:is([data-look=dry], [data-look=isolated]) .name"))
    == named(network, answer.dry)
  expect tab.count(css("[data-kind=neighborhood] .note", showing: "dry")) == answer.dry.size
  expect tab.count(css("[data-kind=valve] .note", text: "close")) == answer.closing.size
}

// Runs a check on each of the first thirty towns, which take turns in one tab, and again mid-job.
pub fn in_thirty_towns(check: fn(BrowserTab, Scenario)) {
  is_mid_job = each(false, true)
  tab = open_on(odd_town(0))
  for seed in 0..30 {
    town = odd_town(seed, is_mid_job: is_mid_job)
    tab.store(:local, "scenario", json.encode(town))
    check(tab, town)
  }
}
