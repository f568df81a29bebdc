// Reads back all that an operator or a crew acts on, and compares it with the slow model's answer.
import json
import random
import test_tabs { BrowserTab, css, open_blank_tab }
import ./rules/network { Network, Pipe }
import ./rules/scenario { Scenario }
import ./testing/model {
  Answer, answer_for, answer_in, burst_in, comeback_for, feeding, next_to, open_to_burst, openable,
  places_of_kind, reopening_for, shut_now, stuck_shut, usually_wet, valves_beside, wet_places,
  worth_a_try,
}
import ./testing/odd_towns { odd_town }
import ./testing/operator {
  closing_list, drawn_as, dry_list, order_lines, pipe_look, shut_list, steps_in, stuck_shut_list,
  totals,
}
import ./testing/sketches { position_of, sketch }

with test_tabs

pub fn open_on(town: Scenario) -> BrowserTab {
  tab = open_blank_tab()
  tab.store(:local, "scenario", json.encode(town))
  tab.visit("/")
  tab
}

pub fn expect_page_shows(tab: BrowserTab, town: Scenario) {
  expect tab.texts(css(".rows.stuck .tag")) == named(town.network, stuck_in(town.network))
  expect drawn_as(tab, "stuck") == named(town.network, stuck_in(town.network))
  for (look, note, valves) in [
    ("shut", "shut", openable(town.network)),
    ("stuck_shut", "stuck shut", stuck_shut(town.network)),
  ] {
    expect drawn_as(tab, look) == named(town.network, valves)
    expect tab.count(css("[data-kind=valve] .note", text: note)) == valves.size
  }

  expect stuck_shut_list(tab) == named(town.network, stuck_shut(town.network))
  expect tab.texts(css(".rows:is(.stuck, .stuck-shut) button"))
    == places_of_kind(town.network, :valve(true)).map(_ => Text("Mark freed"))
  expect tab.texts(css(".unpiped")) == unpiped_notes(town.network)
  if town.burst is none {
    expect tab.texts(css("h2")) == ["No burst is reported"] and drawn_as(tab, "close") == []
    return expect_way_back(tab, town.network)
  }

  expect tab.count(css(".normal")) == 0

  (network, burst, answer) = (town.network, burst_in(town), answer_in(town))
  expect tab.texts(css(".burst-heading :is(h2, p)"))
    == ["Burst on {burst.street}", "Between {spoken(network, [burst.from, burst.to])}"]
  expect_closing_list(tab, network, burst, answer)
  if not answer.is_possible { expect_open_route(tab, network, burst) }
  expect_dry_list(tab, network, burst, answer)
  expect_shutdown(tab, network, burst)
  expect_restoring(tab, network, burst)
  expect_map(tab, network, answer)

  tab.click("Copy the work order")
  expect tab.copied() == order_for(network, burst, answer)
}

fn expect_closing_list(tab: BrowserTab, network: Network, burst: Pipe, answer: Answer) {
  expect closing_list(tab) == named(network, answer.closing)
  expect tab.texts(css(".closing .where")) == answer.closing.map(valve => streets(network, valve))
  expect tab.texts(css(".closing button")) == buttons_for(network, answer.closing)
  expect tab.texts(css(".rows.shut .tag")) == named(network, already_shut(network, burst))
  expect tab.texts(css(".rows.shut button")) == buttons_for(network, already_shut(network, burst))
  expect tab.texts(css(".closing small"))
    == answer.closing.map(valve => cost_of_sticking(network, burst, answer, valve))
  expect totals(tab)
    == if answer.is_possible { ["{answer.closing.size}", answer.people.with_commas()] } else { [] }
  expect tab.is_visible("Isolation is impossible") == not answer.is_possible
  wet = wet_places(network, shut_now(network))
  expect tab.is_visible("The burst is isolated.") == (not wet[burst.from] and not wet[burst.to])
  expect tab.is_visible("No source feeds this pipe, so there is nothing to close.")
    == not wet_places(network, [])[burst.from]
  expect tab.texts(css("[aria-label='Closing list'] .spare")) == spare_note(network, burst, answer)
}

fn buttons_for(network: Network, valves: [Int]) -> List<Text> {
  var buttons = List<Text>()
  for valve in valves {
    if network.places[valve].is_shut {
      buttons.extend(["Mark open", "Mark stuck"])
    } else {
      buttons.extend(["Mark shut", "Mark stuck"])
    }
  }

  buttons
}

fn already_shut(network: Network, burst: Pipe) -> List<Int> {
  beside = valves_beside(network, burst)
  openable(network).filter(valve => beside.has(valve) or not network.places[valve].is_normally_shut)
}

fn spare_note(network: Network, burst: Pipe, answer: Answer) -> List<Text> {
  spare = valves_beside(network, burst)
    .filter(valve => answer.is_possible and not (answer.closing + shut_now(network)).has(valve))

  closed_later: List<Int> = comeback_for(network, burst)?.closing else []
  var notes = List<Text>()
  for (is_closed, ending) in [
    (false, ", as no water will come that way."),
    (true, " only until supply is restored."),
  ] {
    valves = spare.filter(valve => closed_later.has(valve) == is_closed)
    if valves != [] {
      notes.push("{spoken(network, valves)} can stay open{ending}")
    }
  }

  notes
}

fn cost_of_sticking(take network: Network, burst: Pipe, today: Answer, valve: Int) -> Text {
  network.places[valve].kind = :valve(true)
  fallback = answer_for(network, burst)
  if not fallback.is_possible { return "If it sticks: can't isolate" }
  if fallback.people == today.people { return "If it sticks: nobody else goes dry" }
  "If it sticks: {(fallback.people - today.people).with_commas()} more go dry"
}

// Any route will do that runs from a source to the burst past no working valve.
fn expect_open_route(tab: BrowserTab, network: Network, burst: Pipe) {
  stops = tab.texts(css(".impossible .route")).join("").split_text(" → ").list()
  expect stops.last() == "burst"
  route = stops[..stops.size - 1].map(name => position_of(network, name))
  expect network.places[route[0]].kind is :reservoir | :tank
  expect route.last() == burst.from or route.last() == burst.to
  expect route.all(place => network.places[place].kind != :valve(false))
  expect not route.any(place => network.places[place].is_shut)
  for i in 1..route.size { expect next_to(network, route[i - 1]).has(route[i]) }

  stuck = route.filter(place => network.places[place].kind == :valve(true))
  helpful = worth_a_try(network, burst)
  advice = match helpful.size {
    0 => "Stop it at the source."
    1 => "Free {spoken(network, helpful)}, or stop it at the source."
    else => "Free any one of {spoken(network, helpful)}, or stop it at the source."
  }

  expect tab.texts(css(".impossible p"))[0]
    == if stuck.is_empty() and helpful.is_empty() {
      "There is no valve between {stops[0]} and the burst. It has to be stopped at the source."
    } else {
      "Water from {stops[0]} gets to the burst through {spoken(network, stuck)}, which won't close. {advice}"
    }

  others = feeding(network, burst).filter(source => source != route[0])
  note = "No working valve cuts off {spoken(network, others)} either, so stopping one source isn't enough."
  expect tab.texts(css(".impossible .others")) == if others.is_empty() { [] } else { [note] }
}

data DryRow { rank: Int, name: Text, people: Int }

const causes: List<Text> = [
  "Beside the burst",
  "Farther along",
  "Behind a shut valve",
  "Had no supply before",
]

fn dry_rows(network: Network, burst: Pipe, dry: [Int]) -> List<DryRow> {
  (usual, zone) = (usually_wet(network), open_to_burst(network, burst))
  beside = valves_beside(network, burst)
  repaired = wet_places(network, shut_now(network).filter(valve => not beside.has(valve)))
  dry
    .map(place => DryRow {
      rank: if not usual[place] {
        3
      } else if zone[place] {
        0
      } else if repaired[place] {
        1
      } else {
        2
      },
      name: network.places[place].name,
      people: people_at(network, place),
    })
    .sorted_by(row => (row.rank, -row.people))
}

fn expect_dry_list(tab: BrowserTab, network: Network, burst: Pipe, answer: Answer) {
  rows = dry_rows(network, burst, answer.dry)
  expect dry_list(tab) == rows.map(row => row.name)
  expect tab.texts(css("[aria-label='Dry neighborhoods'] small"))
    == rows.map(row => causes[row.rank])
  expect tab.texts(css("[aria-label='Dry neighborhoods'] .number"))
    == rows.map(row => row.people.with_commas())
  expect tab.is_visible("None. An open route still supplies every one.") == rows.is_empty()
}

fn expect_shutdown(tab: BrowserTab, network: Network, burst: Pipe) {
  stopped = feeding(network, burst)
  expect tab.texts(css(".shutdown h3")) == if stopped == [] { [] } else { [once(network, stopped)] }
  if stopped == [] { return }

  answer = answer_for(network, burst, stopped)
  expect tab.texts(css(".shutdown .tag")) == named(network, answer.closing)
  expect tab.texts(css(".shutdown .where")) == answer.closing.map(valve => streets(network, valve))
  expect tab.texts(css(".shutdown button")) == buttons_for(network, answer.closing)
  expect tab.is_visible("There is no valve to close then.") == answer.closing.is_empty()
  expect tab.is_visible("Valves to close then: {answer.closing.size}") == (answer.closing != [])
  expect tab.texts(css(".shutdown .spare")) == spare_note(network, burst, answer)

  rows = dry_rows(network, burst, answer.dry)
  expect tab.is_visible("Without water then: {headcount(answer.people)}")
  expect tab.texts(css(".shutdown .dry :is(b, small, .number)"))
    == rows.flat_map(row => [row.name, causes[row.rank], row.people.with_commas()])
}

fn expect_restoring(tab: BrowserTab, network: Network, burst: Pipe) {
  found = comeback_for(network, burst)
  expect tab.count(css(".restoring")) == if found is none { 0 } else { 1 }
  comeback = found else return
  expect steps_in(tab, ".restoring")
    == steps_for(network, "Close", comeback.closing) + steps_for(network, "Open", comeback.opening)
  expect tab.texts(css(".restoring button"))
    == buttons_for(network, comeback.closing + comeback.opening)

  rows = dry_rows(network, burst, comeback.back)
  expect tab.is_visible("Back in supply: {headcount(rows.sum(row => row.people))}")
  expect tab.texts(css(".back :is(b, .number)"))
    == rows.flat_map(row => [row.name, row.people.with_commas()])
  expect tab.texts(css(".back li:has(small) b"))
    == rows.filter(row => row.rank == 3).map(row => row.name)
}

fn expect_way_back(tab: BrowserTab, network: Network) {
  found = reopening_for(network)
  expect tab.is_visible("Back to normal") == (found is not none)
  expect tab.is_visible("Copy the work order") == (found is not none)
  way = found else return

  (opening, closing) = (way.opening, way.closing)
  note = "Leave {spoken(network, way.held)} open for now, or {spoken(network, way.relying)} would be cut off behind a valve that's stuck shut."
  notes: List<Text> = if way.held == [] { [] } else { [note] }
  expect tab.texts(css(".held-open")) == notes
  steps = steps_for(network, "Open", opening) + steps_for(network, "Close", closing)
  expect steps_in(tab, ".normal") == steps
  expect tab.texts(css(".normal button")) == buttons_for(network, opening + closing)

  (wet, usual) = (wet_places(network, shut_now(network)), usually_wet(network))
  rows = List
    .filled_by(network.places.size, place => place)
    .filter(place => network.places[place].kind is :neighborhood(_) and not wet[place])
    .map(place => DryRow {
      rank: if usual[place] { 2 } else { 3 },
      name: network.places[place].name,
      people: people_at(network, place),
    })
    .sorted_by(row => (row.rank, -row.people))
  expect tab.is_visible("Without water: {headcount(rows.sum(row => row.people))}")
  expect tab.texts(css(".normal .dry :is(b, small, .number)"))
    == rows.flat_map(row => [row.name, causes[row.rank], row.people.with_commas()])

  left_dry = way.still_dry.sorted_by(place => -people_at(network, place))
  warning = "Still dry after the last step: {spoken(network, left_dry)}"
  expect tab.texts(css(".still-dry")) == if left_dry == [] { [] } else { [warning] }

  tab.click("Copy the work order")
  var lines = steps.map(step => "[ ] {step}") + notes
  if stuck_shut(network) != [] {
    lines.push("Stuck shut: {spoken(network, stuck_shut(network))}")
  }

  boxes = lines.map(line => "{line}\n").join("")
  ending = if left_dry == [] { "" } else { "\n{warning}" }
  expect tab.copied()
    == "{network.title}: back to normal\n\n{boxes}\nWithout water: {dry_text(rows)}{ending}"
}

fn steps_for(network: Network, verb: Str, valves: [Int]) -> List<Text> {
  valves.map(valve => "{verb} {network.places[valve].name}, {streets(network, valve)}")
}

fn once(network: Network, stopped: [Int]) -> Text {
  "Once {spoken(network, stopped)} {if stopped.size > 1 { "are" } else { "is" }} stopped"
}

fn expect_map(tab: BrowserTab, network: Network, answer: Answer) {
  expect drawn_as(tab, "close") == named(network, answer.closing)
  expect tab.texts(css("[data-kind=neighborhood]:is([data-look=dry], [data-look=isolated]) .name"))
    == named(network, answer.dry)
  expect tab.count(css("[data-kind=neighborhood] .note", showing: "dry")) == answer.dry.size
  expect tab.count(css("[data-kind=valve] .note", text: "close")) == answer.closing.size
}

fn order_for(network: Network, burst: Pipe, answer: Answer) -> Text {
  ends = named(network, [burst.from, burst.to])
  var order = "{network.title}: burst on {burst.street}, {ends[0]} to {ends[1]}\n\n"
  order.add(
    if answer.is_possible {
      "Valves to close: {answer.closing.size}"
    } else {
      "ISOLATION IS IMPOSSIBLE. No working valve cuts off {spoken(network, feeding(network, burst))}."
    }
  )

  order.add(boxes_for(network, answer))
  if already_shut(network, burst) != [] {
    order.add("\nAlready shut: {spoken(network, already_shut(network, burst))}")
  }

  if stuck_in(network) != [] {
    order.add("\nStuck open: {spoken(network, stuck_in(network))}")
  }

  if stuck_shut(network) != [] {
    order.add("\nStuck shut: {spoken(network, stuck_shut(network))}")
  }

  for note in unpiped_notes(network) { order.add("\n{note}") }
  order.add("\n\nWithout water: {dry_text(dry_rows(network, burst, answer.dry))}")
  if comeback_for(network, burst) is some(comeback) {
    order.add("\n\nTo restore supply, once the burst is isolated:")
    for step in steps_for(network, "Close", comeback.closing)
        + steps_for(network, "Open", comeback.opening) {
      order.add("\n[ ] {step}")
    }

    order.add("\nBack in supply: {dry_text(dry_rows(network, burst, comeback.back))}")
  }

  if answer.is_possible { return order }

  stopped = feeding(network, burst)
  later = answer_for(network, burst, stopped)
  order.add("\n\n{once(network, stopped)}, valves to close: {later.closing.size}")
  order
    + "{boxes_for(network, later)}\nWithout water then: {dry_text(dry_rows(network, burst, later.dry))}"
}

fn boxes_for(network: Network, answer: Answer) -> Text {
  answer.closing
    .map(valve => "\n[ ] {network.places[valve].name}, {streets(network, valve)}")
    .join("")
}

fn dry_text(rows: [DryRow]) -> Text {
  var text = headcount(rows.sum(row => row.people))
  for row in rows {
    text.add("\n- {row.name}, {headcount(row.people)}")
    if row.rank == 3 { text.add(" (had no supply before)") }
  }

  text
}

fn people_at(network: Network, place: Int) -> Int {
  :neighborhood(people) = network.places[place].kind else panic("only a neighborhood is dry")
  people
}

fn headcount(people: Int) -> Text {
  if people == 1 { "1 person" } else { "{people.with_commas()} people" }
}

fn unpiped_notes(network: Network) -> List<Text> {
  (places_of_kind(network, :reservoir) + places_of_kind(network, :tank)).sorted()
    .filter(source => next_to(network, source).is_empty())
    .map(source => "{network.places[source].name} has no pipe, so the plan leaves it out.")
}

fn stuck_in(network: Network) -> List<Int> {
  places_of_kind(network, :valve(true)).filter(valve => not network.places[valve].is_shut)
}

pub fn named(network: Network, places: [Int]) -> List<Text> {
  places.map(place => network.places[place].name)
}

pub fn spoken(network: Network, places: [Int]) -> Text {
  var text = ""
  for i, name in named(network, places) {
    if i > 0 {
      text.add(if i == places.size - 1 { " and " } else { ", " })
    }

    text.add(name)
  }

  text
}

fn streets(network: Network, valve: Int) -> Text {
  var found = Set<Text>()
  for pipe in network.pipes {
    if pipe.from == valve or pipe.to == valve { found.add(pipe.street) }
  }

  var text = ""
  for street in found {
    text.add(if text.is_empty() { street } else { " / {street}" })
  }

  text
}

// These are the towns that rules/model.tests shows to have every kind of awkward case.
test "the panel, the map and the work order have the whole plan, in a hundred towns" {
  set_time_limit(120s)
  is_mid_job = each(false, true)
  tab = open_on(odd_town(0))
  for seed in 0..100 {
    town = odd_town(seed, is_mid_job: is_mid_job)
    tab.store(:local, "scenario", json.encode(town))
    expect_page_shows(tab, town)
  }
}

test "the panel, the map and the work order have the whole plan, in any town" (
  seed: Int,
  is_mid_job: Bool,
) {
  town = odd_town(seed, is_mid_job: is_mid_job)
  expect_page_shows(open_on(town), town)
}

// Few of those towns have a burst that's fed past stuck valves, so here most valves are stuck.
test "the advice names just the valves that are worth freeing, in towns with many stuck" {
  set_time_limit(120s)
  tab = open_on(odd_town(0))
  var counts = List<Int>()
  for seed in 0..60 {
    var town = odd_town(seed, is_mid_job: seed % 2 == 0), rng = random.new(seed)
    for edit place in town.network.places {
      if place.kind == :valve(false) and rng.chance(0.7) { place.kind = :valve(true) }
    }

    if answer_in(town).is_possible { continue }
    tab.store(:local, "scenario", json.encode(town))
    expect_open_route(tab, town.network, burst_in(town))
    if tab.has_text(css(".impossible"), "won't close") {
      counts.push(min(worth_a_try(town.network, burst_in(town)).size, 2))
    }
  }

  expect counts.has(0) and counts.has(1) and counts.has(2)
}

// Runs a check on each of the first thirty towns, which take turns in one tab, and again mid-job.
fn in_thirty_towns(check: fn(BrowserTab, Scenario)) {
  is_mid_job = each(false, true)
  tab = open_on(odd_town(0))
  for seed in 0..30 {
    town = odd_town(seed, is_mid_job: is_mid_job)
    tab.store(:local, "scenario", json.encode(town))
    check(tab, town)
  }
}

test "with no burst, the panel and the order have the whole way back to normal" {
  set_time_limit(120s)
  in_thirty_towns((tab, town) => {
    tab.click("Mark repaired")
    expect_page_shows(tab, Scenario { ..town, burst: none })
  })
}

test "each source with no pipe is pointed out in the editor, and with no burst too" {
  set_time_limit(120s)
  tab = open_on(odd_town(0))
  var most = 0
  for seed in 0..15 {
    var network = odd_town(seed).network
    network.pipes.truncate(network.pipes.size / 4)
    most = max(most, unpiped_notes(network).size)
    tab.store(:local, "scenario", json.encode(Scenario { network }))
    for mode in ["Edit network", "Isolate"] {
      tab.click(mode)
      expect tab.texts(css(".unpiped")) == unpiped_notes(network)
    }
  }

  expect most > 1
}

pub fn label_of(network: Network, pipe: Pipe) -> Text {
  "{pipe.street}, {named(network, [pipe.from, pipe.to]).join(" to ")}"
}

test "a pipe is drawn as isolated, dry or leaking just when it is" {
  set_time_limit(120s)
  in_thirty_towns((tab, town) => {
    (network, burst, answer) = (town.network, burst_in(town), answer_in(town))
    wet = wet_places(network, answer.closing + shut_now(network))
    zone = open_to_burst(network, burst)
    route = " {tab.texts(css(".impossible .route")).join("")} "
    for pipe in network.pipes {
      look = pipe_look(tab, label_of(network, pipe))
      is_in_zone = pipe == burst or zone[pipe.from] or zone[pipe.to]
      expect (look == "isolated") == (answer.is_possible and is_in_zone)
      expect (look == "dry") == (not wet[pipe.from] and not wet[pipe.to] and look != "isolated")

      ends = named(network, [pipe.from, pipe.to])
      is_on_route = [ends, ends.reversed()].any(way => route.contains(" {way.join(" → ")} "))
      expect (look == "leaking") == (is_on_route or (pipe == burst and not answer.is_possible))
    }
  })
}

test "the walk closes the valves of the closing list, each at its own step, and no others" {
  set_time_limit(120s)
  in_thirty_towns((tab, town) => {
    tab.click("Walk out from the burst")
    shut = named(town.network, openable(town.network))
    seized = named(town.network, stuck_shut(town.network))
    var closed = List<Text>()
    loop {
      title = tab.texts(css(".walk h3")).join("")
      if title.strip_prefix("Close ") is some(valve) { closed.push(valve) }
      expect drawn_as(tab, "close").sorted() == closed.sorted()
      expect drawn_as(tab, "shut") == shut
      is_at_shut = title.words().any(word => shut.has(word))
      expect title.ends_with(" is already shut") == is_at_shut
      expect title.ends_with(" is stuck shut") == title.words().any(word => seized.has(word))
      expect not is_at_shut or tab.is_visible("It's stuck")
      if tab.is_visible("Finish") { break }
      tab.click("Next")
    }

    answer = answer_in(town)
    expect closed.sorted() == named(town.network, answer.closing).sorted()
    expect tab.is_visible("The walk has met a source") == not answer.is_possible
    farther = dry_rows(town.network, burst_in(town), answer.dry).filter(row => row.rank == 1)
    expect tab.has_text(css(".walk"), "nobody farther along")
      == (answer.is_possible and farther.is_empty())
    expect tab.has_text(css(".walk"), ", with {headcount(farther.sum(row => row.people))}.")
      == (answer.is_possible and not farther.is_empty())
    tab.click("Finish")
  })
}

// One pipe from each run of pipes that has no valve within it.
fn one_pipe_a_section(take network: Network) -> List<Pipe> {
  for edit place in network.places {
    if place.kind == :valve(true) { place.kind = :valve(false) }
  }

  var found = List<Pipe>(), seen = List.filled(network.places.size, false)
  for pipe in network.pipes {
    if seen[pipe.from] or seen[pipe.to] { continue }
    found.push(pipe)
    for place, is_open in open_to_burst(network, pipe) {
      if is_open { seen[place] = true }
    }
  }

  found
}

test "the weak spots have every section, with its valves and the people that it would cut off" {
  set_time_limit(120s)
  in_thirty_towns((tab, town) => {
    tab.click("Weak spots")
    network = town.network
    wet_now = wet_places(network, shut_now(network))
    answers = one_pipe_a_section(network).map(pipe => answer_for(network, pipe))
    expect tab.count(css(".unstoppable button")) == answers.count(answer => not answer.is_possible)

    rows = answers.filter(answer => answer.is_possible).map(answer => {
      people = answer.dry.filter(place => wet_now[place]).sum(place => people_at(network, place))
      (-people, "{answer.closing.size}", spoken(network, answer.closing))
    })

    people = tab.texts(css("tbody td:nth-child(3)"))
    expect people == rows.sorted().map(row => (-row.0).with_commas())
    valves = tab.texts(css("tbody td:nth-child(2)"))
    sections = tab.texts(css("tbody td:nth-child(1)"))
    for (minus_people, count, closing) in rows {
      expect any i in 0..people.size {
        people[i] == (-minus_people).with_commas()
          and valves[i] == count
          and sections[i].ends_with(closing)
      }
    }
  })
}

// The model is too slow for a full map, so these two have their answers by hand.
test "the longest closing list is shown and copied in full" {
  set_time_limit(120s)
  valves = List.filled_by(498, i => "V{i}")
  network = sketch(valves.map(valve => "N-{valve}-R").join(" "))
  tab = open_on(Scenario { network, burst: 0 })
  expect closing_list(tab) == valves and drawn_as(tab, "close") == valves
  expect totals(tab) == ["498", "100"]
  expect order_lines(tab)[2..]
    == ["Valves to close: 498"]
      + valves.map(valve => "[ ] {valve}, Main Street")
      + ["", "Without water: 100 people", "- N, 100 people"]
}

test "the longest dry list is shown and copied in full" {
  set_time_limit(120s)
  homes = List.filled_by(498, i => "N{i}")
  var network = sketch("R-V-{homes.join("-")}")
  for home in 2..500 { network.places[home].kind = :neighborhood(10_000_000) }
  tab = open_on(Scenario { network, burst: 1 })
  expect dry_list(tab) == homes and totals(tab) == ["1", "4,980,000,000"]
  expect order_lines(tab)[5..]
    == ["Without water: 4,980,000,000 people"] + homes.map(home => "- {home}, 10,000,000 people")
}

test "the longest list of stuck valves is shown and copied in full, and so is the route" {
  set_time_limit(120s)
  valves = List.filled_by(498, i => "S{i}")
  tab = open_on(Scenario { network: sketch("R-{valves.join("-")}-N"), burst: 498 })
  expect tab.texts(css(".rows.stuck .tag")) == valves
  expect tab.texts(css(".route")) == ["R → {valves.join(" → ")} → burst"]
  expect order_lines(tab)[3] == "Stuck open: {valves[..497].join(", ")} and S497"
}

test "the longest lists for once a source is stopped are shown and copied in full" {
  set_time_limit(120s)
  (valves, homes) = (List.filled_by(249, i => "V{i}"), List.filled_by(249, i => "N{i}"))
  network = sketch("T-{homes.join("-")} {valves.map(valve => "T-{valve}-R").join(" ")}")
  tab = open_on(Scenario { network, burst: 0 })
  expect tab.texts(css(".shutdown li b")) == valves + homes
  expect order_lines(tab)[6..]
    == ["Once T is stopped, valves to close: 249"]
      + valves.map(valve => "[ ] {valve}, Main Street")
      + ["Without water then: 24,900 people"]
      + homes.map(home => "- {home}, 100 people")
}

test "the longest restoring part and way back to normal are shown and copied in full" {
  set_time_limit(120s)
  valves = List.filled_by(496, i => "X{i}")
  tab = open_on(Scenario { network: sketch("J-V-R-{valves.join("-")}-N"), burst: 0 })
  steps = valves.map(valve => "Open {valve}, Main Street")
  boxes = steps.map(step => "[ ] {step}")
  expect shut_list(tab) == valves and steps_in(tab, ".restoring") == steps
  expect order_lines(tab)[10..] == boxes + ["Back in supply: 100 people", "- N, 100 people"]
  tab.click("Mark repaired")
  expect steps_in(tab, ".normal") == steps
  expect order_lines(tab)[2..] == boxes + ["", "Without water: 100 people", "- N, 100 people"]
}

test "the longest lists of valves stuck shut and held open are shown and copied in full" {
  set_time_limit(120s)
  (stuck, held) = (List.filled_by(249, i => "Y{i}"), List.filled_by(249, i => "K{i}"))
  var network = sketch("N-{held.join("-")}-R {stuck.map(valve => "R-{valve}-N").join(" ")}")
  for valve in 1..=249 { network.places[valve].is_shut = false }
  tab = open_on(Scenario { network })
  note = "Leave {held[..248].join(", ")} and K248 open for now, or N would be cut off behind a valve that's stuck shut."
  expect stuck_shut_list(tab) == stuck and tab.texts(css(".held-open")) == [note]
  expect order_lines(tab)[2..4] == [note, "Stuck shut: {stuck[..248].join(", ")} and Y248"]
}

test "the longest way round a stuck valve and list of those still dry are shown and copied in full" {
  set_time_limit(120s)
  (valves, homes) = (List.filled_by(248, i => "K{i}"), List.filled_by(248, i => "N{i}"))
  network = sketch("N-Y1-R-{valves.join("-")}-N R-Y2-{homes.join("-")}")
  tab = open_on(Scenario { network })
  steps = valves.map(valve => "Open {valve}, Main Street")
  warning = "Still dry after the last step: {homes[..247].join(", ")} and N247"
  expect steps_in(tab, ".normal") == steps and tab.texts(css(".still-dry")) == [warning]
  order = order_lines(tab)
  expect order[2..250] == steps.map(step => "[ ] {step}") and order.last() == warning
}

test "no long list is cut off by the box that it's in" {
  set_time_limit(120s)
  network = sketch(List.filled_by(30, i => "R-V{i}-J-S{i}-N{i}").join(" "))
  tab = open_on(Scenario { network, burst: 1 })
  tab.resize(each(360, 1440), 740)
  for list in [".closing", ".rows.stuck", ".rows.dry"] {
    rows = tab.bounding_boxes(css("{list} li"))
    expect rows.size == 30
    for holder in [list, "section:has(> {list})"] {
      frame = tab.bounding_box(css(holder))
      expect rows.all(
        row => frame.y <= row.y and row.y + row.height <= frame.y + frame.height + 1.0
      )
    }
  }
}
