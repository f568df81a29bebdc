// What a click or a tap on the map acts on, where places and pipes are drawn close together.
import json
import random { Rng }
import test_tabs { BrowserTab, css, open_blank_tab, open_tab, wait }
import ../rules/network { Network }
import ../rules/notation { write_network }
import ../rules/sample { alderwick }
import ../rules/scenario { Scenario }
import ../testing/operator {
  click_at, closing_list, drawn_as, point_to, position, tap_at, totals, use_text,
}
import ../testing/sketches { position_of, sketch }
import ./shapes { radius }

with test_tabs

const twin_mains = """
  title: Twin Mains
  reservoir: Lake, at 100 400
  valve: V1, at 300 400
  valve: V2, at 400 410
  neighborhood: Elms, 300 people, at 800 400
  neighborhood: Oaks, 5000 people, at 1000 410
  main: Elm Road, Lake, V1, Elms
  main: Oak Road, Lake, V2, Oaks
  """

fn open_sample() -> BrowserTab {
  tab = open_tab("/")
  tab.resize(1440, 900)
  tab
}

fn open_twin_mains() -> BrowserTab {
  tab = open_sample()
  use_text(tab, twin_mains)
  tab
}

test "of two mains side by side, the one that's clicked bursts, or gets the valve" {
  tab = open_twin_mains()
  click_at(tab, 600, 400)
  expect tab.is_visible("Burst on Elm Road")
  expect closing_list(tab) == ["V1"] and totals(tab) == ["1", "300"]
  click_at(tab, 600, 410)
  expect tab.is_visible("Burst on Oak Road")
  expect closing_list(tab) == ["V2"] and totals(tab) == ["1", "5,000"]

  tab.click("Edit network")
  tab.click("Valve")
  click_at(tab, 600, 400)
  expect position(tab, "V3") == "translate(600 400)"
  expect tab.count(css(".pipe[aria-label='Elm Road, V1 to V3']")) == 1
}

test "a click on a valve marks it, and not one that's fitted just beside it" {
  tab = open_sample()
  tab.click("Edit network")
  tab.click("Valve")
  click_at(tab, 590, 244)
  expect position(tab, "V24") == "translate(590 240)"
  tab.click("Isolate")
  click_at(tab, 590, 220)
  expect drawn_as(tab, "stuck_open") == ["V6"] and closing_list(tab) == ["V9", "V10", "V24"]
}

test "a click on a pipe that passes close to a valve bursts the pipe, and marks nothing" {
  tab = open_sample()
  use_text(
    tab,
    write_network(alderwick).replace("V13, J5", "V13, V24, J5") + "valve: V24, at 170 510\n",
  )
  click_at(tab, 240, 525)
  expect drawn_as(tab, "stuck_open") == []
  expect tab.is_visible("Burst on Mill Lane") and tab.is_visible("Between V24 and J5")
}

test "the pipe that lights up is the one that a click bursts, and Enter then keeps to it" {
  tab = open_twin_mains()
  point_to(tab, 600, 400)
  expect tab.attribute(css(".hovered"), "aria-label") == "Elm Road, V1 to Elms"
  click_at(tab, 600, 400)
  tab.press("enter")
  expect tab.is_visible("Burst on Elm Road")
  tab.hover("Weak spots")
  expect tab.count(css(".hovered")) == 0
}

test "of two valves side by side, the one that's pressed is marked once, or dragged" {
  tab = open_sample()
  use_text(tab, write_network(alderwick) + "valve: V24, at 590 240\n")
  point_to(tab, 590, 220)
  tab.double_click(css(".map"))
  wait(1s)
  expect drawn_as(tab, "stuck_open") == ["V6"] and tab.is_disabled("Zoom out")

  tab.click("Edit network")
  point_to(tab, 590, 220)
  tab.pointer_down()
  point_to(tab, 650, 220)
  tab.pointer_up()
  expect position(tab, "V6") == "translate(650 220)"
  expect position(tab, "V24") == "translate(590 240)"
}

test "a drag from a pipe or the ground moves the map if it can, and is never a click" {
  set_time_limit(120s)
  (is_zoomed, is_drawing) = (each(false, true), each(false, true))
  tab = open_sample()
  if is_zoomed { tab.click("Zoom in") }
  if is_drawing {
    tab.click("Edit network")
    tab.click("Junction")
  }

  for y in [320, 400] {
    wait(1s)
    before = tab.bounding_box(css(".ground")).x
    point_to(tab, 700, y)
    tab.pointer_down()
    for x in [690, 660] { point_to(tab, x, y) }
    tab.pointer_up()
    expect (tab.bounding_box(css(".ground")).x < before) == is_zoomed and tab.is_disabled("Undo")
  }
}

test "a second finger on the ground leaves a drag to the first" {
  tab = open_blank_tab()
  tab.add_touch_screen()
  tab.visit("/")
  tab.click("Edit network")
  tab.finger_down(css(".drawing"), 590.0, 430.0)
  tab.finger_down(css(".drawing"), 1000.0, 640.0, finger: 2)
  tab.finger_move(css(".drawing"), 700.0, 430.0)
  tab.finger_up()
  tab.finger_up(finger: 2)
  expect position(tab, "Old Town") == "translate(700 430)"
}

// The closest zoom still shows all of these points.
fn near_the_middle(edit rng: Rng) -> Point {
  Point { x: rng.between(520, 680), y: rng.between(360, 440) }
}

// Places and pipes lie over each other every which way. J0 is by itself, to lay a pipe from.
fn jumble(edit rng: Rng) -> Network {
  var network = sketch("J0 V1-V2-J1-V3-N-V4-V5-J2-V6-V1")
  for edit place in network.places { place.at = near_the_middle(edit rng) }
  network.places[0].at = Point { x: 600, y: 480 }
  network
}

fn length(x: F64, y: F64) -> F64 { (x * x + y * y).sqrt() }

// Tries every quarter of a percent of the pipe's length.
fn off_center_line(network: Network, pipe: Int, at: Point) -> F64 {
  laid = network.pipes[pipe]
  (from, to) = (network.places[laid.from].at, network.places[laid.to].at)
  var least = 1000.0
  for step in 0..=400 {
    share = F64(step) / 400.0
    x = F64(from.x - at.x) + F64(to.x - from.x) * share
    y = F64(from.y - at.y) + F64(to.y - from.y) * share
    least = min(least, length(x, y))
  }

  least
}

// The position of the least of these, unless it's a close call.
fn clearly_least(gaps: [F64]) -> Int? {
  gaps.find_where(gap => gaps.count(other => other < gap + 1.0) == 1)
}

// What's drawn at a point. It's none for the ground, for a close call, and for the part of a pipe
// that its own ends may keep.
fn drawn_at(network: Network, at: Point) -> Selection? {
  centers = network.places.map(place => length(F64(place.at.x - at.x), F64(place.at.y - at.y)))
  rims = List.filled_by(centers.size, place => centers[place] - radius(network.places[place]))
  if rims.any(rim => rim.abs() < 1.5) { return none }
  if rims.any(rim => rim < 0.0) {
    covering = List.filled_by(rims.size, i => if rims[i] < 0.0 { centers[i] } else { 1000.0 })
    return :place(try clearly_least(covering))
  }

  gaps = List.filled_by(network.pipes.size, pipe => off_center_line(network, pipe, at))
  pipe = try clearly_least(gaps)
  laid = network.pipes[pipe]
  if gaps[pipe] > 3.0 or min(rims[laid.from], rims[laid.to]) < 15.0 { none } else { :pipe(pipe) }
}

// A point that's on a place, or else on a pipe, and what it's on.
fn aim(edit rng: Rng, network: Network, is_on_place: Bool) -> (Point, Selection) {
  loop {
    at = near_the_middle(edit rng)
    drawn = drawn_at(network, at) else continue
    if (drawn is :place(_)) == is_on_place { return (at, drawn) }
  }
}

table Use   | mode: Str      | tool: Str? {
  isolating | "Isolate"      | none
  surveying | "Weak spots"   | none
  selecting | "Edit network" | "Select"
  fitting   | "Edit network" | "Valve"
  laying    | "Edit network" | "Pipe"
}

// The place or the pipe that has been marked, burst, cut in two, joined to J0 or selected.
fn acted_on(tab: BrowserTab, before: Network) -> Selection? {
  town = json.decode<Scenario>(tab.stored(:local, "scenario") else "")
  pipes = town.network.pipes
  if town.burst is some(pipe) { return :pipe(pipe) }
  if town.network.stuck_open_valves() is [valve] { return :place(valve) }
  if before.pipes.find_where(pipe => not pipes.has(pipe)) is some(pipe) { return :pipe(pipe) }
  if pipes.size > before.pipes.size { return :place(pipes[pipes.size - 1].to) }

  heading = try tab.texts(css(".inspector h3")).first()
  ends =
    heading.strip_prefix("Pipe between ") else return :place(position_of(before, tab.value("Name")))
  :pipe(try pipes.find_where(pipe => ends.starts_with("{before.places[pipe.from].name} ")))
}

test "a click or a tap acts on what's drawn there, with every tool and at every zoom" {
  set_time_limit(120s)
  (use, zooms, is_touch) = (each(Use.all), each(0, 3), each(false, true))
  var rng = random.new(Int(use) * 10 + zooms + if is_touch { 1 } else { 0 })
  tab = open_blank_tab()
  if is_touch { tab.add_touch_screen() }
  tab.visit("/")
  if is_touch { tab.resize(390, 800) } else { tab.resize(1440, 900) }

  for round in 0..8 {
    network = jumble(edit rng)
    tab.store(:local, "scenario", json.encode(Scenario { network }))
    for _ in 0..if round == 0 { zooms } else { 0 } { tab.click("Zoom in") }
    tab.click(use.mode)
    if use.tool is some(tool) { tab.click(tool) }
    wait(1s)

    (at, drawn) = aim(edit rng, network, round % 2 == 0)
    if use == :laying and not is_touch {
      point_to(tab, 600, 480)
      tab.pointer_down()
      point_to(tab, at.x, at.y)
      tab.pointer_up()
    } else if is_touch {
      if use == :laying { tap_at(tab, 600, 480) }
      tap_at(tab, at.x, at.y)
    } else {
      click_at(tab, at.x, at.y)
    }

    is_idle = use.tool is none and drawn is :place(place) and not network.places[place].is_valve()
    expect acted_on(tab, network) == if is_idle { none } else { drawn }
  }
}

test "a click within a valve's margin marks it, and one just beyond goes to its pipe or nothing" {
  tab = open_sample()
  (x, y) = each((590, 240), (608, 220), (590, 243), (614, 220))
  click_at(tab, x, y)
  expect drawn_as(tab, "stuck_open") == if (x, y) is (590, 240) | (608, 220) { ["V6"] } else { [] }
  expect tab.texts(css(".burst-heading :is(h2, p)"))
    == if y == 243 {
      ["Burst on Church Street", "Between V6 and J3"]
    } else {
      ["Burst on High Street", "Between V9 and J3"]
    }

  expect tab.is_disabled("Undo") == (x == 614)
}

test "dragging the map about doesn't move the burst or mark a valve" {
  tab = open_tab("/")
  tab.resize(1440, 900)
  tab.click("Zoom in")
  wait(1s)
  tab.drag(css(".place[data-name=V16] .target"), css(".place[data-name='Old Town'] .target"))
  tab.drag(
    css(".pipe[aria-label='Market Street, J3 to Old Town'] .target"),
    css(".place[data-name=J3] .target"),
  )
  expect tab.bounding_box(css(".drawing")).width > 1440.0
  expect closing_list(tab) == ["V6", "V9", "V10"] and tab.is_visible("Between V9 and J3")
}
