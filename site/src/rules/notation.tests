import ../testing/odd_towns { odd_town }
import ./sample { alderwick }

const typed: Str = embed "alderwick.txt"

fn complaint(text: Str) -> Text {
  _ = read_network(text) catch mistake { return "{mistake.line}: {mistake.message}" }
  "none"
}

test "every kind of line is read, in any order and whatever its capitals" {
  network = read_network(
    "# A note\r\nMain: Elm Road, lake, V1, Elms\r\n\r\n reservoir : Lake, at 1 2\nvalve: V1, at 3 4, Stuck\nneighborhood: Elms, 250 people, at 1200 840\ntitle: Elm"
  )
  expect network == Network {
    title: "Elm",
    places: [
      Place { name: "Lake", kind: :reservoir, at: Point { x: 1, y: 2 } },
      Place { name: "V1", kind: :valve(true), at: Point { x: 3, y: 4 } },
      Place { name: "Elms", kind: :neighborhood(250), at: Point { x: 1200, y: 840 } },
    ],
    pipes: [
      Pipe { street: "Elm Road", from: 0, to: 1 },
      Pipe { street: "Elm Road", from: 1, to: 2 },
    ],
  }

  expect read_network(write_network(network)) == network
}

test "the sample is written just as it was typed" { expect write_network(alderwick) == typed }

// Whether a valve with these details is shut, normally shut and stuck, and how it's then written.
fn valve_with(details: Str) -> (Bool, Bool, Bool, Text) {
  valve = read_network("valve: V{details}, at 1 2").places[0]
  (valve.is_shut, valve.is_normally_shut, valve.is_stuck(), place_line(valve))
}

test valve_with {
  ""                             => (false, false, false, "valve: V, at 1 2")
  ", open"                       => (false, false, false, "valve: V, at 1 2")
  ", stuck"                      => (false, false, true, "valve: V, stuck, at 1 2")
  ", shut"                       => (true, false, false, "valve: V, shut, at 1 2")
  ", normally shut"              => (true, true, false, "valve: V, normally shut, at 1 2")
  ", Normally  Shut, shut"       => (true, true, false, "valve: V, normally shut, at 1 2")
  ", normally shut, open"        => (false, true, false, "valve: V, normally shut, open, at 1 2")
  ", open, normally shut"        => (false, true, false, "valve: V, normally shut, open, at 1 2")
  ", normally shut, stuck"       => (false, true, true, "valve: V, normally shut, stuck, at 1 2")
  ", stuck shut"                 => (true, false, true, "valve: V, stuck shut, at 1 2")
  ", normally shut, stuck shut"  => (true, true, true, "valve: V, normally shut, stuck shut, at 1 2")
  ", Stuck  Shut, normally shut" => (true, true, true, "valve: V, normally shut, stuck shut, at 1 2")
  ", stuck, normally shut"       => (false, true, true, "valve: V, normally shut, stuck, at 1 2")
}

test "a valve can't be shut as well as stuck or open, and nothing else can be shut" {
  expect complaint("valve: V, {each("shut, stuck", "stuck, shut", "normally shut, shut, stuck")}")
    == "1: “stuck” means stuck open. For a valve that won't open, write “stuck shut”."
  expect complaint("valve: V, open, shut") == "1: A valve can't be both shut and open."
  for detail in ["shut", "open", "normally shut", "stuck shut"] {
    expect complaint("tank: T, {detail}") == "1: “{detail}” isn't something that a tank can have."
  }
}

test "“stuck shut” is refused with “open”, “shut” or “stuck”, on either side of it" {
  other = each("open", "shut", "stuck", "normally shut, open")
  expect complaint("valve: V, {each("stuck shut, {other}", "{other}, stuck shut")}")
    == "1: “stuck shut” can't go with “open”, “shut” or “stuck”."
}

test "a town's text has each valve as it is" (seed: Int) {
  network = odd_town(seed, is_mid_job: true).network
  expect read_network(write_network(network)) == network
}

test "a mistake is reported with its line" {
  two = "tank: T, at 0 0\nvalve: V, at 9 9\n"
  expect complaint("\nvalve V1") == "2: Begin with a word and a colon, as in “valve: V1”."
  expect complaint("pump: P").starts_with("1: A line begins with title, reservoir")
  expect complaint("valve: , at 0 0") == "1: A name can't be blank."
  expect complaint("valve: {"x".repeat(33)}") == "1: A name can have at most 32 characters."
  expect complaint("title: Bath, Avon") == "1: A name can't have a comma in it."
  expect complaint(two + "tank: t") == "3: There's already a place called “t”."
  expect complaint("tank: T, at 1201 0") == "1: A position is from “at 0 0” to “at 1200 840”."
  expect complaint("tank: T, stuck") == "1: “stuck” isn't something that a tank can have."
  expect complaint("valve: V, stuk") == "1: “stuk” isn't something that a valve can have."
  expect complaint("neighborhood: N, 2,400 people").starts_with("1: “2” isn't something")
  expect complaint("neighborhood: N, -1 people") == "1: Give from 0 to 10000000 people, in digits."
  expect complaint(two + "main: T, V") == "3: A main needs its street and then two or more places."
  expect complaint(two + "main: Elm, T, W") == "3: No place is called “W”."
  expect complaint(two + "main: Elm, T, T") == "3: A pipe can't join T to itself."
  expect complaint(two + "main: Elm, T, V, T") == "3: A pipe already joins V and T."
}

test "a network that would cover the map is refused" {
  places = List.filled_by(501, i => "valve: V{i}, at 0 0")
  expect complaint(places.join("\n")) == "501: The map has room for 500 places."
  mains = List.filled_by(1001, i => "main: Elm, V{i % 400}, V{i % 400 + 1 + i / 400}")
  expect complaint((places[..500] + mains).join("\n")) == "1501: The map has room for 1000 pipes."
}

// The streets that are doubted in a text with these lines, while Alderwick is open.
fn doubts(lines: Str) -> Text {
  text = "title: Elm\ntank: Lake\nvalve: V1\njunction: J1\n{lines}"
  doubtful_mains(text, alderwick).map(main => "{main.line}: {main.street}").join(", ")
}

test doubts {
  "main: lake, V1, J1"                                   => "5: lake"
  "main: Lake, V1, J1, LAKE"                             => ""
  "main: Lake, Lake, V1\nmain: Lake, V1, J1"             => "6: Lake"
  "main: Lake Road, V1, J1"                              => ""
  "main: Elm, V1, J1"                                    => ""
  "main: J2, V1, J1\n\nmain: J2, Lake, V1\njunction: J2" => "5: J2, 7: J2"
  "main: mill lane, V1, J1\njunction: Mill Lane"         => ""
}

test "any text is read or refused" (text: Text) { _ = complaint(text) }
