// A network as lines of text, for people to type and for files. alderwick.txt is an example.
import ./layout { lay_out }
import ./naming { kind_name, name_key, name_problem, place_named }
import ./network {
  Kind, Network, People, Pipe, Place, Point, map_height, map_width, most_pipes, most_places,
}

pub data Mistake { line: Int, message: Text }

// A line is a word, a colon, and then a name and its details with commas between them.
data Line { number: Int, word: Text, name: Text, details: List<Text> }

fn Line.refuse(self, message: Str) -> never { fail Mistake { line: @number, message } }

pub fn read_network(text: Str) -> Network {
  lines = split_lines(text)
  var network = Network { title: "Untitled network" }
  var loose = List<Int>()

  // The places are read first, so that a main can be written above the places that it joins.
  for line in lines {
    if line.word == "title" {
      if not line.details.is_empty() { line.refuse("A name can't have a comma in it.") }
      network.title = line.name
    } else if line.word != "main" {
      (place, is_loose) = read_place(line, network)
      if is_loose { loose.push(network.places.size) }
      network.places.push(place)
    }
  }

  for line in lines {
    if line.word == "main" { lay_main(line, edit network) }
  }

  lay_out(edit network, loose)
  network
}

fn split_lines(text: Str) -> List<Line> {
  var lines = List<Line>()
  for index, written in text.lines() {
    if written.is_blank() or written.trim().starts_with("#") { continue }
    (word, after) = written.cut(':')
    rest = after else fail Mistake {
      line: index + 1,
      message: "Begin with a word and a colon, as in “valve: V1”.",
    }

    parts = rest.split(',').list().map(part => Text(part.trim()))
    line = Line {
      number: index + 1,
      word: word.trim().lower_ascii(),
      name: parts[0],
      details: parts[1..],
    }

    if name_problem(line.name) is some(problem) { line.refuse(problem) }
    lines.push(line)
  }

  lines
}

table kind_called(word: Str) -> Kind? {
  "junction"     => :junction
  "valve"        => :valve(false)
  "reservoir"    => :reservoir
  "tank"         => :tank
  "neighborhood" => :neighborhood(0)
  else           => none
}

// Also returns whether the line leaves the place's spot to the map.
fn read_place(line: Line, network: Network) -> (Place, Bool) {
  var kind = kind_called(line.word) else line.refuse(
    "A line begins with title, reservoir, tank, valve, junction, neighborhood or main."
  )
  if place_named(network, line.name) is not none {
    line.refuse("There's already a place called “{line.name}”.")
  }

  if network.places.size >= most_places {
    line.refuse("The map has room for {most_places} places.")
  }

  var at: Point? = none, says_shut = false, says_open = false, is_normally_shut = false
  var says_stuck_shut = false
  for detail in line.details {
    match detail.lower_ascii().words().list() {
      ["at", x, y] => at = point_at(x, y)
        else line.refuse("A position is from “at 0 0” to “at {map_width} {map_height}”.")
      ["stuck"] if kind is :valve(_) => kind = :valve(true)
      ["stuck", "shut"] if kind is :valve(_) => says_stuck_shut = true
      ["shut"] if kind is :valve(_) => says_shut = true
      ["open"] if kind is :valve(_) => says_open = true
      ["normally", "shut"] if kind is :valve(_) => is_normally_shut = true
      [count, "people"] if kind is :neighborhood(_) => kind = :neighborhood(
        People.of(count.to_int() else -1)
          else line.refuse("Give from 0 to 10000000 people, in digits.")
      )
      else => line.refuse("“{detail}” isn't something that a {line.word} can have.")
    }
  }

  is_stuck = kind == :valve(true)
  if says_stuck_shut and (says_open or says_shut or is_stuck) {
    line.refuse("“stuck shut” can't go with “open”, “shut” or “stuck”.")
  }

  if says_shut and is_stuck {
    line.refuse("“stuck” means stuck open. For a valve that won't open, write “stuck shut”.")
  }

  if says_shut and says_open { line.refuse("A valve can't be both shut and open.") }

  place = Place {
    name: line.name,
    kind: if says_stuck_shut { :valve(true) } else { kind },
    at: at else Point { x: 0, y: 0 },
    is_shut: says_shut or says_stuck_shut or (is_normally_shut and not says_open and not is_stuck),
    is_normally_shut,
  }

  (place, at is none)
}

fn point_at(across: Str, down: Str) -> Point? {
  (x, y) = (try across.to_int(), try down.to_int())
  if 0 <= x <= map_width and 0 <= y <= map_height { Point { x, y } } else { none }
}

// A main is a street's name and the places along it, and gives a pipe from each place to the next.
fn lay_main(line: Line, edit network: Network) {
  if line.details.size < 2 {
    line.refuse("A main needs its street and then two or more places.")
  }

  stops = line.details.map(
    name => place_named(network, name) else line.refuse("No place is called “{name}”.")
  )
  for i in 1..stops.size {
    (from, to) = (stops[i - 1], stops[i])
    if from == to {
      line.refuse("A pipe can't join {line.details[i]} to itself.")
    }

    if network.joins(from, to) {
      line.refuse("A pipe already joins {line.details[i - 1]} and {line.details[i]}.")
    }

    if network.pipes.size >= most_pipes { line.refuse("The map has room for {most_pipes} pipes.") }
    network.pipes.push(Pipe { street: line.name, from, to })
  }
}

pub fn has_title(text: Str) -> Bool { split_lines(text).any(line => line.word == "title") }

pub data DoubtfulMain { line: Int, street: Text }

// A main that's typed without its street takes its first place for one, and loses that place's
// pipe. Real streets have such names too, so one that the open network already has is trusted.
pub fn doubtful_mains(text: Str, open: Network) -> List<DoubtfulMain> {
  lines = split_lines(text)
  places = Set.of(
    lines.filter(line => kind_called(line.word) is not none).map(line => name_key(line.name))
  )
  trusted = Set.of(open.pipes.map(pipe => name_key(pipe.street)))
  lines
    .filter(line => {
      street = name_key(line.name)
      line.word == "main"
        and places.has(street)
        and not trusted.has(street)
        and not line.details.any(stop => name_key(stop) == street)
    })
    .map(line => DoubtfulMain { line: line.number, street: line.name })
}

pub fn write_network(network: Network) -> Text {
  var text = "title: {network.title}\n"
  for place in network.places { text.add("\n{place_line(place)}") }

  var previous: Pipe? = none
  if not network.pipes.is_empty() { text.add("\n") }
  for pipe in network.pipes {
    goes_on = previous is some(last) and last.street == pipe.street and last.to == pipe.from
    if not goes_on {
      text.add("\nmain: {pipe.street}, {network.places[pipe.from].name}")
    }

    text.add(", {network.places[pipe.to].name}")
    previous = pipe
  }

  text + "\n"
}

fn place_line(place: Place) -> Text {
  detail = match place.kind {
    :valve(is_stuck) => valve_details(place.is_normally_shut, place.is_shut, is_stuck)
    :neighborhood(people) => ", {people} people"
    else => ""
  }

  "{kind_name(place.kind)}: {place.name}{detail}, at {place.at.x} {place.at.y}"
}

table valve_details(is_normally_shut: Bool, is_shut: Bool, is_stuck: Bool) -> Str {
  false | true  | true  => ", stuck shut"
  false | false | true  => ", stuck"
  false | true  | false => ", shut"
  false | false | false => ""
  true  | true  | true  => ", normally shut, stuck shut"
  true  | false | true  => ", normally shut, stuck"
  true  | true  | false => ", normally shut"
  true  | false | false => ", normally shut, open"
}
