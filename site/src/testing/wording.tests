// The slow model's answers in the page's words. This shares no code with the rules either.
import ../rules/network { Network, Pipe }
import ./model {
  Answer, DryRow, answer_for, comeback_for, dry_rows, feeding, listed_as_shut, next_to,
  places_of_kind, shut_now, stuck_open, stuck_shut, valves_beside,
}

pub fn named(network: Network, places: [Int]) -> List<Text> {
  places.map(place => network.places[place].name)
}

pub fn spoken(network: Network, places: [Int]) -> Text {
  var text = ""
  for i, name in named(network, places) {
    if i > 0 {
      text.add(if i == places.size - 1 { " and " } else { ", " })
    }

    text.add(name)
  }

  text
}

pub fn streets(network: Network, valve: Int) -> Text {
  var found = Set<Text>()
  for pipe in network.pipes {
    if pipe.from == valve or pipe.to == valve { found.add(pipe.street) }
  }

  var text = ""
  for street in found {
    text.add(if text.is_empty() { street } else { " / {street}" })
  }

  text
}

pub fn label_of(network: Network, pipe: Pipe) -> Text {
  "{pipe.street}, {named(network, [pipe.from, pipe.to]).join(" to ")}"
}

pub fn headcount(people: Int) -> Text {
  if people == 1 { "1 person" } else { "{people.with_commas()} people" }
}

pub const causes: List<Text> = [
  "Beside the burst",
  "Farther along",
  "Behind a shut valve",
  "Had no supply before",
]

pub fn buttons_for(network: Network, valves: [Int]) -> List<Text> {
  var buttons = List<Text>()
  for valve in valves {
    if network.places[valve].is_shut {
      buttons.extend(["Mark open", "Mark stuck"])
    } else {
      buttons.extend(["Mark shut", "Mark stuck"])
    }
  }

  buttons
}

pub fn steps_for(network: Network, verb: Str, valves: [Int]) -> List<Text> {
  valves.map(valve => "{verb} {network.places[valve].name}, {streets(network, valve)}")
}

pub fn once(network: Network, stopped: [Int]) -> Text {
  "Once {spoken(network, stopped)} {if stopped.size > 1 { "are" } else { "is" }} stopped"
}

pub fn spare_note(network: Network, burst: Pipe, answer: Answer) -> List<Text> {
  spare = valves_beside(network, burst)
    .filter(valve => answer.is_possible and not (answer.closing + shut_now(network)).has(valve))

  closed_later: List<Int> = comeback_for(network, burst)?.closing else []
  var notes = List<Text>()
  for (is_closed, ending) in [
    (false, ", as no water will come that way."),
    (true, " only until supply is restored."),
  ] {
    valves = spare.filter(valve => closed_later.has(valve) == is_closed)
    if valves != [] {
      notes.push("{spoken(network, valves)} can stay open{ending}")
    }
  }

  notes
}

pub fn cost_of_sticking(take network: Network, burst: Pipe, today: Answer, valve: Int) -> Text {
  network.places[valve].kind = :valve(true)
  fallback = answer_for(network, burst)
  if not fallback.is_possible { return "If it sticks: can't isolate" }
  if fallback.people == today.people { return "If it sticks: nobody else goes dry" }
  "If it sticks: {(fallback.people - today.people).with_commas()} more go dry"
}

pub fn notes_on_unpiped(network: Network) -> List<Text> {
  (places_of_kind(network, :reservoir) + places_of_kind(network, :tank)).sorted()
    .filter(source => next_to(network, source).is_empty())
    .map(source => "{network.places[source].name} has no pipe, so the plan leaves it out.")
}

pub fn order_for(network: Network, burst: Pipe, answer: Answer) -> Text {
  ends = named(network, [burst.from, burst.to])
  var order = "{network.title}: burst on {burst.street}, {ends[0]} to {ends[1]}\n\n"
  order.add(
    if answer.is_possible {
      "Valves to close: {answer.closing.size}"
    } else {
      "ISOLATION IS IMPOSSIBLE. No working valve cuts off {spoken(network, feeding(network, burst))}."
    }
  )

  order.add(boxes_for(network, answer))
  if listed_as_shut(network, burst) != [] {
    order.add("\nAlready shut: {spoken(network, listed_as_shut(network, burst))}")
  }

  if stuck_open(network) != [] {
    order.add("\nStuck open: {spoken(network, stuck_open(network))}")
  }

  if stuck_shut(network) != [] {
    order.add("\nStuck shut: {spoken(network, stuck_shut(network))}")
  }

  for note in notes_on_unpiped(network) { order.add("\n{note}") }
  order.add("\n\nWithout water: {dry_text(dry_rows(network, burst, answer.dry))}")
  if comeback_for(network, burst) is some(comeback) {
    order.add("\n\nTo restore supply, once the burst is isolated:")
    for step in steps_for(network, "Close", comeback.closing)
        + steps_for(network, "Open", comeback.opening) {
      order.add("\n[ ] {step}")
    }

    order.add("\nBack in supply: {dry_text(dry_rows(network, burst, comeback.back))}")
  }

  if answer.is_possible { return order }

  stopped = feeding(network, burst)
  later = answer_for(network, burst, stopped)
  order.add("\n\n{once(network, stopped)}, valves to close: {later.closing.size}")
  order
    + "{boxes_for(network, later)}\nWithout water then: {dry_text(dry_rows(network, burst, later.dry))}"
}

fn boxes_for(network: Network, answer: Answer) -> Text {
  answer.closing
    .map(valve => "\n[ ] {network.places[valve].name}, {streets(network, valve)}")
    .join("")
}

pub fn dry_text(rows: [DryRow]) -> Text {
  var text = headcount(rows.sum(row => row.people))
  for row in rows {
    text.add("\n- {row.name}, {headcount(row.people)}")
    if row.rank == 3 { text.add(" (had no supply before)") }
  }

  text
}
