// A plan as plain text, to send to a crew.
import ./naming { pipe_name }
import ./network { Network, Pipe }
import ./normal { WayBack }
import ./plan { Plan }
import ./report {
  already_shut, count_people, list_names, once_stopped, outages, people_in, streets_at,
  unpiped_notes,
}
import ./restoring { restoration_for }
import ./shutdown { shutdown_for }
import ./supply { is_normally_supplied }
import ./unstoppable { unstoppable_sources }
import ./zone { Zone }

pub fn work_order(network: Network, burst: Pipe, plan: Plan) -> Text {
  claim result
    == (
      ["{network.title}: burst on {pipe_name(network, burst)}", ""]
        + closing_lines(network, plan)
        + valve_lines("Already shut", network, already_shut(network, plan))
        + valve_lines("Stuck open", network, network.stuck_open_valves())
        + valve_lines("Stuck shut", network, network.stuck_shut_valves())
        + unpiped_notes(network)
        + [""]
        + people_lines("Without water", network, plan.dry, plan.zone)
        + shutdown_lines(network, burst)
        + restoring_lines(network, burst, plan)
    ).join("\n")

  var lines: List<Text> = ["{network.title}: burst on {pipe_name(network, burst)}", ""]
  lines.append(closing_lines(network, plan))
  lines.append(valve_lines("Already shut", network, already_shut(network, plan)))
  lines.append(valve_lines("Stuck open", network, network.stuck_open_valves()))
  lines.append(valve_lines("Stuck shut", network, network.stuck_shut_valves()))
  lines.append(unpiped_notes(network))
  lines.push("")
  lines.append(people_lines("Without water", network, plan.dry, plan.zone))
  lines.append(shutdown_lines(network, burst))
  lines.append(restoring_lines(network, burst, plan))
  lines.join("\n")
}

pub fn normal_order(network: Network, way: WayBack) -> Text {
  claim result
    == (
      ["{network.title}: back to normal", ""]
        + boxes("Open ", network, way.opening)
        + boxes("Close ", network, way.closing)
        + held_open_lines(network, way)
        + valve_lines("Stuck shut", network, network.stuck_shut_valves())
        + [""]
        + people_lines("Without water", network, way.dry, none)
        + still_dry_lines(network, way)
    ).join("\n")

  var lines: List<Text> = ["{network.title}: back to normal", ""]
  lines.append(boxes("Open ", network, way.opening))
  lines.append(boxes("Close ", network, way.closing))
  lines.append(held_open_lines(network, way))
  lines.append(valve_lines("Stuck shut", network, network.stuck_shut_valves()))
  lines.push("")
  lines.append(people_lines("Without water", network, way.dry, none))
  lines.append(still_dry_lines(network, way))
  lines.join("\n")
}

pub fn held_open_lines(network: Network, way: WayBack) -> List<Text> {
  if way.held_open.is_empty() { return [] }
  (valves, relying) = (list_names(network, way.held_open), list_names(network, way.relying))
  ["Leave {valves} open for now, or {relying} would be cut off behind a valve that's stuck shut."]
}

// They're named in the order of the dry rows.
pub fn still_dry_lines(network: Network, way: WayBack) -> List<Text> {
  if way.still_dry.is_empty() { return [] }
  places = outages(network, way.still_dry, none).map(outage => outage.place)
  ["Still dry after the last step: {list_names(network, places)}"]
}

fn closing_lines(network: Network, plan: Plan) -> List<Text> {
  // Each valve of the closing list has a box to tick, and nothing else has one.
  claim if plan.unstoppable is none {
    result.size == 1 + plan.closing.size
      and result[0] == "Valves to close: {plan.closing.size}"
      and (every i, valve in plan.closing {
        result[1 + i] == "[ ] {network.places[valve].name}, {streets_at(network, valve)}"
      })
  }

  claim if plan.unstoppable is not none {
    feeding = list_names(network, unstoppable_sources(network, plan))
    result.size == 1
      and result[0] == "ISOLATION IS IMPOSSIBLE. No working valve cuts off {feeding}."
  }

  if plan.unstoppable is not none {
    sources = list_names(network, unstoppable_sources(network, plan))
    return ["ISOLATION IS IMPOSSIBLE. No working valve cuts off {sources}."]
  }

  ["Valves to close: {plan.closing.size}"] + boxes("", network, plan.closing)
}

fn boxes(verb: Str, network: Network, valves: [Int]) -> List<Text> {
  claim result.size == valves.size
  claim every i, valve in valves {
    result[i] == "[ ] {verb}{network.places[valve].name}, {streets_at(network, valve)}"
  }

  valves.map(valve => "[ ] {verb}{network.places[valve].name}, {streets_at(network, valve)}")
}

fn shutdown_lines(network: Network, burst: Pipe) -> List<Text> {
  claim match shutdown_for(network, burst) {
    none => result.is_empty()
    some(then) => result
      == ["", "{once_stopped(network, then.stopped)}, valves to close: {then.plan.closing.size}"]
        + boxes("", network, then.plan.closing)
        + people_lines("Without water then", network, then.plan.dry, then.plan.zone)
  }

  then = shutdown_for(network, burst) else return []
  ["", "{once_stopped(network, then.stopped)}, valves to close: {then.plan.closing.size}"]
    + boxes("", network, then.plan.closing)
    + people_lines("Without water then", network, then.plan.dry, then.plan.zone)
}

fn restoring_lines(network: Network, burst: Pipe, plan: Plan) -> List<Text> {
  claim match restoration_for(network, burst) {
    none => result.is_empty()
    some(then) => result
      == ["", "To restore supply, once the burst is isolated:"]
        + boxes("Close ", network, then.closing)
        + boxes("Open ", network, then.opening)
        + people_lines("Back in supply", network, then.back, plan.zone)
  }

  then = restoration_for(network, burst) else return []
  ["", "To restore supply, once the burst is isolated:"]
    + boxes("Close ", network, then.closing)
    + boxes("Open ", network, then.opening)
    + people_lines("Back in supply", network, then.back, plan.zone)
}

fn valve_lines(heading: Str, network: Network, valves: [Int]) -> List<Text> {
  if valves.is_empty() { [] } else { ["{heading}: {list_names(network, valves)}"] }
}

// The burst only gets the blame if the place normally has water.
spec fn line_for(network: Network, place: Int) -> Text {
  note = if is_normally_supplied(network, place) { "" } else { " (had no supply before)" }
  "- {network.places[place].name}, {count_people(network.places[place].people())}{note}"
}

fn people_lines(heading: Str, network: Network, places: [Int], zone: read Zone?) -> List<Text> {
  // After the total, each neighborhood has one line, and nothing else has any.
  claim result.size == 1 + places.size
  claim result[0] == "{heading}: {count_people(people_in(network, places))}"
  claim is_permutation(result[1..], places.map(place => line_for(network, place)))

  found = outages(network, places, zone)
  rows = found.map(outage => {
    note = if outage.cause == :never_supplied { " (had no supply before)" } else { "" }
    "- {outage.name}, {count_people(outage.people)}{note}"
  })

  prove rows == found.map(outage => outage.place).map(place => line_for(network, place))
  proof permutation_map(
    found.map(outage => outage.place),
    places,
    place => line_for(network, place),
  )
  ["{heading}: {count_people(people_in(network, places))}"] + rows
}
