// A plan as plain text, to send to a crew.
import ./naming { pipe_name }
import ./network { Network, Pipe }
import ./plan { Plan }
import ./report { count_people, list_names, outages, people_in, streets_at }

pub fn work_order(network: Network, burst: Pipe, plan: Plan) -> Text {
  var lines: List<Text> = ["{network.title}: burst on {pipe_name(network, burst)}", ""]
  if plan.unstoppable is some(source) {
    lines.push("ISOLATION IS IMPOSSIBLE. No working valve cuts off {network.places[source].name}.")
  } else {
    lines.push("Valves to close: {plan.closing.size}")
    for valve in plan.closing {
      lines.push("[ ] {network.places[valve].name}, {streets_at(network, valve)}")
    }
  }

  stuck = network.places_where(place => place.is_stuck())
  if not stuck.is_empty() { lines.push("Stuck open: {list_names(network, stuck)}") }

  lines.append(["", "Without water: {count_people(people_in(network, plan.dry))}"])
  for outage in outages(network, plan) {
    lines.push("- {outage.name}, {count_people(outage.people)}")
  }

  lines.join("\n")
}
