// How a plan changes when a valve sticks or is freed.
import ./network { Network, Pipe }
import ./plan { Plan, plan_for }
import ./report { count_people, list_names, people_in }

pub data Revision { added: List<Int>, text: Text }

pub fn revision(network: Network, valve: Int, before: Plan, after: Plan) -> Revision {
  added = after.closing.filter(other => not before.closing.has(other))
  dropped = before.closing.filter(other => other != valve and not after.closing.has(other))
  extra = people_in(network, after.dry) - people_in(network, before.dry)

  var changes = List<Text>()
  if after.unstoppable is not none {
    changes.push("The burst can't be isolated.")
  } else {
    if not added.is_empty() { changes.push("Now close {list_names(network, added)}.") }
    if not dropped.is_empty() {
      changes.push("There's no longer a need to close {list_names(network, dropped)}.")
    }

    if extra > 0 { changes.push("That cuts off another {count_people(extra)}.") }
    if extra < 0 { changes.push("That spares {count_people(-extra)}.") }
  }

  place = network.places[valve]
  effect = if changes.is_empty() { "The closing list stays the same." } else { changes.join(" ") }
  Revision {
    added,
    text: "{place.name} is {if place.is_stuck() { "stuck" } else { "freed" }}. {effect}",
  }
}

// What it would cost if a valve on the closing list turned out to be stuck.
pub fn if_it_sticks(network: Network, burst: Pipe, plan: Plan, valve: Int) -> Text {
  var worse = network
  worse.places[valve].kind = :valve(true)
  fallback = plan_for(worse, burst)
  if fallback.unstoppable is not none { return "If it sticks: can't isolate" }

  extra = people_in(network, fallback.dry) - people_in(network, plan.dry)
  if extra == 0 {
    "If it sticks: nobody else goes dry"
  } else {
    "If it sticks: {extra.with_commas()} more go dry"
  }
}
