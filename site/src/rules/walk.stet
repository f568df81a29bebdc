// The walk outward from a burst, a valve at a time. It explains a plan, and never decides one.
import ./network { Network }
import ./plan { Plan }
import ./report { count_people, list_names, outages }
import ./restoring { Restoration, is_closed_to_restore }
import ./routes { search }
import ./sections { Section, section_of, sections_of }

pub type Stop = burst | valve(Int) | end

pub data Step {
  stop: Stop,
  // The sections that adjoin at this stop, apart from those that the walk had already entered.
  beyond: List<Section> = [],
  // The walk only goes on into them through a valve that's stuck open, or from the burst itself.
  enters: Bool = false,
}

pub fn walk(network: Network, burst: Int) -> List<Step> {
  first = section_of(network, burst)
  var steps: List<Step> = [Step { stop: :burst, beyond: [first], enters: true }]
  var entered: List<Section> = [first], valves = copy first.valves, done = 0

  // Once the walk has met a source, no valve can help.
  while done < valves.size and not has_source(network, entered) {
    valve = valves[done]
    unwalked =
      network.pipes_at(valve).filter(pipe => entered.all(section => not section.pipes.has(pipe)))
    step = Step {
      stop: :valve(valve),
      beyond: sections_of(network, unwalked),
      enters: network.places[valve].is_stuck_open(),
    }

    if step.enters {
      entered.extend(step.beyond)
      for next in step.beyond.flat_map(section => section.valves) {
        if not valves.has(next) { valves.push(next) }
      }
    }

    steps.push(step)
    done += 1
  }

  steps + [Step { stop: :end }]
}

fn has_source(network: Network, sections: [Section]) -> Bool {
  sections.any(section => section.places.any(place => network.places[place].is_source()))
}

// The places on the way from the burst to a valve that the walk comes to.
pub fn trail_to(network: Network, burst: Int, valve: Int) -> List<Int> {
  others = network.blocking_valves().filter(other => other != valve)
  search(network, others, [network.pipes[burst].from, network.pipes[burst].to]).routes[valve]
}

pub data Caption { title: Text, text: Text }

pub fn caption(
  network: Network,
  burst: Int,
  plan: Plan,
  restoration: read Restoration?,
  step: Step,
) -> Caption {
  match step.stop {
    :burst => opening(network, step.beyond[0])
    :valve(valve) => at_valve(network, burst, plan, restoration, step, valve)
    :end => ending(network, plan)
  }
}

fn opening(network: Network, section: Section) -> Caption {
  edge = if section.valves.is_empty() {
    "It has no valves at all."
  } else {
    "It ends at {list_names(network, section.valves)}."
  }

  Caption {
    title: "Start at the burst",
    text: "The burst is in the section {section.whereabouts(network)}. {edge}",
  }
}

fn at_valve(
  network: Network,
  burst: Int,
  plan: Plan,
  restoration: read Restoration?,
  step: Step,
  valve: Int,
) -> Caption {
  name = network.places[valve].name
  sections = step.beyond.map(section => adjoining(network, burst, section, valve)).join(" and ")
  beyond = if step.beyond.is_empty() {
    "There's nothing new beyond it."
  } else {
    "It leads to {sections}."
  }

  (title, verdict) = if step.enters {
    ("{name} is stuck", "It won't close, so the walk goes through.")
  } else if network.places[valve].is_stuck_shut() {
    ("{name} is stuck shut", "It won't open, and no water gets through it.")
  } else if network.places[valve].is_shut {
    ("{name} is already shut", "No water gets through it.")
  } else if plan.unstoppable is not none {
    ("{name} would close", "That's no use while another route stays open.")
  } else if plan.closing.has(valve) {
    ("Close {name}", "Water would come in from that side.")
  } else if is_closed_to_restore(restoration, valve) {
    ("Leave {name} open for now", "It can stay open only until supply is restored.")
  } else {
    ("Leave {name} open", "No water can come that way once the listed valves are closed.")
  }

  Caption { title, text: "{beyond} {verdict}" }
}

// A section that's named for its street could be taken for the burst's, so its far valves are
// given.
fn adjoining(network: Network, burst: Int, section: Section, valve: Int) -> Text {
  whereabouts = section.whereabouts(network)
  if whereabouts != "along {network.pipes[burst].street}"
      and whereabouts != section_of(network, burst).whereabouts(network) {
    return "the section {whereabouts}"
  }

  far = section.valves.filter(other => other != valve)
  reach = if far.is_empty() { "" } else { ", as far as {list_names(network, far)}" }
  "another section {whereabouts}{reach}"
}

fn ending(network: Network, plan: Plan) -> Caption {
  if plan.unstoppable is some(source) {
    return Caption {
      title: "The walk has met a source",
      text: "No working valve stands between {network.places[source].name} and the burst.",
    }
  }

  farther = outages(network, plan.dry, plan.zone).filter(outage => outage.cause == :farther_along)
  if farther.is_empty() {
    return Caption {
      title: "Look farther along",
      text: "The burst is cut off, and nobody farther along loses supply.",
    }
  }

  names = list_names(network, farther.map(outage => outage.place))
  people = count_people(farther.sum(outage => outage.people))
  Caption {
    title: "Look farther along",
    text: "The burst is cut off, and so is the last route to {names}, with {people}.",
  }
}
