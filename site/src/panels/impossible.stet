// A burst that can't be isolated: why not, and what to close once its sources are stopped.
import icons { Icon }
import ../desk
import ../rules/network { Network, Pipe }
import ../rules/plan { Plan }
import ../rules/report { count_people, list_names, once_stopped, outages, people_in }
import ../rules/revision { worth_freeing }
import ../rules/shutdown { shutdown_for }
import ../rules/unstoppable { unstoppable_route, unstoppable_sources }
import ./rows { LeftOpen, NeighborhoodRows, ValveRow }

pub view Impossible(burst: Pipe, plan: Plan) {
  route = unstoppable_route(plan)
  others = unstoppable_sources(desk.network, plan).filter(other => other != route[0])

  <div class="impossible" role="alert">
    <h3><Icon name={icons.octagon_alert}/>"Isolation is impossible"</h3>
    <p>{explanation(desk.network, burst, route)}</p>
    if not others.is_empty() {
      <p class="others">
        "No working valve cuts off {list_names(desk.network, others)} either, so stopping one source isn't enough."
      </p>
    }
    <p class="route">
      {route.map(place => desk.network.places[place].name).join(" → ")} " → burst"
    </p>
  </div>
}

// What lets water along this route to the burst, and what would stop it.
fn explanation(network: Network, burst: Pipe, route: [Int]) -> Text {
  source = list_names(network, route[..1])
  stuck = route.filter(place => network.places[place].is_stuck())
  if stuck.is_empty() {
    return "There is no valve between {source} and the burst. It has to be stopped at the source."
  }

  valves = worth_freeing(network, burst)
  advice = match valves.size {
    0 => "Stop it at the source."
    1 => "Free {list_names(network, valves)}, or stop it at the source."
    else => "Free any one of {list_names(network, valves)}, or stop it at the source."
  }

  "Water from {source} gets to the burst through {list_names(network, stuck)}, which won't close. {advice}"
}

pub view OnceStopped(burst: Pipe) {
  then = shutdown_for(desk.network, burst) else return
  heading = once_stopped(desk.network, then.stopped)

  <section class="shutdown" aria-label={heading} tabindex="-1">
    <h3>{heading}</h3>
    <p role="status">
      if then.plan.closing.is_empty() {
        "There is no valve to close then."
      } else {
        "Valves to close then: {then.plan.closing.size}"
      }
    </p>
    <ul class="rows">
      for valve in then.plan.closing { <ValveRow valve={valve}/> }
    </ul>
    <LeftOpen plan={then.plan}/>
    <p role="status">
      "Without water then: {count_people(people_in(desk.network, then.plan.dry))}"
    </p>
    <NeighborhoodRows outages={outages(desk.network, then.plan.dry, then.plan.zone)}/>
  </section>
}
