// The answer: what to close, and who goes without water.
import icons { Icon }
import widgets/toasts
import ../desk
import ../map/board { show_burst }
import ../rules/network { Pipe, all_but }
import ../rules/normal { WayBack, way_back }
import ../rules/plan { Plan }
import ../rules/report {
  count_people, is_fed, left_open, list_names, once_stopped, outages, people_in,
}
import ../rules/restoring { Restoration, is_closed_to_restore }
import ../rules/revision { freeing_advice, if_it_sticks }
import ../rules/shutdown { shutdown_for }
import ../rules/unstoppable { unstoppable_route, unstoppable_sources }
import ../rules/work_order { held_open_lines, normal_order, still_dry_lines, work_order }
import ./pipe_finder { PipeFinder }
import ./rows { NeighborhoodRows, ShutList, StuckLists, ValveRow }
import ./unpiped { UnpipedSources }
import ./walk_card { WalkCard }

action copy_order(text: Text) {
  skip if running

  if await Clipboard.write(text) {
    toasts.show("The work order is copied.", kind: :success)
  } else {
    toasts.show("This browser wouldn't copy it.", kind: :error)
  }
}

pub view IsolatePanel() {
  <PipeFinder label="Report a burst" on.pick={desk.report_burst(value)}/>
  <UnpipedSources/>
  if desk.scenario.burst_pipe() is some(burst) and desk.plan is some(plan) {
    <BurstHeading burst={burst}/>
    if plan.unstoppable is none {
      <Totals plan={plan}/>
    } else {
      <Impossible burst={burst} plan={plan}/>
    }
    <WalkCard plan={plan}/>
    if plan.unstoppable is none {
      <ClosingList burst={burst} plan={plan}/>
    } else {
      <OnceStopped burst={burst}/>
    }
    <ShutList plan={plan}/>
    <StuckLists/>
    <DryList plan={plan}/>
    if desk.restoration is some(then) { <Restoring plan={plan} then={then}/> }
    <footer>
      <button on.click={show_burst(burst, plan)}>
        <Icon name={icons.locate_fixed}/>"Show the burst"
      </button>
      <CopyButton on.click={copy_order(work_order(desk.network, burst, plan))}/>
    </footer>
  } else if way_back(desk.network) is some(way) {
    <h2>"No burst is reported"</h2>
    <BackToNormal way={way}/>
    <StuckLists/>
    <footer><CopyButton on.click={copy_order(normal_order(desk.network, way))}/></footer>
  } else {
    <div class="empty">
      <Icon name={icons.mouse_pointer_click}/>
      <h2>"No burst is reported"</h2>
      <p>"Click the pipe that has burst, or find it by its street."</p>
    </div>
    <StuckLists/>
  }
}

view CopyButton(...button) {
  <button ...><Icon name={icons.clipboard_copy}/>"Copy the work order"</button>
}

view BurstHeading(burst: Pipe) {
  <header class="burst-heading">
    <hgroup>
      <h2>"Burst on {burst.street}"</h2>
      <p>"Between {list_names(desk.network, [burst.from, burst.to])}"</p>
    </hgroup>
    <button class="ghost small" on.click={desk.set_burst(none)}>
      <Icon name={icons.check}/>"Mark repaired"
    </button>
  </header>
}

view Totals(plan: Plan) {
  <dl class="totals" aria-live="polite" aria-atomic="true">
    <div class="to-close"><dt>"Valves to close"</dt><dd>"{plan.closing.size}"</dd></div>
    <div class="without">
      <dt>"People without water"</dt><dd>{people_in(desk.network, plan.dry).with_commas()}</dd>
    </div>
  </dl>
}

view Impossible(burst: Pipe, plan: Plan) {
  route = unstoppable_route(plan)
  stuck = route.filter(place => desk.network.places[place].is_stuck())
  source = list_names(desk.network, route[..1])
  others = unstoppable_sources(desk.network, plan).filter(other => other != route[0])

  <div class="impossible" role="alert">
    <h3><Icon name={icons.octagon_alert}/>"Isolation is impossible"</h3>
    if stuck.is_empty() {
      <p>"There is no valve between {source} and the burst. It has to be stopped at the source."</p>
    } else {
      <p>
        "Water from {source} gets to the burst through {list_names(desk.network, stuck)}, which won't close. {freeing_advice(desk.network, burst)}"
      </p>
    }
    if not others.is_empty() {
      <p class="others">
        "No working valve cuts off {list_names(desk.network, others)} either, so stopping one source isn't enough."
      </p>
    }
    <p class="route">
      {route.map(place => desk.network.places[place].name).join(" → ")} " → burst"
    </p>
  </div>
}

view ClosingList(burst: Pipe, plan: Plan) {
  <section aria-label="Closing list" tabindex="-1">
    <h3>"Closing list"</h3>
    <p class="revision" role="status">{desk.revised?.text else ""}</p>
    <p class="isolated" role="status">
      if plan.is_isolated() { "The burst is isolated." }
    </p>
    if not is_fed(desk.network, burst) {
      <p class="muted">"No source feeds this pipe, so there is nothing to close."</p>
    }
    <ul class="rows closing">
      for valve in plan.closing {
        <ValveRow valve={valve}>
          if desk.revised is some(revised) and revised.added.has(valve) {
            <span class="badge warning">"New"</span>
          }
          <small>{if_it_sticks(desk.network, burst, plan, valve)}</small>
        </ValveRow>
      }
    </ul>
    <LeftOpen plan={plan}/>
  </section>
}

view LeftOpen(plan: Plan) {
  for_now = left_open(plan).filter(valve => is_closed_to_restore(desk.restoration, valve))
  spare = all_but(left_open(plan), for_now)

  if not spare.is_empty() {
    <p class="muted spare">
      "{list_names(desk.network, spare)} can stay open, as no water will come that way."
    </p>
  }
  if not for_now.is_empty() {
    <p class="muted spare">
      "{list_names(desk.network, for_now)} can stay open only until supply is restored."
    </p>
  }
}

view OnceStopped(burst: Pipe) {
  then = shutdown_for(desk.network, burst) else return
  heading = once_stopped(desk.network, then.stopped)

  <section class="shutdown" aria-label={heading} tabindex="-1">
    <h3>{heading}</h3>
    <p role="status">
      if then.plan.closing.is_empty() {
        "There is no valve to close then."
      } else {
        "Valves to close then: {then.plan.closing.size}"
      }
    </p>
    <ul class="rows">
      for valve in then.plan.closing { <ValveRow valve={valve}/> }
    </ul>
    <LeftOpen plan={then.plan}/>
    <p role="status">
      "Without water then: {count_people(people_in(desk.network, then.plan.dry))}"
    </p>
    <NeighborhoodRows outages={outages(desk.network, then.plan.dry, then.plan.zone)}/>
  </section>
}

view DryList(plan: Plan) {
  <section aria-label="Dry neighborhoods">
    <h3>"Dry neighborhoods"</h3>
    if plan.dry.is_empty() {
      <p class="muted">"None. An open route still supplies every one."</p>
    }
    <NeighborhoodRows outages={outages(desk.network, plan.dry, plan.zone)}/>
  </section>
}

view Restoring(plan: Plan, then: Restoration) {
  <section class="restoring" aria-label="Restoring supply" tabindex="-1">
    <h3>"To restore supply, once the burst is isolated"</h3>
    if not then.closing.is_empty() {
      <p class="muted">"Close before you open, or water will reach the burst."</p>
    }
    <ol class="rows steps">
      for valve in then.closing { <ValveRow valve={valve} verb="Close"/> }
      for valve in then.opening { <ValveRow valve={valve} verb="Open"/> }
    </ol>
    <p role="status">"Back in supply: {count_people(people_in(desk.network, then.back))}"</p>
    <NeighborhoodRows outages={outages(desk.network, then.back, plan.zone)} are_back={true}/>
  </section>
}

view BackToNormal(way: WayBack) {
  <section class="normal" aria-label="Back to normal" tabindex="-1">
    <h3>"Back to normal"</h3>
    if not way.opening.is_empty() and not way.closing.is_empty() {
      <p class="muted">"Open before you close, so that nobody is cut off on the way."</p>
    }
    <ol class="rows steps">
      for valve in way.opening { <ValveRow valve={valve} verb="Open"/> }
      for valve in way.closing { <ValveRow valve={valve} verb="Close"/> }
    </ol>
    for line in held_open_lines(desk.network, way) { <p class="alert warning held-open">{line}</p> }
    <p role="status">"Without water: {count_people(people_in(desk.network, way.dry))}"</p>
    <NeighborhoodRows outages={outages(desk.network, way.dry, none)}/>
    for line in still_dry_lines(desk.network, way) { <p class="alert warning still-dry">{line}</p> }
  </section>
}
