// The screen for a burst: what to close, and who goes without water.
import icons { Icon }
import ../desk
import ../map/board { show_burst }
import ../rules/network { Pipe }
import ../rules/plan { Plan }
import ../rules/report { is_fed, list_names, outages, people_in }
import ../rules/revision { if_it_sticks }
import ../rules/work_order { work_order }
import ./copying { CopyButton }
import ./impossible { Impossible, OnceStopped }
import ./restoring_steps { RestoringSteps }
import ./rows { LeftOpen, NeighborhoodRows, ShutList, StuckLists, ValveRow }
import ./walk_card { WalkCard }

pub view BurstScreen(burst: Pipe, plan: Plan) {
  <BurstHeading burst={burst}/>
  if plan.unstoppable is none {
    <Totals plan={plan}/>
  } else {
    <Impossible burst={burst} plan={plan}/>
  }
  <WalkCard plan={plan}/>
  if plan.unstoppable is none {
    <ClosingList burst={burst} plan={plan}/>
  } else {
    <OnceStopped burst={burst}/>
  }
  <ShutList plan={plan}/>
  <StuckLists/>
  <DryList plan={plan}/>
  if desk.restoration is some(then) { <RestoringSteps plan={plan} then={then}/> }
  <footer>
    <button on.click={show_burst(burst, plan)}>
      <Icon name={icons.locate_fixed}/>"Show the burst"
    </button>
    <CopyButton on.click={copying.copy_order(work_order(desk.network, burst, plan))}/>
  </footer>
}

view BurstHeading(burst: Pipe) {
  <header class="burst-heading">
    <hgroup>
      <h2>"Burst on {burst.street}"</h2>
      <p>"Between {list_names(desk.network, [burst.from, burst.to])}"</p>
    </hgroup>
    <button class="ghost small" on.click={desk.set_burst(none)}>
      <Icon name={icons.check}/>"Mark repaired"
    </button>
  </header>
}

view Totals(plan: Plan) {
  <dl class="totals" aria-live="polite" aria-atomic="true">
    <div class="to-close"><dt>"Valves to close"</dt><dd>"{plan.closing.size}"</dd></div>
    <div class="without">
      <dt>"People without water"</dt><dd>{people_in(desk.network, plan.dry).with_commas()}</dd>
    </div>
  </dl>
}

view ClosingList(burst: Pipe, plan: Plan) {
  <section aria-label="Closing list" tabindex="-1">
    <h3>"Closing list"</h3>
    <p class="revision" role="status">{desk.revised?.text else ""}</p>
    <p class="isolated" role="status">
      if plan.is_isolated() { "The burst is isolated." }
    </p>
    if not is_fed(desk.network, burst) {
      <p class="muted">"No source feeds this pipe, so there is nothing to close."</p>
    }
    <ul class="rows closing">
      for valve in plan.closing {
        <ValveRow valve={valve}>
          if desk.revised is some(revised) and revised.added.has(valve) {
            <span class="badge warning">"New"</span>
          }
          <small>{if_it_sticks(desk.network, burst, plan, valve)}</small>
        </ValveRow>
      }
    </ul>
    <LeftOpen plan={plan}/>
  </section>
}

view DryList(plan: Plan) {
  <section aria-label="Dry neighborhoods">
    <h3>"Dry neighborhoods"</h3>
    if plan.dry.is_empty() {
      <p class="muted">"None. An open route still supplies every one."</p>
    }
    <NeighborhoodRows outages={outages(desk.network, plan.dry, plan.zone)}/>
  </section>
}
