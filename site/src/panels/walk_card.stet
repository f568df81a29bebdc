// Steps through the walk, a stop at a time.
import icons { Icon }
import ../desk
import ../presses { is_echo }
import ../rules/plan { Plan }
import ../rules/walk { caption }

fn start() {
  desk.go_to_step(0)
  Window.focus("walk-on")
}

fn finish() {
  desk.leave_walk()
  Window.focus("walk-start")
}

pub view WalkCard(plan: Plan) {
  if desk.step_number is some(number) {
    <Stepper plan={plan} number={number}/>
  } else {
    <button id="walk-start" class="primary" on.click={start()}>
      <Icon name={icons.footprints}/>
      "Walk out from the burst"
    </button>
  }
}

view Stepper(plan: Plan, number: Int) {
  step = desk.steps.get(number) else return
  words = caption(desk.network, desk.scenario.burst else return, plan, desk.restoration, step)

  <div class="walk" role="group" aria-label="Walk" tabindex="-1">
    <header>
      <small>"Step {number + 1} of {desk.steps.size}"</small>
      <progress aria-label="Steps taken" value={number + 1} max={desk.steps.size}></progress>
      <button class="ghost icon small" aria-label="Leave the walk" on.click={finish()}>
        <Icon name={icons.x}/>
      </button>
    </header>
    <div class="caption" aria-live="polite"><h3>{words.title}</h3><p>{words.text}</p></div>
    <footer>
      <button disabled={number == 0} on.click={desk.go_to_step(number - 1)}>"Back"</button>
      if step.stop is :valve(valve) {
        is_stuck = desk.network.places[valve].is_stuck()
        <button
          on.click={if not is_echo(valve, event) { desk.set_mark(valve, :stuck, not is_stuck) }}
        >
          if is_stuck { "It's freed" } else { "It's stuck" }
        </button>
      }
      <button
        id="walk-on"
        class="primary"
        on.click={if step.stop == :end { finish() } else { desk.go_to_step(number + 1) }}
      >
        if step.stop == :end { "Finish" } else { "Next" }
      </button>
    </footer>
  </div>
}
