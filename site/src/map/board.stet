// The map in its frame, and what a click on it does.
import extra/zoomable { Zoomable }
import ../desk
import ./drawing { Drawing }
import ./scene { Scene, plan_scene, walk_scene, water_scene }

live scene = incident_scene()

fn incident_scene() -> Scene {
  (some(burst), some(plan)) =
    (desk.scenario.burst, desk.plan) else return water_scene(desk.network, [])
  number = desk.step_number else return plan_scene(desk.network, burst, plan)
  walk_scene(desk.network, burst, plan, desk.steps[..number + 1])
}

fn click_place(place: Int) {
  if desk.network.places[place].kind is :valve(is_stuck) { desk.set_stuck(place, not is_stuck) }
}

pub view Board() {
  <section class="map dark" aria-label="Map">
    <p class="hint">"Click a pipe to burst it. Click a valve to mark it stuck or freed."</p>
    <Zoomable label="Water mains" fills={true} wheel_zooms={true} most={6.0}>
      <Drawing
        network={desk.network}
        scene={@scene}
        on.pipe={desk.report_burst(value)}
        on.place={click_place(value)}
      />
    </Zoomable>
    <ul class="legend" aria-label="Key">
      <li class="supplied">"Supplied"</li>
      <li class="isolated">"Open to the burst"</li>
      <li class="dry">"Dry"</li>
      <li class="shut">"Close"</li>
      <li class="stuck">"Stuck"</li>
    </ul>
  </section>
}
