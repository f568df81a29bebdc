// The map in its frame, and what a click on it does.
import extra/zoomable { Zoomable }
import ../desk
import ./drawing { Drawing }
import ./scene { plan_scene, water_scene }

live scene = if desk.scenario.burst is some(burst) and desk.plan is some(plan) {
  plan_scene(desk.network, burst, plan)
} else {
  water_scene(desk.network, [])
}

fn click_place(place: Int) {
  if desk.network.places[place].kind is :valve(is_stuck) { desk.set_stuck(place, not is_stuck) }
}

pub view Board() {
  <section class="map dark" aria-label="Map">
    <p class="hint">"Click a pipe to burst it. Click a valve to mark it stuck or freed."</p>
    <Zoomable label="Water mains" fills={true} wheel_zooms={true} most={6.0}>
      <Drawing
        network={desk.network}
        scene={@scene}
        on.pipe={desk.report_burst(value)}
        on.place={click_place(value)}
      />
    </Zoomable>
    <ul class="legend" aria-label="Key">
      <li class="supplied">"Supplied"</li>
      <li class="isolated">"Open to the burst"</li>
      <li class="dry">"Dry"</li>
      <li class="shut">"Close"</li>
      <li class="stuck">"Stuck"</li>
    </ul>
  </section>
}
