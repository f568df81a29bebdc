// The map in its frame, with a hint above it and a key below.
import extra/zoomable { Zoom, Zoomable }
import ../desk
import ../editor
import ../rules/network { Pipe }
import ../rules/plan { Plan }
import ../rules/survey { Risk }
import ./drawing { Drawing }
import ./framing { most_zoom, zoom_for }
import ./overlay { Overlay }
import ./scene { Scene, plan_scene, survey_scene, walk_scene, water_scene }

live scene = match desk.mode {
  :isolate => incident_scene()
  :survey => survey_scene(desk.network, desk.exposures)
  :draw => Scene { ..water_scene(desk.network, []), burst: desk.scenario.burst }
}

live hint: Text = match desk.mode {
  :isolate => "Click a pipe to burst it. Click a valve to mark it stuck or freed."
  :survey => "Each pipe shows the share of people that a burst there would cut off."
  :draw => editor.tool.hint
}

fn incident_scene() -> Scene {
  (some(burst), some(plan)) =
    (desk.scenario.burst, desk.plan) else return water_scene(desk.network, [])
  number = desk.step_number else return plan_scene(desk.network, burst, plan)
  walk_scene(desk.network, burst, plan, desk.steps[..number + 1])
}

var zoom = Zoom.new()

pub fn show_burst(burst: Pipe, plan: Plan) {
  @zoom = zoom_for(desk.network, burst, plan) else return
}

pub view Board() {
  task show_all_of_a_new_town {
    restart on desk.network.title

    @zoom = Zoom.new()
  }

  <section
    class="map dark"
    class.far={@zoom.scale < 1.6}
    class.near={@zoom.scale >= 3.0}
    aria-label="Map"
    data-mode={desk.mode.name}
    data-tool={editor.tool.name}
  >
    <p class="hint">{@hint}</p>
    <Zoomable
      label="Water mains"
      zoom={edit @zoom}
      fills={true}
      wheel_zooms={true}
      most={most_zoom}
    >
      <Drawing network={editor.shown} scene={@scene}><Overlay/></Drawing>
    </Zoomable>
    <Legend/>
  </section>
}

view Legend() {
  <ul class="legend" aria-label="Key">
    if desk.mode == :survey {
      for risk in Risk.all { <li data-look={risk.name}>{risk.label}</li> }
    } else {
      <li>"Supplied"</li>
      <li class="isolated">"Open to the burst"</li>
      <li class="dry">"Dry"</li>
      <li class="close">"Close"</li>
      <li class="shut">"Shut"</li>
      <li class="stuck-open">"Stuck open"</li>
      <li class="stuck-shut">"Stuck shut"</li>
    }
  </ul>
}
