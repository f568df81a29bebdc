import icons { Icon }
import extra/zoomable { Zoomable }
import ./map/drawing { Drawing }
import ./map/scene { water_scene }
import ./rules/sample { alderwick }

view Page() {
  <div class="room">
    <header>
      <h1><Icon name={icons.droplets}/>"Which Valves to Close"</h1>
    </header>
    <main>
      <section class="map dark" aria-label="Map">
        <Zoomable label="Water mains" fills={true} wheel_zooms={true} most={6.0}>
          <Drawing network={alderwick} scene={water_scene(alderwick, [])}/>
        </Zoomable>
      </section>
    </main>
  </div>
}
