// The screen for when there's no burst, but valves are still to be put back or people are dry.
import ../desk
import ../rules/normal { WayBack }
import ../rules/report { count_people, outages, people_in }
import ../rules/work_order { held_open_lines, normal_order, still_dry_lines }
import ./copying { CopyButton }
import ./rows { NeighborhoodRows, StuckLists, ValveRow }

pub view BackToNormalScreen(way: WayBack) {
  <h2>"No burst is reported"</h2>
  <BackToNormal way={way}/>
  <StuckLists/>
  <footer><CopyButton on.click={copying.copy_order(normal_order(desk.network, way))}/></footer>
}

view BackToNormal(way: WayBack) {
  <section class="normal" aria-label="Back to normal" tabindex="-1">
    <h3>"Back to normal"</h3>
    if not way.opening.is_empty() and not way.closing.is_empty() {
      <p class="muted">"Open before you close, so that nobody is cut off on the way."</p>
    }
    <ol class="rows steps">
      for valve in way.opening { <ValveRow valve={valve} verb="Open"/> }
      for valve in way.closing { <ValveRow valve={valve} verb="Close"/> }
    </ol>
    for line in held_open_lines(desk.network, way) { <p class="alert warning held-open">{line}</p> }
    <p role="status">"Without water: {count_people(people_in(desk.network, way.dry))}"</p>
    <NeighborhoodRows outages={outages(desk.network, way.dry, none)}/>
    for line in still_dry_lines(desk.network, way) { <p class="alert warning still-dry">{line}</p> }
  </section>
}
