// The steps that bring water back to dry neighborhoods while the burst stays isolated.
import ../desk
import ../rules/plan { Plan }
import ../rules/report { count_people, outages, people_in }
import ../rules/restoring { Restoration }
import ./rows { NeighborhoodRows, ValveRow }

pub view RestoringSteps(plan: Plan, then: Restoration) {
  <section class="restoring" aria-label="Restoring supply" tabindex="-1">
    <h3>"To restore supply, once the burst is isolated"</h3>
    if not then.closing.is_empty() {
      <p class="muted">"Close before you open, or water will reach the burst."</p>
    }
    <ol class="rows steps">
      for valve in then.closing { <ValveRow valve={valve} verb="Close"/> }
      for valve in then.opening { <ValveRow valve={valve} verb="Open"/> }
    </ol>
    <p role="status">"Back in supply: {count_people(people_in(desk.network, then.back))}"</p>
    <NeighborhoodRows outages={outages(desk.network, then.back, plan.zone)} are_back={true}/>
  </section>
}
