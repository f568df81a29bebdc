// The panel's lists of valves and of neighborhoods.
import icons { Icon }
import ../desk
import ../rules/network { all_but }
import ../rules/plan { Plan }
import ../rules/report { Outage, already_shut, left_open, list_names, streets_at }
import ../rules/restoring { is_closed_to_restore }

// `verb` says what to do with it, where a list has steps of both kinds. Any children go after its
// street.
pub view ValveRow(valve: Int, verb: Str = "", children: view()) {
  place = desk.network.places.get(valve) else return

  <li class.is-shut={place.is_shut}>
    if not verb.is_empty() { <span class="verb">{verb}</span> }
    <b class="tag">{place.name}</b>
    <div>
      <span class="where">{streets_at(desk.network, valve)}</span>
      children()
    </div>
    <MarkButtons valve={valve}/>
  </li>
}

view MarkButtons(valve: Int) {
  place = desk.network.places.get(valve) else return

  <span class="marks">
    if place.is_stuck() {
      <MarkButton
        words="Mark freed"
        name={place.name}
        on.click={desk.set_mark(valve, :stuck, false)}
      />
    } else {
      if place.is_shut {
        <MarkButton
          words="Mark open"
          name={place.name}
          on.click={desk.set_mark(valve, :shut, false)}
        />
      } else {
        <MarkButton
          words="Mark shut"
          name={place.name}
          on.click={desk.set_mark(valve, :shut, true)}
        />
      }
      <MarkButton
        words="Mark stuck"
        name={place.name}
        on.click={desk.set_mark(valve, :stuck, true)}
      />
    }
  </span>
}

view MarkButton(words: Str, name: Str, ...button) {
  <button class="small" aria-label="{words}: {name}" ...>{words}</button>
}

// A list under a heading, which isn't drawn if it's empty.
view ValveList(heading: Str, kind: Literal, valves: [Int], ...section) {
  if valves.is_empty() { return }

  <section ...>
    <h3>{heading}</h3>
    <ul class="rows {kind}">
      for valve in valves { <ValveRow valve={valve}/> }
    </ul>
  </section>
}

pub view ShutList(plan: Plan) {
  shut = already_shut(desk.network, plan)

  <ValveList
    heading="Already shut"
    kind="shut"
    valves={shut}
    aria-label="Already shut"
    tabindex="-1"
  />
}

pub view StuckLists() {
  (open, shut) = (desk.network.stuck_open_valves(), desk.network.stuck_shut_valves())

  <ValveList heading="Stuck open" kind="stuck-open" valves={open} aria-label="Valves stuck open"/>
  <ValveList heading="Stuck shut" kind="stuck-shut" valves={shut} aria-label="Valves stuck shut"/>
}

// The valves round the burst that a closing list leaves open.
pub view LeftOpen(plan: Plan) {
  for_now = left_open(plan).filter(valve => is_closed_to_restore(desk.restoration, valve))
  spare = all_but(left_open(plan), for_now)

  if not spare.is_empty() {
    <p class="muted spare">
      "{list_names(desk.network, spare)} can stay open, as no water will come that way."
    </p>
  }
  if not for_now.is_empty() {
    <p class="muted spare">
      "{list_names(desk.network, for_now)} can stay open only until supply is restored."
    </p>
  }
}

// Neighborhoods that are dry, each with its reason. Where the list is of those who come back, the
// only reason worth giving is that one had no supply before.
pub view NeighborhoodRows(outages: [Outage], are_back: Bool = false) {
  <ul class="rows" class.dry={not are_back} class.back={are_back}>
    for outage in outages {
      <li data-cause={outage.cause.name}>
        if are_back { <Icon name={icons.droplet}/> } else { <Icon name={icons.droplet_off}/> }
        <div>
          <b>{outage.name}</b>
          if not are_back or outage.cause == :never_supplied { <small>{outage.cause.label}</small> }
        </div>
        <span class="number">{outage.people.with_commas()}</span>
      </li>
    }
  </ul>
}
