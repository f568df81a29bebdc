// The rows of the panel's lists.
import icons { Icon }
import ../desk
import ../rules/report { Outage, streets_at }

// `verb` says what to do with it, where a list has steps of both kinds.
pub view ValveRow(valve: Int, verb: Str = "") {
  place = desk.network.places.get(valve) else return

  <li class.is-shut={place.is_shut}>
    if not verb.is_empty() { <span class="verb">{verb}</span> }
    <b class="tag">{place.name}</b>
    <div class="where">{streets_at(desk.network, valve)}</div>
    <MarkButtons valve={valve}/>
  </li>
}

pub view MarkButtons(valve: Int) {
  place = desk.network.places.get(valve) else return

  <span class="marks">
    if place.is_stuck() {
      <MarkButton
        words="Mark freed"
        name={place.name}
        on.click={desk.set_mark(valve, :stuck, false)}
      />
    } else {
      if place.is_shut {
        <MarkButton
          words="Mark open"
          name={place.name}
          on.click={desk.set_mark(valve, :shut, false)}
        />
      } else {
        <MarkButton
          words="Mark shut"
          name={place.name}
          on.click={desk.set_mark(valve, :shut, true)}
        />
      }
      <MarkButton
        words="Mark stuck"
        name={place.name}
        on.click={desk.set_mark(valve, :stuck, true)}
      />
    }
  </span>
}

view MarkButton(words: Str, name: Str, ...button) {
  <button class="small" aria-label="{words}: {name}" ...>{words}</button>
}

pub view DryRows(outages: [Outage]) {
  <ul class="rows dry">
    for outage in outages {
      <li data-cause={outage.cause.name}>
        <Icon name={icons.droplet_off}/>
        <div><b>{outage.name}</b><small>{outage.cause.label}</small></div>
        <span class="number">{outage.people.with_commas()}</span>
      </li>
    }
  </ul>
}
