// The fields of the place or the pipe that's selected.
import icons { Icon }
import widgets/toasts
import ../desk
import ../editor { Selection }
import ../presses { is_echo }
import ../rules/editing { rename_place, rename_street, set_people }
import ../rules/naming { kind_name }
import ../rules/report { list_names }
import ../rules/scenario { Mark }

pub view Inspector(selection: Selection) {
  <div class="inspector card stack">
    match selection {
      :place(place) => <PlaceFields place={place}/>
      :pipe(pipe) => <PipeFields pipe={pipe}/>
    }
    <button class="danger" on.click={editor.remove_selection()}>
      <Icon name={icons.trash_2}/>"Remove"
    </button>
  </div>
}

view PlaceFields(place: Int) {
  here = desk.network.places.get(place) else return

  <h3>"Selected {kind_name(here.kind)}"</h3>
  <Field label="Name" saved={here.name} detail={:name(place)}/>
  match here.kind {
    :neighborhood(people) => <Field label="People" saved="{people}" detail={:people(place)}/>
    :valve(is_stuck) => {
      <Switch label="Shut now" valve={place} mark={:shut} is_on={here.is_shut} disabled={is_stuck}/>
      <Switch
        label="Normally shut"
        valve={place}
        mark={:normally_shut}
        is_on={here.is_normally_shut}
      />
      <Switch
        label={if here.is_shut { "Stuck shut" } else { "Stuck open" }}
        valve={place}
        mark={:stuck}
        is_on={is_stuck}
      />
      <small class="muted">"A stuck valve can't be opened or shut until it's freed."</small>
    }
    else => {}
  }
}

view Switch(label: Str, valve: Int, mark: Mark, is_on: Bool, disabled: Bool = false) {
  <label>
    <input
      type="checkbox"
      role="switch"
      checked={is_on}
      disabled={disabled}
      on.click={if is_echo(valve, event, mark: mark) { event.prevent_default() }}
      on.change={desk.set_mark(valve, mark, checked)}
    />
    {label}
  </label>
}

view PipeFields(pipe: Int) {
  laid = desk.network.pipes.get(pipe) else return

  <h3>"Pipe between {list_names(desk.network, [laid.from, laid.to])}"</h3>
  <Field label="Street" saved={laid.street} detail={:street(pipe)}/>
}

type Detail = name(place: Int) | people(place: Int) | street(pipe: Int)

// Returns the reason if it's refused.
fn save(detail: Detail, typed: Str) -> Text? {
  editor.attempt(scenario => match detail {
    :name(place) => rename_place(edit scenario, place, typed)
    :people(place) => set_people(edit scenario, place, typed)
    :street(pipe) => rename_street(edit scenario, pipe, typed)
  })
}

// Saves at Enter or when the focus leaves. Text that's refused stays there to be corrected.
view Field(label: Str, saved: Str, detail: Detail) {
  var typed: Text = saved
  var problem: Text? = none

  // The click that takes the focus often takes the field away too, with its message.
  fn warn_if_refused() {
    if @problem is some(message) {
      toasts.show("“{@typed}” wasn't saved. {message}", kind: :warning)
    }
  }

  <div>
    <label>
      {label}
      <input
        value={edit @typed}
        aria-invalid={@problem is not none}
        on.change={@problem = save(detail, @typed)}
        on.blur={warn_if_refused()}
      />
    </label>
    if @problem is some(message) { <small class="danger" role="alert">{message}</small> }
  </div>
}
