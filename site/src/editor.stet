// Drawing a network: the tool in hand, what's selected, and what each click does.
import widgets/toasts
import ./desk
import ./questions { may_remove }
import ./rules/editing { Refusal, add_place, insert_place, lay_pipe, remove_pipe, remove_place }
import ./rules/network { Kind, Network, Point, point_near }
import ./rules/scenario { Scenario }

// `adds` is the kind of place that a click puts on the ground or on a pipe.
pub table Tool | label: Str     | adds: Kind?        | hint: Str {
  select       | "Select"       | none               | "Click a place or a pipe to change it. Drag a place to move it."
  pipe         | "Pipe"         | :junction          | "Drag from a place to another or to a pipe, or click each in turn. Click the last again to stop."
  valve        | "Valve"        | :valve(false)      | "Click a pipe to fit a valve there."
  junction     | "Junction"     | :junction          | "Click a pipe or the ground to add a junction."
  neighborhood | "Neighborhood" | :neighborhood(500) | "Click a pipe or the ground to add a neighborhood."
  tank         | "Tank"         | :tank              | "Click a pipe or the ground to add a tank."
  reservoir    | "Reservoir"    | :reservoir         | "Click a pipe or the ground to add a reservoir."
}

pub type Selection = place(Int) | pipe(Int)

pub var tool = Tool.select
pub var selection: Selection? = none

// The place that the next pipe will start from.
live loose_end: Int? = if @tool == :pipe and @selection is some(:place(place)) {
  place
} else {
  none
}

pub fn pick_tool(next: Tool) {
  let_go()
  @tool = next
}

// A selection is a position in a list, so it has to go whenever the lists may have shifted.
pub fn let_go() {
  @selection = none
  @drag = none
}

pub fn select(next: Selection) { @selection = next }

// Makes a change as one step of Undo. If it's refused, nothing changes and this says why.
pub fn attempt(change: fn(edit Scenario) fails Refusal) -> Text? {
  var next = copy desk.scenario
  change(edit next) catch refusal { return refusal.message }
  desk.commit(next)
  none
}

// Makes a change that ends at a place, runs any loose pipe to that place, and selects it.
fn build(change: fn(edit Scenario) -> Int fails Refusal) {
  from = @loose_end
  var place = 0
  problem = attempt(scenario => {
    place = change(edit scenario)

    // Cutting into one of the loose end's own pipes has joined the two already.
    is_new = place >= desk.network.places.size
    if from is some(start) and not (is_new and scenario.network.joins(start, place)) {
      lay_pipe(edit scenario, start, place)
    }
  })

  if problem is some(message) {
    toasts.show(message, kind: :warning)
  } else {
    select(:place(place))
  }
}

pub fn click_ground(at: Point) {
  kind = @tool.adds else return let_go()
  build(scenario => add_place(edit scenario, kind, at))
}

pub fn click_pipe(pipe: Int, at: Point) {
  kind = @tool.adds else return select(:pipe(pipe))
  build(scenario => insert_place(edit scenario, pipe, kind, at))
}

pub fn click_place(place: Int) {
  if @loose_end == place { let_go() } else { build(_ => place) }
}

pub action remove_selection() {
  skip if running

  var next = copy desk.scenario
  match @selection else return {
    :place(place) => remove_place(edit next, place)
    :pipe(pipe) => remove_pipe(edit next, pipe)
  }

  if not await may_remove(next) { return }

  let_go()
  desk.commit(next)
}

// A drag starts where a place is gripped. It lays a pipe with that tool, and moves the place with
// any other.
pub data Drag { place: Int, grip: Point, to: Point }

pub var drag: Drag? = none

// The network as it would be if the place were dropped now. Nothing is saved until it is.
pub live shown: Network = if @drag is some(drag) and @tool != :pipe {
  moved(desk.network, drag)
} else {
  desk.network
}

fn moved(take network: Network, held: Drag) -> Network {
  at = network.places[held.place].at
  network.places[held.place].at =
    point_near(F64(at.x + held.to.x - held.grip.x), F64(at.y + held.to.y - held.grip.y))
  network
}

pub fn grab(place: Int, grip: Point) { @drag = Drag { place, grip, to: grip } }

pub fn drag_to(to: Point) {
  if edit @drag is some(held) { held.to = to }
}

pub fn cancel_drag() { @drag = none }

// `target` is what's under the pointer, unless that's just the ground.
pub fn drop(target: Selection?) {
  held = copy (@drag else return)
  network = copy @shown
  let_go()
  select(:place(held.place))
  if @tool != :pipe { return desk.commit(Scenario { ..desk.scenario, network }) }
  match target {
    some(:place(place)) => click_place(place)
    some(:pipe(pipe)) => click_pipe(pipe, held.to)
    none => click_ground(held.to)
  }

  let_go()
}
