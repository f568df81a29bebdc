// What the pointer and the keys do on the map, which depends on the mode.
import page
import ../desk
import ../editor { Selection }
import ../presses { follows_click, is_echo }
import ../rules/network { Place, Point, map_width, point_near }
import ./aim { target_at }
import ./shapes { Spot }

// A press that moves less than this many pixels is a click.
const slack = 5.0

// A pipe that's dragged this near a place's rim ends there, in the map's units.
const drop_margin = 14.0

// The press that may become a drag. It outlasts the drag, to tell the click that follows from a
// real one, and to say where that click is: a browser rounds a click's position, and shifts a
// tap's.
data Press { pointer: Int, x: F64, y: F64, spot: Spot, has_moved: Bool = false }

var press: Press? = none

// What a click would act on, where the mouse is now.
pub var hovered: Selection? = none

// The spot of the map under the pointer, however the map is zoomed.
fn spot_under(event: PointerEvent) -> Spot? {
  ground = try page.rect(".ground")
  scale = F64(map_width) / ground.width
  Spot { x: (event.client_x - ground.x) * scale, y: (event.client_y - ground.y) * scale }
}

fn snapped(spot: Spot) -> Point { point_near(spot.x, spot.y) }

// The browser gives an event to whatever is on top, which is `hearer`. That only counts when
// nothing is near, as when the browser has helped a finger or a screen reader to it.
fn target_of(spot: Spot, hearer: Selection?) -> Selection? {
  target_at(desk.network, spot) else try hearer
}

pub fn element_id(target: Selection) -> HtmlName {
  match target {
    :place(place) => "place-{place}"
    :pipe(pipe) => "pipe-{pipe}"
  }
}

// Whether picking this place does anything.
pub fn is_control(place: Place) -> Bool { desk.mode == :draw or place.is_valve() }

fn pick_place(place: Int) {
  if desk.mode == :draw { return editor.click_place(place) }
  if desk.network.places[place].kind is :valve(is_stuck) {
    desk.set_mark(place, :stuck, not is_stuck)
  }
}

pub fn key_on_place(place: Int, event: KeyEvent) {
  if not event.repeat { pick_place(place) }
}

pub fn pick_pipe(pipe: Int) {
  if desk.mode == :draw { editor.select(:pipe(pipe)) } else { desk.report_burst(pipe) }
}

pub fn click(hearer: Selection?, event: PointerEvent) {
  start = @press.take()
  if start?.has_moved else false { return }

  // A click that a script or a key makes has no press, and is meant for what hears it.
  pressed = if event.click_count > 0 { start?.spot } else { none }
  target = if pressed is some(spot) { target_of(spot, hearer) } else { hearer }
  at = snapped(pressed else (spot_under(event) else return))

  // The browser has given the focus to the hearer, where Enter would act on that.
  if target != hearer and target is some(other) { Window.focus(element_id(other)) }

  match (target, desk.mode == :draw) {
    (some(:place(place)), true) => pick_place(place)
    (some(:place(place)), false) => if not is_echo(place, event) { pick_place(place) }
    (some(:pipe(pipe)), true) => editor.click_pipe(pipe, at)
    (some(:pipe(pipe)), false) => pick_pipe(pipe)
    (none, true) => editor.click_ground(at)
    (none, false) => {}
  }
}

pub fn press_pointer(hearer: Selection?, event: PointerEvent) {
  // A second finger doesn't take over a drag.
  if editor.drag is not none and @press?.pointer != event.id { return }

  spot = spot_under(event) else return
  @press = Press { pointer: event.id, x: event.client_x, y: event.client_y, spot }
  some(:place(place)) = target_of(spot, hearer) else return

  // The frame zooms at a double click, so it only hears the first half of one on a valve.
  if desk.network.places[place].is_valve() and follows_click(place, event) {
    event.stop_propagation()
  }

  if desk.mode != :draw or event.button != 0 { return }

  // Otherwise the frame would take the drag, and move the whole map.
  event.stop_propagation()
  editor.grab(place, snapped(spot))
}

pub fn move_pointer(event: PointerEvent) {
  spot = spot_under(event) else return
  if editor.drag is none {
    @hovered = target_at(desk.network, spot)
  } else if edit @press is some(start) and start.pointer == event.id {
    if (event.client_x - start.x).hypot(event.client_y - start.y) > slack { start.has_moved = true }
    if start.has_moved { editor.drag_to(snapped(spot)) }
  }
}

pub fn lift_pointer(event: PointerEvent) {
  start = @press else return
  if start.pointer != event.id { return }
  if not start.has_moved { return editor.cancel_drag() }

  spot = spot_under(event) else return editor.cancel_drag()
  editor.drop(target_at(desk.network, spot, margin: drop_margin))
}

pub fn cancel_pointer() { editor.cancel_drag() }
pub fn leave_pointer() { @hovered = none }
