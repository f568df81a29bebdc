// What the pointer and the keys do on the map, which depends on the mode.
import page
import ../desk
import ../editor { Selection }
import ../presses { follows_click, is_echo }
import ../replacing
import ../rules/editing { nearest_point }
import ../rules/network { Place, Point, map_width, point_near }
import ./labels { distance, radius }

// A press that moves less than this many pixels is a click.
const slack = 5.0

// A pointer this near a place or a pipe is on it, in the map's units.
pub const reach = 14.0

// The press that may become a drag. It outlasts the drag, to tell the click that follows from a
// real one.
data Press { pointer: Int, x: F64, y: F64, has_moved: Bool = false }

var press: Press? = none

// The point of the map under the pointer, however the map is zoomed.
fn point_under(event: PointerEvent) -> Point? {
  ground = try page.rect(".ground")
  scale = F64(map_width) / ground.width
  point_near((event.client_x - ground.x) * scale, (event.client_y - ground.y) * scale)
}

// The place that's being dragged gets all of the pointer's events, so they don't say what it's
// over.
fn target_under(event: PointerEvent) -> Selection? {
  point = try point_under(event)
  if place_at(point) is some(place) { :place(place) } else { :pipe(try pipe_at(point)) }
}

fn place_at(point: Point) -> Int? {
  places = desk.network.places
  desk.network
    .places_where(place => distance(place.at, point) <= radius(place) + reach)
    .min_by(place => distance(places[place].at, point).to_int_clamped())
}

fn pipe_at(point: Point) -> Int? {
  gaps = desk.network.pipes.map(pipe => distance(nearest_point(desk.network, pipe, point), point))
  List
    .filled_by(gaps.size, pipe => pipe)
    .filter(pipe => gaps[pipe] <= reach)
    .min_by(pipe => gaps[pipe].to_int_clamped())
}

// Whether picking this place does anything.
pub fn is_control(place: Place) -> Bool { desk.mode == :draw or place.is_valve() }

fn pick_place(place: Int) {
  if desk.mode == :draw { return editor.click_place(place) }
  if desk.network.places[place].kind is :valve(is_stuck) {
    desk.set_mark(place, :stuck, not is_stuck)
  }
}

pub fn key_on_place(place: Int, event: KeyEvent) {
  if not event.repeat { pick_place(place) }
}

pub fn pick_pipe(pipe: Int) {
  if desk.mode == :draw { editor.select(:pipe(pipe)) } else { replacing.report_burst(pipe) }
}

pub fn click_pipe(pipe: Int, event: PointerEvent) {
  if desk.mode != :draw { return pick_pipe(pipe) }
  editor.click_pipe(pipe, point_under(event) else return)
}

pub fn click_ground(event: PointerEvent) {
  if desk.mode == :draw { editor.click_ground(point_under(event) else return) }
}

pub fn click_place(place: Int, event: PointerEvent) {
  was_dragged = @press?.has_moved else false
  @press = none
  if was_dragged or (desk.mode != :draw and is_echo(place, event)) { return }
  pick_place(place)
}

pub fn press_place(place: Int, event: PointerEvent) {
  @press = none

  // The frame zooms at a double click, so it only hears the first half of one on a valve.
  if desk.network.places[place].is_valve() and follows_click(place, event) {
    event.stop_propagation()
  }

  if desk.mode != :draw or event.button != 0 { return }

  // Otherwise the frame would take the drag, and move the whole map.
  event.stop_propagation()
  @press = Press { pointer: event.id, x: event.client_x, y: event.client_y }
  editor.grab(place, point_under(event) else return)
}

pub fn move_pointer(event: PointerEvent) {
  if editor.drag is none { return }
  if edit @press is some(start) and start.pointer == event.id {
    if (event.client_x - start.x).hypot(event.client_y - start.y) > slack { start.has_moved = true }
    if start.has_moved { editor.drag_to(point_under(event) else return) }
  }
}

pub fn lift_pointer(event: PointerEvent) {
  start = @press else return
  if start.pointer != event.id { return }
  if start.has_moved { editor.drop(target_under(event)) } else { editor.cancel_drag() }
}

pub fn cancel_pointer() { editor.cancel_drag() }
