// What the pointer and the keys do on the map, which depends on the mode.
import page
import ../desk
import ../editor
import ../rules/network { Place, Point, map_height, map_width }

// New places snap to a grid, which makes straight pipes easy to draw.
const grid = 10

// The point of the map under the pointer, however the map is zoomed.
fn point_under(event: PointerEvent) -> Point? {
  ground = try page.rect(".ground")
  Point {
    x: snap((event.client_x - ground.x) / ground.width, map_width),
    y: snap((event.client_y - ground.y) / ground.height, map_height),
  }
}

fn snap(share: F64, length: Size) -> Int {
  (share * F64(length / grid)).round().to_int_clamped(0, length / grid) * grid
}

// Whether picking this place does anything.
pub fn is_control(place: Place) -> Bool { desk.mode == :draw or place.is_valve() }

pub fn pick_place(place: Int) {
  if desk.mode == :draw { return editor.click_place(place) }
  if desk.network.places[place].kind is :valve(is_stuck) { desk.set_stuck(place, not is_stuck) }
}

pub fn pick_pipe(pipe: Int) {
  if desk.mode == :draw { editor.select(:pipe(pipe)) } else { desk.report_burst(pipe) }
}

pub fn click_pipe(pipe: Int, event: PointerEvent) {
  if desk.mode != :draw { return pick_pipe(pipe) }
  editor.click_pipe(pipe, point_under(event) else return)
}

pub fn click_ground(event: PointerEvent) {
  if desk.mode == :draw { editor.click_ground(point_under(event) else return) }
}
