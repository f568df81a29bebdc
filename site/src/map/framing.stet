// Which part of the map is on show.
import page
import extra/zoomable { Zoom }
import ../rules/network { Network, Pipe, map_height, map_width }
import ../rules/plan { Plan }
import ../rules/report { already_shut }
import ../rules/restoring { restoration_for }
import ../rules/shutdown { shutdown_for }

pub const most_zoom = 6.0

// Room for a place and its name, in the map's units.
const margin = 60.0

// The burst's ends, every valve that its plan lists, and those stuck open that lead to it.
fn places_of_plan(network: Network, burst: Pipe, plan: Plan) -> List<Int> {
  var places = [burst.from, burst.to] + plan.closing + already_shut(network, plan)
  places.append(network.stuck_open_valves().filter(valve => plan.zone.inside.has(valve)))
  places.append(network.stuck_shut_valves())
  if shutdown_for(network, burst) is some(then) { places.extend(then.plan.closing) }
  if restoration_for(network, burst) is some(then) { places.extend(then.closing + then.opening) }
  places
}

// The closest view that has all of a plan in it. It's none if the map isn't drawn.
pub fn zoom_for(network: Network, burst: Pipe, plan: Plan) -> Zoom? {
  points = places_of_plan(network, burst, plan).map(place => network.places[place].at)

  // The picture has the frame's shape, and the ground is in the middle of it.
  (picture, ground) = (try page.rect(".drawing"), try page.rect(".ground"))
  (x, width) = span(points.map(point => point.x), map_width, ground.width / picture.width)
  (y, height) = span(points.map(point => point.y), map_height, ground.height / picture.height)
  Zoom.new(scale: min(1.0 / max(width, height), most_zoom), x: x, y: y)
}

// The middle and the size of what covers these positions along one side of the map, as shares of
// the picture. `filled` is the share that the map itself takes up.
fn span(positions: [Int], side: Int, filled: F64) -> (F64, F64) {
  sorted = positions.sorted()
  (low, high, unit) = (F64(sorted[0]), F64(sorted[sorted.size - 1]), filled / F64(side))
  (0.5 + (low + high - F64(side)) / 2.0 * unit, (high - low + 2.0 * margin) * unit)
}
