// Finds positions for the places that were entered without any.
import vectors { Vec2 }
import ./network { Network, map_height, map_width, point_near }
import ./routes { search }

const pipe_length = 110.0
const elbow_room = 70.0
const margin = 100.0
const rounds = 40

// Moves the loose places until the distance between any two suits the number of pipes between them.
pub fn lay_out(edit network: Network, loose: [Int]) {
  if loose.is_empty() { return }
  is_fresh = loose.size == network.places.size
  var spots = network.places.map(place => Vec2 { x: F64(place.at.x), y: F64(place.at.y) })
  for turn, place in loose { spots[place] = on_spiral(turn) }

  // A place that no pipes lead to counts as a little farther off than the farthest that they do.
  gaps = loose.map(place => {
    routes = search(network, [], [place]).routes
    farthest = routes.map(route => route.size).max() else 1
    routes.map(route => F64(if route.is_empty() { farthest } else { route.size - 1 }))
  })

  for round in 0..rounds {
    for turn, place in loose {
      settle(edit spots, place, gaps[turn], 20.0 * 0.85.powi(round))
    }
  }

  if is_fresh { fit_to_map(edit spots) }
  for _ in 0..rounds {
    for place in loose { make_room(edit spots, place) }
  }

  for place in loose {
    network.places[place].at = point_near(
      spots[place].x.clamp(margin / 2.0, F64(map_width) - margin / 2.0),
      spots[place].y.clamp(margin / 2.0, F64(map_height) - margin / 2.0),
    )
  }
}

// A sunflower's spiral, on which no two starting points are in the same spot.
fn on_spiral(turn: Int) -> Vec2<F64> {
  (angle, reach) = (F64(turn) * 2.4, F64(turn + 1).sqrt() * 30.0)
  Vec2 { x: F64(map_width / 2) + reach * angle.cos(), y: F64(map_height / 2) + reach * angle.sin() }
}

// Nudges one place toward its right distance from each other place. The near ones count for most.
fn settle(edit spots: List<Vec2<F64>>, place: Int, gaps: [F64], boldness: F64) {
  for other, gap in gaps {
    if other == place { continue }
    toward = spots[other] - spots[place]
    excess = toward.length() - gap * pipe_length
    spots[place] += toward.normalize_or_zero().scale(excess * min(boldness / (gap * gap), 0.5))
  }
}

fn make_room(edit spots: List<Vec2<F64>>, place: Int) {
  for other in 0..spots.size {
    away = spots[place] - spots[other]
    if other == place or away.length() >= elbow_room { continue }
    direction = away.normalize() else Vec2 { x: 0.0, y: 1.0 }
    spots[place] += direction.scale((elbow_room - away.length()) / 2.0)
  }
}

// Turns the drawing so that it's longest from left to right, and stretches it over the map.
fn fit_to_map(edit spots: List<Vec2<F64>>) {
  far = spots.max_by(spot => (spot - spots[0]).length().to_int_clamped()) else return
  near = spots.max_by(spot => (spot - far).length().to_int_clamped()) else return
  axis = (far - near).normalize() else Vec2 { x: 1.0, y: 0.0 }

  across = stretch(spots.map(spot => spot.dot(axis)), F64(map_width))
  down = stretch(spots.map(spot => axis.cross(spot)), F64(map_height))
  for place in 0..spots.size { spots[place] = Vec2 { x: across[place], y: down[place] } }
}

fn stretch(values: [F64], room: F64) -> List<F64> {
  var low = values[0], high = values[0]
  for value in values { (low, high) = (min(low, value), max(high, value)) }
  scale = min((room - 2.0 * margin) / max(high - low, 1.0), 1.8)
  values.map(value => room / 2.0 + (value - (low + high) / 2.0) * scale)
}
