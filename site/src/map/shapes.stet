// How large each thing on the map is drawn, and where. The picture, its names and the pointer's aim
// all go by this.
import math { pi }
import ../rules/network { Network, Pipe, Place, Point }

// A point in the map's units that isn't rounded, and may be off the map.
pub data Spot { x: F64, y: F64 }

// Half of the widest that the style sheet draws a pipe.
pub const pipe_radius = 6.0

// This ring goes round a valve that's stuck shut.
pub const ring_radius = 17.0

// An outline's stroke lies half outside it.
const half_stroke = 1.0

pub fn radius(place: Place) -> F64 {
  match place.kind {
    :junction => 5.0
    :valve(_) => 13.0
    :reservoir => 40.0
    :tank => 28.0
    :neighborhood(people) => min(19.0 + F64(people).sqrt() / 4.5, 36.0)
  }
}

// How far a place's picture reaches from its center, in the direction of (x, y).
pub fn outline_toward(place: Place, x: F64, y: F64) -> F64 {
  match place.kind {
    :junction => radius(place)
    :reservoir => shore_toward(x, y) + half_stroke
    :valve(_) if place.is_stuck_shut() => ring_radius + half_stroke
    else => radius(place) + half_stroke
  }
}

// A lake's shore is four Bézier curves, each of which starts where the last one ends.
const shore = [
  [(-50.0, -6.0), (-52.0, -30.0), (-24.0, -40.0), (-2.0, -36.0)],
  [(-2.0, -36.0), (20.0, -32.0), (42.0, -40.0), (48.0, -14.0)],
  [(48.0, -14.0), (54.0, 12.0), (40.0, 30.0), (14.0, 35.0)],
  [(14.0, 35.0), (-12.0, 40.0), (-48.0, 26.0), (-50.0, -6.0)],
]

pub const shore_path: Text = "M{shore[0][0].0} {shore[0][0].1}C"
  + shore.flat_map(curve => curve[1..].map(((x, y)) => "{x} {y}")).join(" ")

const shore_points: List<(F64, F64)> =
  shore.flat_map(curve => List.filled_by(32, step => along(curve, F64(step) / 32.0)))

fn along(curve: [(F64, F64); 4], share: F64) -> (F64, F64) {
  rest = 1.0 - share
  weights = [
    rest * rest * rest,
    3.0 * rest * rest * share,
    3.0 * rest * share * share,
    share * share * share,
  ]
  var x = 0.0, y = 0.0
  for i, point in curve {
    (x, y) = (x + weights[i] * point.0, y + weights[i] * point.1)
  }

  (x, y)
}

fn shore_toward(x: F64, y: F64) -> F64 {
  var best = -1.0, reach = 0.0
  for (across, down) in shore_points {
    length = (across * across + down * down).sqrt()
    facing = (across * x + down * y) / length
    if facing > best { (best, reach) = (facing, length) }
  }

  reach
}

pub fn distance(from: Point, to: Point) -> F64 { F64(to.x - from.x).hypot(F64(to.y - from.y)) }

// In degrees, clockwise from east.
pub fn bearing(from: Point, to: Point) -> F64 {
  F64(to.y - from.y).atan2(F64(to.x - from.x)) * 180.0 / pi
}

// Halfway along the part of a pipe that its two places leave showing.
pub fn middle(from: Place, to: Place) -> (F64, F64) {
  length = max(distance(from.at, to.at), 1.0)
  share = (0.5 + (radius(from) - radius(to)) / (2.0 * length)).clamp(0.0, 1.0)
  (
    F64(from.at.x) + F64(to.at.x - from.at.x) * share,
    F64(from.at.y) + F64(to.at.y - from.at.y) * share,
  )
}

pub fn from_point(point: Point, spot: Spot) -> F64 {
  (spot.x - F64(point.x)).hypot(spot.y - F64(point.y))
}

// How far a spot is from a pipe's center line.
pub fn from_pipe(network: Network, pipe: Pipe, spot: Spot) -> F64 {
  (from, to) = (network.places[pipe.from].at, network.places[pipe.to].at)
  (dx, dy) = (F64(to.x - from.x), F64(to.y - from.y))
  share = network.share_along(pipe, spot.x, spot.y)
  (spot.x - F64(from.x) - dx * share).hypot(spot.y - F64(from.y) - dy * share)
}
