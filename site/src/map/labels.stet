// Where the map's words go, so that they keep clear of the pipes.
import ../rules/network { Network, Pipe, Place, Point, map_height, map_width }
import ./shapes { bearing, distance, middle, radius }

// The sides of a place where its name can go, best first.
pub table Side | dx: F64 | dy: F64 | anchor: Literal {
  below        | 0.0     | 1.0     | "middle"
  above        | 0.0     | -1.0    | "middle"
  right        | 1.0     | 0.0     | "start"
  left         | -1.0    | 0.0     | "end"
  below_right  | 0.71    | 0.71    | "start"
  above_left   | -0.71   | -0.71   | "end"
  above_right  | 0.71    | -0.71   | "start"
  below_left   | -0.71   | 0.71    | "end"
}

const letter_width = 8.5

pub fn name_side(network: Network, place: Int) -> Side {
  here = network.places[place]
  ends = network.pipes
    .filter(pipe => pipe.touches(place))
    .map(pipe => network.places[pipe.other_end(place)].at)
  Side.all.filter(side => fits(here, side)).min_by(side => crowding(here.at, ends, side))
    else :below
}

// How nearly a pipe points to this side, in tenths. A right angle or more counts as clear.
fn crowding(at: Point, ends: [Point], side: Side) -> Int {
  var worst = 0.0
  for end in ends {
    along = F64(end.x - at.x) * side.dx + F64(end.y - at.y) * side.dy
    worst = max(worst, along / max(distance(at, end), 1.0))
  }

  // A diagonal is only for a place with pipes on all four sides.
  (worst * 10.0).to_int_clamped(0, 10) + if Int(side) >= 4 { 1 } else { 0 }
}

fn fits(place: Place, side: Side) -> Bool {
  reach = radius(place) + F64(place.name.char_count()) * letter_width
  (x, y) = (F64(place.at.x) + side.dx * reach, F64(place.at.y) + side.dy * (radius(place) + 40.0))
  0.0 <= x <= F64(map_width) and 0.0 <= y <= F64(map_height)
}

pub data StreetLabel { street: Text, x: F64, y: F64, degrees: F64 }

// Each street is named once, along its longest pipe, if the name fits there.
pub fn street_labels(network: Network) -> List<StreetLabel> {
  var named = Set<Text>(), labels = List<StreetLabel>()
  for pipe in network.pipes.sorted_by(pipe => -clear_length(network, pipe).to_int_clamped()) {
    if named.has(pipe.street) { continue }
    if clear_length(network, pipe) < F64(pipe.street.char_count()) * 6.0 { continue }
    named.add(pipe.street)
    labels.push(label_along(pipe.street, network.places[pipe.from], network.places[pipe.to]))
  }

  labels
}

fn clear_length(network: Network, pipe: Pipe) -> F64 {
  (from, to) = (network.places[pipe.from], network.places[pipe.to])
  distance(from.at, to.at) - radius(from) - radius(to)
}

fn label_along(street: Str, from: Place, to: Place) -> StreetLabel {
  (x, y) = middle(from, to)
  degrees = bearing(from.at, to.at)

  // The words are never upside down.
  upright = if degrees >= 90.0 {
    degrees - 180.0
  } else if degrees < -90.0 {
    degrees + 180.0
  } else {
    degrees
  }

  StreetLabel { street, x, y, degrees: upright }
}
