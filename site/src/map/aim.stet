// Which place or pipe a pointer is on. This goes by what's drawn, and not by what's on top.
import ../editor { Selection }
import ../rules/network { Network }
import ./shapes { Spot, from_pipe, from_point, outline_toward, pipe_radius, radius }

// How far a pointer may miss a pipe's center line, or a place's rim, in the map's units.
pub const pipe_reach = 14.0
pub const place_margin = 8.0

pub fn target_at(network: Network, spot: Spot, margin: F64 = place_margin) -> Selection? {
  from_center = network.places.map(place => from_point(place.at, spot))
  from_rim = List.filled_by(from_center.size, place => {
    here = network.places[place]
    from_center[place] - outline_toward(here, spot.x - F64(here.at.x), spot.y - F64(here.at.y))
  })

  if nearest(from_center, place => from_rim[place] <= 0.0) is some(place) { return :place(place) }

  from_line = network.pipes.map(pipe => from_pipe(network, pipe, spot))
  near_pipe = nearest(from_line, pipe => from_line[pipe] <= pipe_reach)
  place = nearest(from_rim, other => from_center[other] <= radius(network.places[other]) + margin)
    else return :pipe(try near_pipe)
  pipe = near_pipe else return :place(place)

  // A place's margin covers its own pipes, or a junction would be too small to hit.
  if network.pipes[pipe].touches(place) or from_rim[place] < from_line[pipe] - pipe_radius {
    :place(place)
  } else {
    :pipe(pipe)
  }
}

// The position of the least gap among those that count. A tie goes to the last, which is drawn on
// top, and gaps are rounded so that pipes along one line do tie.
fn nearest(gaps: [F64], counts: fn(Int) -> Bool) -> Int? {
  List
    .filled_by(gaps.size, position => position)
    .filter(counts)
    .min_by(position => ((gaps[position] * 1000.0).round().to_int_clamped(), -position))
}
