import ../testing/sketches { Tangle, sketch }
import ./network { Point }
import ./notation { read_network }
import ./sample { alderwick }

fn apart(one: Point, other: Point) -> F64 { F64(one.x - other.x).hypot(F64(one.y - other.y)) }

fn laid_out(take network: Network) -> Network {
  lay_out(edit network, List.filled_by(network.places.size, place => place))
  network
}

test "no two places land on each other" {
  network =
    laid_out(each(alderwick, sketch("R-V1-N1-V2-N2"), sketch("R N1 N2 N3"), sketch("R-N1 T-N2")))
  for position, place in network.places {
    expect network.places[..position].all(other => apart(place.at, other.at) >= 40.0)
  }
}

test "a place that has a position keeps it, and a loose one goes between its neighbors" {
  network = read_network("tank: T, at 101 99\nvalve: V\njunction: J, at 401 99\nmain: Elm, T, V, J")
  expect network.places[0].at == Point { x: 101, y: 99 }
    and network.places[2].at == Point { x: 401, y: 99 }
  expect apart(network.places[1].at, Point { x: 251, y: 99 }) < 30.0
}

test "any network is laid out clear of the map's edges" (tangle: Tangle) {
  for place in laid_out(tangle.network()).places {
    expect 50 <= place.at.x <= 1150 and 50 <= place.at.y <= 790
  }
}
