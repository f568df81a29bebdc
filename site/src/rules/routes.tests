import ./network { Pipe, Place, Point }

// A ring of five places, 0 to 4, and a sixth that has no pipe.
fn ring() -> Network {
  Network {
    title: "Ring",
    places: List.filled(6, Place { name: "J", kind: :junction, at: Point { x: 0, y: 0 } }),
    pipes: List.filled_by(5, i => Pipe { street: "Ring Road", from: i, to: (i + 1) % 5 }),
  }
}

test "a search takes the shorter way round, with or against a pipe's direction" {
  expect search(ring(), [], [0]).routes == [[0], [0, 1], [0, 1, 2], [0, 4, 3], [0, 4], []]
}

test "a search goes the long way round a shut place" {
  expect search(ring(), [1], [0]).routes == [[0], [], [0, 4, 3, 2], [0, 4, 3], [0, 4], []]
}

test "a search goes nowhere from a start that is shut" {
  expect search(ring(), [0], [0, 5]).routes == [[], [], [], [], [], [5]]
}
