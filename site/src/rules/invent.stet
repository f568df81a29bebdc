// Invents a town on a crooked grid of streets. The same seed always gives the same town.
import random { Rng }
import ./editing { insert_place }
import ./network { Kind, Network, People, Pipe, Place, Point, point_near }
import ./scenario { Scenario }

const columns = 5
const rows = 4

const stems: List<Text> = [
  "Ash", "Bram", "Cold", "Elm", "Fern", "Hart", "Holly", "King", "Lark", "Mar", "Oak", "Rush",
  "Stan", "Thorn", "Wil",
]

const endings: List<Text> = [
  "bury", "combe", "croft", "field", "ford", "gate", "ley", "ton", "wick",
]

const trades: List<Text> = [
  "Abbey", "Bridge", "Castle", "Chapel", "Ferry", "Forge", "Kiln", "Park", "Quarry", "Station",
]

pub fn invent(seed: Int) -> Scenario {
  var rng = random.new(seed)
  var town = Scenario {
    network: Network { title: "{one_of(edit rng, stems)}minster", places: corners(edit rng) },
  }

  town.network.pipes = mains(edit rng)

  // The reservoir feeds one side of the town, and the tank the other.
  (west, east) = (rng.below(rows) * columns, rng.below(rows) * columns + columns - 1)
  add_source(edit town.network, "{one_of(edit rng, stems)}mere", :reservoir, 80, west)
  add_source(edit town.network, "{one_of(edit rng, trades)} Tank", :tank, 1125, east)

  fit_valves(edit rng, edit town)
  town.burst = town.network.pipes.find_where(pipe => pipe.touches(columns + columns / 2))
  town
}

fn one_of(edit rng: Rng, words: [Text]) -> Text { words[rng.below(words.size)] }

// The street corners, row by row. Over half of them are neighborhoods.
fn corners(edit rng: Rng) -> List<Place> {
  var unused = copy stems, places = List<Place>(), junctions = 0
  rng.shuffle(edit unused)
  for corner in 0..columns * rows {
    at = point_near(
      F64(250 + corner % columns * 180 + rng.between(-20, 20)),
      F64(115 + corner / columns * 200 + rng.between(-35, 35)),
    )

    if rng.chance(0.6) and unused.pop() is some(stem) {
      places.push(Place {
        name: stem + one_of(edit rng, endings),
        kind: :neighborhood(People(rng.between(20, 300) * 10)),
        at,
      })
    } else {
      junctions += 1
      places.push(Place { name: "J{junctions}", kind: :junction, at })
    }
  }

  places
}

// Enough pipes to join every corner, and some more that make loops.
fn mains(edit rng: Rng) -> List<Pipe> {
  names = rng.sample(trades, columns + rows)
  var candidates = List<Pipe>()
  for from in 0..columns * rows {
    (column, row) = (from % columns, from / columns)
    if column + 1 < columns {
      candidates.push(Pipe { street: "{names[row]} Road", from, to: from + 1 })
    }

    if row + 1 < rows {
      candidates.push(Pipe { street: "{names[rows + column]} Lane", from, to: from + columns })
    }
  }

  rng.shuffle(edit candidates)
  var group = List.filled_by(columns * rows, corner => corner), laid = List<Pipe>()
  for pipe in candidates {
    (kept, merged) = (group[pipe.from], group[pipe.to])
    if kept == merged and rng.chance(0.6) { continue }
    group = group.map(label => if label == merged { kept } else { label })
    laid.push(pipe)
  }

  laid.sorted_by(pipe => (pipe.from, pipe.to))
}

fn add_source(edit network: Network, name: Str, kind: Kind, x: Int, corner: Int) {
  require network.has_place(corner)

  at = Point { x, y: network.places[corner].at.y }
  network.places.push(Place { name, kind, at })
  network.pipes.push(Pipe { street: "Works Road", from: network.places.size - 1, to: corner })
}

// Most pipes get a valve, and each source's does, so that a burst in the town can be isolated.
fn fit_valves(edit rng: Rng, edit town: Scenario) {
  for position, pipe in copy town.network.pipes {
    (from, to) = (copy town.network.places[pipe.from], copy town.network.places[pipe.to])
    if not from.is_source() and rng.chance(0.25) { continue }
    halfway = Point { x: (from.at.x + to.at.x) / 2, y: (from.at.y + to.at.y) / 2 }
    _ = insert_place(edit town, position, :valve(false), halfway) catch _ {
      panic("a town is far below the limits")
    }
  }
}
