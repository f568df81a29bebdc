// Networks that tests sketch in a line of text.
import ../rules/network { Kind, Network, Pipe, Place, Point }

// Builds a network from chains such as "R-V1-N1 N1-S1-T". A name's first letter gives its kind:
// Reservoir, Tank, Valve, Stuck valve, Neighborhood or Junction. X is a valve that has been shut,
// and K one that's normally kept shut. Y is an X that has stuck shut, and L a K that has.
pub fn sketch(chains: Str) -> Network {
  var places = List<Place>(), pipes = List<Pipe>()
  for chain in chains.words() {
    var previous: Int? = none
    for name in chain.split('-') {
      position = places.find_where(place => place.name == name) else places.size
      if position == places.size {
        places.push(Place {
          name,
          kind: kind_of(name[0]),
          at: Point { x: 0, y: 0 },
          is_shut: name[0] is 'X' | 'K' | 'Y' | 'L',
          is_normally_shut: name[0] is 'K' | 'L',
        })
      }

      if previous is some(from) {
        pipes.push(Pipe { street: "Main Street", from, to: position })
      }

      previous = position
    }
  }

  Network { title: "Sketch", places, pipes }
}

table kind_of(letter: u8) -> Kind {
  'R'               => :reservoir
  'T'               => :tank
  'V' or 'X' or 'K' => :valve(false)
  'S' or 'Y' or 'L' => :valve(true)
  'N'               => :neighborhood(100)
  else              => :junction
}

pub fn position_of(network: Network, name: Str) -> Int {
  network.places.find_where(place => place.name == name) else panic("no place has that name")
}

pub fn pipe_between(network: Network, one: Str, other: Str) -> Int {
  (from, to) = (position_of(network, one), position_of(network, other))
  network.pipes.find_where(pipe => pipe.joins(from, to)) else panic("no pipe joins those")
}

pub fn names(network: Network, places: [Int]) -> Text {
  places.map(place => network.places[place].name).join(" ")
}

// A grid of 12 by 14 corners with a valve between each two, which makes 480 places.
pub fn grid_town() -> Network {
  var chains: List<Text> = ["R-V-N0.0"]
  for row in 0..12 {
    for column in 0..14 {
      corner = "N{row}.{column}"
      if row < 11 { chains.push("{corner}-Vs{row}.{column}-N{row + 1}.{column}") }
      if column < 13 { chains.push("{corner}-Ve{row}.{column}-N{row}.{column + 1}") }
    }
  }

  var network = sketch(chains.join(" "))
  for edit place in network.places {
    (before, some(after)) = place.name.cut('.') else continue
    row = before.trim_chars(ascii_set("NVse")).to_int() else panic("a name has its row")
    column = after.to_int() else panic("a name has its column")
    place.at.x = 60 + column * 84 + if before.starts_with("Ve") { 42 } else { 0 }
    place.at.y = 40 + row * 70 + if before.starts_with("Vs") { 35 } else { 0 }
  }

  network
}

// Any network of nine places, including ones with loose ends, double pipes and pipes that loop
// back.
pub type Slot = Int where 0 <= it < 9
pub data Tangle { kinds: [Slot; 9], first_pipe: (Slot, Slot), pipes: List<(Slot, Slot)> }

pub fn Tangle.network(self) -> Network {
  Network {
    title: "Tangle",
    places: List.filled_by(9, i => Place {
      name: "P{i}",
      kind: kind_of("JVVVVSNNT"[@kinds[i]]),
      at: Point { x: 0, y: 0 },
    }),
    pipes: ([@first_pipe] + @pipes[..min(@pipes.size, 14)]).map(((from, to)) => Pipe {
      street: "Main Street",
      from,
      to,
    }),
  }
}
