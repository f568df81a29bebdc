// A water network is places joined by pipes. Both are known by their positions in their lists.
import json { Json }

pub const map_width = 1200
pub const map_height = 840

// Any more than this would cover the map.
pub const most_places = 500
pub const most_pipes = 1000

pub type People = Int where 0 <= it <= 10_000_000, "must be from 0 to 10,000,000"

// A stuck valve stays as it is, open or shut. A reservoir and a tank are both sources of water.
pub type Kind = junction | valve(is_stuck: Bool) | reservoir | tank | neighborhood(people: People)

pub data Point { x: Int, y: Int } where 0 <= x <= map_width and 0 <= y <= map_height

// Only a valve has positions.
pub data Place {
  name: Text,
  kind: Kind,
  at: Point,
  is_shut: Bool = false,
  is_normally_shut: Bool = false,
} where kind is :valve(_) or not (is_shut or is_normally_shut)

// Water can run either way along a pipe.
pub data Pipe { street: Text, from: Int, to: Int }

pub data Network { title: Text, places: List<Place> = [], pipes: List<Pipe> = [] }
  where pipes.all(pipe => 0 <= pipe.from < places.size and 0 <= pipe.to < places.size)

pub Kind is Json
pub Point is Json
pub Place is Json
pub Pipe is Json
pub Network is Json

// The nearest point of the map that's on a grid of tens, which makes straight pipes easy to draw.
pub fn point_near(x: F64, y: F64) -> Point {
  Point {
    x: (x / 10.0).round().to_int_clamped(0, map_width / 10) * 10,
    y: (y / 10.0).round().to_int_clamped(0, map_height / 10) * 10,
  }
}

pub fn Place.is_source(self) -> Bool { @kind is :reservoir | :tank }
pub fn Place.is_neighborhood(self) -> Bool { @kind is :neighborhood(_) }
pub fn Place.is_valve(self) -> Bool { @kind is :valve(_) }
pub fn Place.is_stuck(self) -> Bool { @kind is :valve(true) }
pub fn Place.is_stuck_open(self) -> Bool { @is_stuck() and not @is_shut }
pub fn Place.is_stuck_shut(self) -> Bool { @is_stuck() and @is_shut }
pub fn Place.can_close(self) -> Bool { @kind is :valve(false) }

// Any valve will hold water back, unless it's stuck open.
pub fn Place.can_block(self) -> Bool { @can_close() or @is_shut }

pub fn Place.people(self) -> People {
  if @kind is :neighborhood(people) { people } else { 0 }
}

pub fn Pipe.touches(self, place: Int) -> Bool { @from == place or @to == place }

pub fn Pipe.other_end(self, place: Int) -> Int {
  if @from == place { @to } else { @from }
}

pub fn Pipe.joins(self, one: Int, other: Int) -> Bool {
  (@from == one and @to == other) or (@from == other and @to == one)
}

pub fn Network.has_place(self, place: Int) -> Bool { 0 <= place < @places.size }

pub fn Network.joins(self, one: Int, other: Int) -> Bool {
  @pipes.any(pipe => pipe.joins(one, other))
}

// Where a pipe comes nearest to (x, y), as a share of the way from its start to its end.
pub fn Network.share_along(self, pipe: Pipe, x: F64, y: F64) -> F64 {
  (from, to) = (@places[pipe.from].at, @places[pipe.to].at)
  (dx, dy) = (F64(to.x - from.x), F64(to.y - from.y))
  along = (x - F64(from.x)) * dx + (y - F64(from.y)) * dy
  (along / max(dx * dx + dy * dy, 1.0)).clamp(0.0, 1.0)
}

// In order, and so with none twice.
pub spec fn is_rising(places: [Int]) -> Bool {
  every later in 0..places.size {
    every earlier in 0..later { places[earlier] < places[later] }
  }
}

pub fn all_but(places: [Int], left_out: [Int]) -> List<Int> {
  claim every place: Int {
    result.has(place) == (places.has(place) and not left_out.has(place))
  }

  claim if is_rising(places) { is_rising(result) }

  places.filter(place => not left_out.has(place))
}

// The positions of the places that pass a test, in order.
pub fn Network.places_where(self, passes: pure fn(Place) -> Bool) -> List<Int> {
  claim every place: Int {
    result.has(place) == (@has_place(place) and passes(@places[place]))
  }

  claim is_rising(result)

  var found = List<Int>()
  for position, place in @places {
    if passes(place) { found.push(position) }
  }

  found
}

pub fn Network.sources(self) -> List<Int> { @places_where(place => place.is_source()) }
pub fn Network.working_valves(self) -> List<Int> { @places_where(place => place.can_close()) }

pub fn Network.blocking_valves(self) -> List<Int> { @places_where(place => place.can_block()) }

pub fn Network.stuck_open_valves(self) -> List<Int> {
  @places_where(place => place.is_stuck_open())
}

pub fn Network.stuck_shut_valves(self) -> List<Int> {
  claim every valve: Int {
    result.has(valve)
      == (@has_place(valve) and @places[valve].kind == :valve(true) and @places[valve].is_shut)
  }

  claim is_rising(result)

  @places_where(place => place.is_stuck_shut())
}

pub fn Network.shut_valves(self) -> List<Int> {
  claim every valve: Int {
    result.has(valve) == (@has_place(valve) and @places[valve].is_shut)
  }

  claim is_rising(result)

  @places_where(place => place.is_shut)
}

// The valves that are shut when each is in its normal position, unless it's stuck open.
pub fn Network.normally_shut_valves(self) -> List<Int> {
  claim every valve: Int {
    result.has(valve)
      == (@has_place(valve)
        and (@places[valve].kind == :valve(false) or @places[valve].is_shut)
        and @places[valve].is_normally_shut)
  }

  claim is_rising(result)

  @places_where(place => place.can_block() and place.is_normally_shut)
}

pub fn Network.pipes_at(self, place: Int) -> List<Int> {
  claim is_rising(result)
  claim every pipe: Int {
    result.has(pipe) == (0 <= pipe < @pipes.size and @pipes[pipe].touches(place))
  }

  List.filled_by(@pipes.size, pipe => pipe).filter(pipe => @pipes[pipe].touches(place))
}

// For each place, the places that are one pipe away.
pub fn Network.neighbors(self) -> List<List<Int>> {
  claim result.size == @places.size
  claim every place in 0..@places.size {
    every other: Int { result[place].has(other) == @joins(place, other) }
  }

  var neighbors = List.filled(@places.size, List<Int>())
  for done, pipe in @pipes {
    invariant every place in 0..@places.size {
      every other: Int {
        neighbors[place].has(other) == @pipes[..done].any(laid => laid.joins(place, other))
      }
    }

    neighbors[pipe.from].push(pipe.to)
    neighbors[pipe.to].push(pipe.from)
  }

  neighbors
}
