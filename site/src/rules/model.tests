// Towns of every awkward shape, and a slow answer for each that shares no code with the rules.
import random { Rng }
import ./helpers { wet_places }
import ./network { Kind, Network, People, Pipe, Place, Point }
import ./scenario { Scenario }

const crowds: List<People> = [0, 0, 1, 37, 410, 410, 2900, 10_000_000]

// A town of up to 48 places, with a burst. Many pipes meet at its first place, which makes for long
// lists, and some of its parts have no pipe to the rest. Mid-job, its valves are in any position,
// and in half of the towns some are stuck shut.
pub fn odd_town(seed: Int, is_mid_job: Bool = false) -> Scenario {
  var rng = random.new(seed)
  var network = Network { title: "Town {seed}" }

  // The names are shuffled, so that their order says nothing about the places'.
  var numbers = List.filled_by(rng.between(3, 48), number => number)
  rng.shuffle(edit numbers)
  for place, number in numbers {
    from = if place < 2 or rng.chance(0.4) { 0 } else { rng.between(max(place - 2, 1), place - 1) }
    kind = if place == 0 {
      Kind.neighborhood(crowds[rng.below(crowds.size)])
    } else if from == 0 and rng.chance(0.95) {
      Kind.valve(false)
    } else {
      odd_kind(edit rng)
    }

    at = Point { x: 80 + place % 8 * 150, y: 80 + place / 8 * 135 }
    network.places.push(Place { name: "P{number}", kind, at })
    if rng.chance(0.85) { join(edit rng, edit network, from, place) }
  }

  for _ in 0..rng.below(numbers.size) {
    join(edit rng, edit network, rng.between(1, numbers.size - 1), rng.between(1, numbers.size - 1))
  }

  join(edit rng, edit network, 0, 1)
  rng.shuffle(edit network.pipes)
  at_hub = network.pipes.find_where(pipe => pipe.from == 0 or pipe.to == 0)
  burst = if rng.chance(0.6) { at_hub } else { rng.below(network.pipes.size) }
  if is_mid_job {
    move_valves(edit rng, edit network)
    if rng.chance(0.5) { stick_shut_valves(edit rng, edit network) }
  }

  Scenario { network, burst }
}

pub fn move_valves(edit rng: Rng, edit network: Network) {
  share = rng.float()
  for edit place in network.places {
    if place.kind is not :valve(_) { continue }
    place.is_normally_shut = rng.chance(0.25)
    place.is_shut =
      place.kind == :valve(false) and rng.chance(if place.is_normally_shut { 0.8 } else { share })
  }
}

// Some of the shut valves won't open.
pub fn stick_shut_valves(edit rng: Rng, edit network: Network) {
  for edit place in network.places {
    if place.is_shut and rng.chance(0.3) { place.kind = :valve(true) }
  }
}

fn odd_kind(edit rng: Rng) -> Kind {
  match rng.below(20) {
    0 => :reservoir
    1 | 2 => :tank
    3 => :junction
    4 | 5 => :valve(true)
    6..=10 => :valve(false)
    else => :neighborhood(crowds[rng.below(crowds.size)])
  }
}

fn join(edit rng: Rng, edit network: Network, one: Int, other: Int) {
  if one == other or network.joins(one, other) { return }
  (from, to) = if rng.chance(0.5) { (one, other) } else { (other, one) }
  network.pipes.push(Pipe { street: "Street {rng.below(4)}", from, to })
}

pub data Answer { is_possible: Bool, closing: List<Int>, dry: List<Int>, people: Int }

// Works in from the sources, where the rules work out from the burst. It shuts every working valve,
// and then opens each one that's open now and has water behind it, unless that would feed the
// burst.
pub fn answer_for(network: Network, burst: Pipe, stopped: [Int] = []) -> Answer {
  var shut = not_stuck_open(network), closing = List<Int>()
  var wet = wet_places(network, shut, stopped)
  if wet[burst.from] or wet[burst.to] { return answer_with(network, false, [], stopped) }

  loop {
    valve = shut.first_where(
      other => not closing.has(other)
        and not network.places[other].is_shut
        and next_to(network, other).any(place => wet[place])
    ) else return answer_with(network, true, closing.sorted(), stopped)

    fewer = shut.filter(other => other != valve)
    wetter = wet_places(network, fewer, stopped)
    if wetter[burst.from] or wetter[burst.to] {
      closing.push(valve)
    } else {
      (shut, wet) = (fewer, wetter)
    }
  }
}

fn answer_with(network: Network, is_possible: Bool, closing: [Int], stopped: [Int]) -> Answer {
  wet = wet_places(network, closing + shut_now(network), stopped)
  var answer = Answer { is_possible, closing, dry: [], people: 0 }
  for position, place in network.places {
    if place.kind is :neighborhood(people) and not wet[position] {
      answer.dry.push(position)
      answer.people += people
    }
  }

  answer
}

pub data Comeback { closing: List<Int>, opening: List<Int>, back: List<Int> }

// The most places that can have water with the burst dry, if `kept` stay shut, and what else is
// then to close. The model's own plan finds that, once every other working valve is open.
fn answer_keeping(take network: Network, burst: Pipe, kept: [Int]) -> Answer {
  for valve in openable(network) { network.places[valve].is_shut = kept.has(valve) }
  answer_for(network, burst)
}

pub fn comeback_for(network: Network, burst: Pipe) -> Comeback? {
  (answer, usual) = (answer_for(network, burst), usually_wet(network))
  if not answer.is_possible { return none }
  hopeless = answer_keeping(network, burst, []).dry
  wanted = answer.dry.filter(place => usual[place] and not hopeless.has(place))
  if wanted.is_empty() { return none }

  var kept = List<Int>()
  for valve in openable(network)
      .sorted_by(valve => (not network.places[valve].is_normally_shut, -valve)) {
    dry = answer_keeping(network, burst, kept + [valve]).dry
    if not wanted.any(place => dry.has(place)) { kept.push(valve) }
  }

  last = answer_keeping(network, burst, kept)
  Comeback {
    closing: last.closing.filter(valve => not answer.closing.has(valve)),
    opening: openable(network).filter(valve => not kept.has(valve)),
    back: answer.dry.filter(place => not last.dry.has(place)),
  }
}

pub data Reopening {
  opening: List<Int>,
  closing: List<Int>,
  held: List<Int>,
  relying: List<Int>,
  still_dry: List<Int>,
}

// The neighborhoods that normally have supply, and would lose it if more valves were closed.
pub fn losers(network: Network, shut: [Int], more: [Int]) -> List<Int> {
  (usual, before) = (usually_wet(network), wet_places(network, shut))
  after = wet_places(network, shut + more)
  List.filled_by(network.places.size, place => place).filter(place => {
    network.places[place].kind is :neighborhood(_)
      and usual[place]
      and before[place]
      and not after[place]
  })
}

// Opens every valve that it can, and takes back each normally shut one that nobody needs, from last
// to first. Then it tries each closing on the town as it then is.
pub fn reopening_for(network: Network) -> Reopening? {
  moved = places_of_kind(network, :valve(false))
    .filter(valve => network.places[valve].is_shut != network.places[valve].is_normally_shut)
  normally = not_stuck_open(network).filter(valve => network.places[valve].is_normally_shut)
  if moved == [] and losers(network, normally, stuck_shut(network)) == [] { return none }

  var shut = stuck_shut(network), ways_round = List<Int>()
  for valve in reverse openable(network).filter(other => not moved.has(other)) {
    if losers(network, shut, [valve]) == [] {
      shut.push(valve)
    } else {
      ways_round.insert(0, valve)
    }
  }

  opening = moved.filter(valve => network.places[valve].is_shut) + ways_round
  var closing = List<Int>(), held = List<Int>()
  for valve in moved.filter(other => not opening.has(other)) {
    if losers(network, shut, [valve]) == [] {
      closing.push(valve)
      shut.push(valve)
    } else {
      held.push(valve)
    }
  }

  still_dry = losers(network, [], shut)
  Reopening { opening, closing, held, relying: losers(network, shut, held), still_dry }
}

// A working valve has been moved, or the burst is dry and wouldn't be with every stuck shut valve
// freed and back in its normal position.
pub fn is_job_under_way(town: Scenario) -> Bool {
  (places, shut, burst) = (town.network.places, shut_now(town.network), burst_in(town))
  is_fed_with = [shut, shut.filter(valve => places[valve].is_normally_shut)].map(valves => {
    wet = wet_places(town.network, valves)
    wet[burst.from] or wet[burst.to]
  })

  (not is_fed_with[0] and is_fed_with[1])
    or places_of_kind(town.network, :valve(false))
      .any(valve => places[valve].is_shut != places[valve].is_normally_shut)
}

// For each place, whether it's open to the burst even with every working valve shut.
pub fn open_to_burst(take network: Network, burst: Pipe) -> List<Bool> {
  shut = not_stuck_open(network)
  for place in 0..network.places.size {
    is_end = (place == burst.from or place == burst.to) and not shut.has(place)
    kind = if is_end { Kind.tank } else { Kind.junction }
    network.places[place] = Place { name: "", kind, at: Point { x: 0, y: 0 } }
  }

  wet_places(network, shut)
}

// The working valves next to the burst, also past ones that are stuck open.
pub fn valves_beside(network: Network, burst: Pipe) -> List<Int> {
  zone = open_to_burst(network, burst)
  places_of_kind(network, :valve(false)).filter(valve => {
    valve == burst.from or valve == burst.to or next_to(network, valve).any(place => zone[place])
  })
}

// The sources that feed the burst even with every working valve shut.
pub fn feeding(network: Network, burst: Pipe) -> List<Int> {
  zone = open_to_burst(network, burst)
  (places_of_kind(network, :reservoir) + places_of_kind(network, :tank))
    .filter(source => zone[source])
    .sorted()
}

// The stuck valves with which, freed by itself, the model finds a plan.
pub fn worth_a_try(network: Network, burst: Pipe) -> List<Int> {
  places_of_kind(network, :valve(true)).filter(valve => {
    var freed = copy network
    freed.places[valve].kind = :valve(false)
    answer_for(freed, burst).is_possible
  })
}

pub fn places_of_kind(network: Network, kind: Kind) -> List<Int> {
  List
    .filled_by(network.places.size, place => place)
    .filter(place => network.places[place].kind == kind)
}

pub fn shut_now(network: Network) -> List<Int> {
  (openable(network) + stuck_shut(network)).sorted()
}

pub fn openable(network: Network) -> List<Int> {
  places_of_kind(network, :valve(false)).filter(valve => network.places[valve].is_shut)
}

pub fn stuck_shut(network: Network) -> List<Int> {
  places_of_kind(network, :valve(true)).filter(valve => network.places[valve].is_shut)
}

fn not_stuck_open(network: Network) -> List<Int> {
  places_of_kind(network, :valve(false)) + stuck_shut(network)
}

// For each place, whether it has water with each valve as it normally is, unless it's stuck open.
pub fn usually_wet(network: Network) -> List<Bool> {
  wet_places(
    network,
    not_stuck_open(network).filter(valve => network.places[valve].is_normally_shut),
  )
}

pub fn next_to(network: Network, place: Int) -> List<Int> {
  network.pipes.filter(pipe => pipe.from == place).map(pipe => pipe.to)
    + network.pipes.filter(pipe => pipe.to == place).map(pipe => pipe.from)
}

pub fn burst_in(town: Scenario) -> Pipe {
  town.network.pipes[town.burst else panic("the town has a burst")]
}

pub fn answer_in(town: Scenario) -> Answer { answer_for(town.network, burst_in(town)) }

test "the towns have long lists, empty ones, and neighborhoods that are easy to overlook" {
  towns = List.filled_by(100, seed => odd_town(seed))
  answers = towns.map(answer_in)
  expect answers.count(answer => answer.closing.size > 6) >= 5
  expect answers.count(answer => answer.dry.size > 6) >= 5
  expect answers.count(answer => answer.is_possible and answer.closing.is_empty()) >= 5
  expect answers.count(answer => not answer.is_possible and not answer.dry.is_empty()) >= 5
  expect towns.count(town => {
    (answer, usual) = (answer_in(town), wet_places(town.network, []))
    answer.closing.size > 0
      and answer.dry.any(place => not usual[place])
      and answer.dry.any(place => town.network.places[place].kind == :neighborhood(0))
  }) >= 5
}

test "the towns have sources to stop, with and without valves to close and people who go dry" {
  towns =
    List.filled_by(100, seed => odd_town(seed)).filter(town => not answer_in(town).is_possible)
  answers = towns.map(
    town => answer_for(town.network, burst_in(town), feeding(town.network, burst_in(town)))
  )
  expect towns.count(town => feeding(town.network, burst_in(town)).size > 1) >= 5
  expect answers.count(answer => answer.closing.is_empty()) >= 5
  expect answers.count(answer => answer.closing.size > 0 and answer.people > 0) >= 5
}

test "mid-job, the towns have supply to restore, with and without further valves to close" {
  towns = List.filled_by(100, seed => odd_town(seed, is_mid_job: true))
  found = towns.filter_map(town => comeback_for(town.network, burst_in(town)))
  expect found.count(comeback => comeback.closing.is_empty()) >= 5
  expect found.count(comeback => comeback.closing.size > 0) >= 3
  expect found.count(comeback => comeback.opening.size > 1) >= 5
}

test "mid-job, the towns have valves stuck shut beside the burst, and in the way of restoring" {
  towns = List.filled_by(100, seed => odd_town(seed, is_mid_job: true))
  expect towns.count(town => {
    zone = open_to_burst(town.network, burst_in(town))
    stuck_shut(town.network).any(valve => next_to(town.network, valve).any(place => zone[place]))
  }) >= 5

  expect towns.count(town => {
    var freed = copy town.network
    for valve in stuck_shut(town.network) { freed.places[valve].kind = :valve(false) }
    comeback_for(freed, burst_in(town)) != comeback_for(town.network, burst_in(town))
  }) >= 3
}
