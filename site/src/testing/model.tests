// The slow model: an answer for any town, by methods that share no code with the rules.
import ../rules/network { Kind, Network, Pipe, Place, Point }
import ../rules/scenario { Scenario }

// Spreads water along every pipe, again and again, from each source that isn't stopped.
pub fn wet_places(network: Network, shut: [Int], stopped: [Int] = []) -> List<Bool> {
  var wet = network.places.map(place => place.kind == :reservoir or place.kind == :tank)
  for source in stopped { wet[source] = false }
  for _ in network.places {
    for pipe in network.pipes {
      if wet[pipe.from] and not shut.has(pipe.to) { wet[pipe.to] = true }
      if wet[pipe.to] and not shut.has(pipe.from) { wet[pipe.from] = true }
    }
  }

  wet
}

pub data Answer { is_possible: Bool, closing: List<Int>, dry: List<Int>, people: Int }

// Works in from the sources, where the rules work out from the burst. It shuts every working valve,
// and then opens each one that's open now and has water behind it, unless that would feed the
// burst.
pub fn answer_for(network: Network, burst: Pipe, stopped: [Int] = []) -> Answer {
  var shut = not_stuck_open(network), closing = List<Int>()
  var wet = wet_places(network, shut, stopped)
  if wet[burst.from] or wet[burst.to] { return answer_with(network, false, [], stopped) }

  loop {
    valve = shut.first_where(
      other => not closing.has(other)
        and not network.places[other].is_shut
        and next_to(network, other).any(place => wet[place])
    ) else return answer_with(network, true, closing.sorted(), stopped)

    fewer = shut.filter(other => other != valve)
    wetter = wet_places(network, fewer, stopped)
    if wetter[burst.from] or wetter[burst.to] {
      closing.push(valve)
    } else {
      (shut, wet) = (fewer, wetter)
    }
  }
}

fn answer_with(network: Network, is_possible: Bool, closing: [Int], stopped: [Int]) -> Answer {
  wet = wet_places(network, closing + shut_now(network), stopped)
  var answer = Answer { is_possible, closing, dry: [], people: 0 }
  for position, place in network.places {
    if place.kind is :neighborhood(people) and not wet[position] {
      answer.dry.push(position)
      answer.people += people
    }
  }

  answer
}

// `rank` is the position of the row's reason among the four that the panel gives.
pub data DryRow { rank: Int, name: Text, people: Int }

pub fn dry_rows(network: Network, burst: Pipe, dry: [Int]) -> List<DryRow> {
  (usual, zone) = (usually_wet(network), open_to_burst(network, burst))
  beside = valves_beside(network, burst)
  repaired = wet_places(network, shut_now(network).filter(valve => not beside.has(valve)))
  dry
    .map(place => DryRow {
      rank: if not usual[place] {
        3
      } else if zone[place] {
        0
      } else if repaired[place] {
        1
      } else {
        2
      },
      name: network.places[place].name,
      people: people_at(network, place),
    })
    .sorted_by(row => (row.rank, -row.people))
}

pub fn dry_rows_with_no_burst(network: Network) -> List<DryRow> {
  (wet, usual) = (wet_places(network, shut_now(network)), usually_wet(network))
  List
    .filled_by(network.places.size, place => place)
    .filter(place => network.places[place].kind is :neighborhood(_) and not wet[place])
    .map(place => DryRow {
      rank: if usual[place] { 2 } else { 3 },
      name: network.places[place].name,
      people: people_at(network, place),
    })
    .sorted_by(row => (row.rank, -row.people))
}

pub fn people_at(network: Network, place: Int) -> Int {
  :neighborhood(people) = network.places[place].kind else panic("only a neighborhood is dry")
  people
}

pub data Comeback { closing: List<Int>, opening: List<Int>, back: List<Int> }

// The most places that can have water with the burst dry, if `kept` stay shut, and what else is
// then to close. The model's own plan finds that, once every other working valve is open.
fn answer_keeping(take network: Network, burst: Pipe, kept: [Int]) -> Answer {
  for valve in openable(network) { network.places[valve].is_shut = kept.has(valve) }
  answer_for(network, burst)
}

pub fn comeback_for(network: Network, burst: Pipe) -> Comeback? {
  (answer, usual) = (answer_for(network, burst), usually_wet(network))
  if not answer.is_possible { return none }
  hopeless = answer_keeping(network, burst, []).dry
  wanted = answer.dry.filter(place => usual[place] and not hopeless.has(place))
  if wanted.is_empty() { return none }

  var kept = List<Int>()
  for valve in openable(network)
      .sorted_by(valve => (not network.places[valve].is_normally_shut, -valve)) {
    dry = answer_keeping(network, burst, kept + [valve]).dry
    if not wanted.any(place => dry.has(place)) { kept.push(valve) }
  }

  last = answer_keeping(network, burst, kept)
  Comeback {
    closing: last.closing.filter(valve => not answer.closing.has(valve)),
    opening: openable(network).filter(valve => not kept.has(valve)),
    back: answer.dry.filter(place => not last.dry.has(place)),
  }
}

pub data Reopening {
  opening: List<Int>,
  closing: List<Int>,
  held: List<Int>,
  relying: List<Int>,
  still_dry: List<Int>,
}

// The neighborhoods that normally have supply, and would lose it if more valves were closed.
pub fn losers(network: Network, shut: [Int], more: [Int]) -> List<Int> {
  (usual, before) = (usually_wet(network), wet_places(network, shut))
  after = wet_places(network, shut + more)
  List.filled_by(network.places.size, place => place).filter(place => {
    network.places[place].kind is :neighborhood(_)
      and usual[place]
      and before[place]
      and not after[place]
  })
}

// Opens every valve that it can, and takes back each normally shut one that nobody needs, from last
// to first. Then it tries each closing on the town as it then is.
pub fn reopening_for(network: Network) -> Reopening? {
  moved = places_of_kind(network, :valve(false))
    .filter(valve => network.places[valve].is_shut != network.places[valve].is_normally_shut)
  normally = not_stuck_open(network).filter(valve => network.places[valve].is_normally_shut)
  if moved == [] and losers(network, normally, stuck_shut(network)) == [] { return none }

  var shut = stuck_shut(network), ways_round = List<Int>()
  for valve in reverse openable(network).filter(other => not moved.has(other)) {
    if losers(network, shut, [valve]) == [] {
      shut.push(valve)
    } else {
      ways_round.insert(0, valve)
    }
  }

  opening = moved.filter(valve => network.places[valve].is_shut) + ways_round
  var closing = List<Int>(), held = List<Int>()
  for valve in moved.filter(other => not opening.has(other)) {
    if losers(network, shut, [valve]) == [] {
      closing.push(valve)
      shut.push(valve)
    } else {
      held.push(valve)
    }
  }

  still_dry = losers(network, [], shut)
  Reopening { opening, closing, held, relying: losers(network, shut, held), still_dry }
}

// A working valve has been moved, or the burst is dry and wouldn't be with every stuck shut valve
// freed and back in its normal position.
pub fn is_job_under_way(town: Scenario) -> Bool {
  (places, shut, burst) = (town.network.places, shut_now(town.network), burst_in(town))
  is_fed_with = [shut, shut.filter(valve => places[valve].is_normally_shut)].map(valves => {
    wet = wet_places(town.network, valves)
    wet[burst.from] or wet[burst.to]
  })

  (not is_fed_with[0] and is_fed_with[1])
    or places_of_kind(town.network, :valve(false))
      .any(valve => places[valve].is_shut != places[valve].is_normally_shut)
}

// For each place, whether it's open to the burst even with every working valve shut.
pub fn open_to_burst(take network: Network, burst: Pipe) -> List<Bool> {
  shut = not_stuck_open(network)
  for place in 0..network.places.size {
    is_end = (place == burst.from or place == burst.to) and not shut.has(place)
    kind = if is_end { Kind.tank } else { Kind.junction }
    network.places[place] = Place { name: "", kind, at: Point { x: 0, y: 0 } }
  }

  wet_places(network, shut)
}

// The working valves next to the burst, also past ones that are stuck open.
pub fn valves_beside(network: Network, burst: Pipe) -> List<Int> {
  zone = open_to_burst(network, burst)
  places_of_kind(network, :valve(false)).filter(valve => {
    valve == burst.from or valve == burst.to or next_to(network, valve).any(place => zone[place])
  })
}

pub fn listed_as_shut(network: Network, burst: Pipe) -> List<Int> {
  beside = valves_beside(network, burst)
  openable(network).filter(valve => beside.has(valve) or not network.places[valve].is_normally_shut)
}

// One pipe from each run of pipes that has no valve within it.
pub fn one_pipe_a_section(take network: Network) -> List<Pipe> {
  for edit place in network.places {
    if place.kind == :valve(true) { place.kind = :valve(false) }
  }

  var found = List<Pipe>(), seen = List.filled(network.places.size, false)
  for pipe in network.pipes {
    if seen[pipe.from] or seen[pipe.to] { continue }
    found.push(pipe)
    for place, is_open in open_to_burst(network, pipe) {
      if is_open { seen[place] = true }
    }
  }

  found
}

// The sources that feed the burst even with every working valve shut.
pub fn feeding(network: Network, burst: Pipe) -> List<Int> {
  zone = open_to_burst(network, burst)
  (places_of_kind(network, :reservoir) + places_of_kind(network, :tank))
    .filter(source => zone[source])
    .sorted()
}

// The stuck valves with which, freed by itself, the model finds a plan.
pub fn worth_a_try(network: Network, burst: Pipe) -> List<Int> {
  places_of_kind(network, :valve(true)).filter(valve => {
    var freed = copy network
    freed.places[valve].kind = :valve(false)
    answer_for(freed, burst).is_possible
  })
}

pub fn places_of_kind(network: Network, kind: Kind) -> List<Int> {
  List
    .filled_by(network.places.size, place => place)
    .filter(place => network.places[place].kind == kind)
}

pub fn shut_now(network: Network) -> List<Int> {
  (openable(network) + stuck_shut(network)).sorted()
}

pub fn openable(network: Network) -> List<Int> {
  places_of_kind(network, :valve(false)).filter(valve => network.places[valve].is_shut)
}

pub fn stuck_shut(network: Network) -> List<Int> {
  places_of_kind(network, :valve(true)).filter(valve => network.places[valve].is_shut)
}

pub fn stuck_open(network: Network) -> List<Int> {
  places_of_kind(network, :valve(true)).filter(valve => not network.places[valve].is_shut)
}

fn not_stuck_open(network: Network) -> List<Int> {
  places_of_kind(network, :valve(false)) + stuck_shut(network)
}

// For each place, whether it has water with each valve as it normally is, unless it's stuck open.
pub fn usually_wet(network: Network) -> List<Bool> {
  wet_places(
    network,
    not_stuck_open(network).filter(valve => network.places[valve].is_normally_shut),
  )
}

pub fn next_to(network: Network, place: Int) -> List<Int> {
  network.pipes.filter(pipe => pipe.from == place).map(pipe => pipe.to)
    + network.pipes.filter(pipe => pipe.to == place).map(pipe => pipe.from)
}

pub fn burst_in(town: Scenario) -> Pipe {
  town.network.pipes[town.burst else panic("the town has a burst")]
}

pub fn answer_in(town: Scenario) -> Answer { answer_for(town.network, burst_in(town)) }
