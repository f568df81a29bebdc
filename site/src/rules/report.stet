// What the panel and the orders say of a plan: its dry rows, its figures, its lists and its words.
import ./network { Network, Pipe, all_but, is_rising }
import ./plan { Plan, plan_for }
import ./routes { Reach }
import ./supply { is_normally_supplied, is_supplied, normal_supply, opening_is_harmless, supply }
import ./zone { Zone, leaks_from_boundary }

pub table Cause  | label: Str {
  in_zone        | "Beside the burst"
  farther_along  | "Farther along"
  shut_off       | "Behind a shut valve"
  never_supplied | "Had no supply before"
}

pub data Outage { key place: Int, name: Text, people: Int, cause: Cause }

pub spec fn residents(network: Network, place: Int) -> Int {
  if network.places.get(place)?.kind is some(:neighborhood(people)) { people } else { 0 }
}

pub spec fn population(network: Network, places: [Int]) -> Int {
  places.sum(place => residents(network, place))
}

// What's still shut once each working valve beside the burst is open.
spec fn shut_after_repair(network: Network, zone: Zone) -> [Int] {
  network.shut_valves().filter(valve => {
    not (zone.boundary.has(valve) and network.places[valve].kind == :valve(false))
  })
}

spec fn is_supplied_after_repair(network: Network, zone: Zone, place: Int) -> Bool {
  is_supplied(network, shut_after_repair(network, zone), place)
}

// A row has its own neighborhood's name and people, and only blames the burst if it had water. One
// that's farther along also gets its water back with the repair.
spec fn is_true_of(network: Network, zone: read Zone?, outage: Outage) -> Bool {
  network.has_place(outage.place)
    and outage.name == network.places[outage.place].name
    and outage.people == residents(network, outage.place)
    and match outage.cause {
      :in_zone => is_normally_supplied(network, outage.place)
        and zone is some(around)
        and around.inside.has(outage.place)
      :farther_along => is_normally_supplied(network, outage.place)
        and zone is some(around)
        and not around.inside.has(outage.place)
        and is_supplied_after_repair(network, around, outage.place)
      :shut_off => is_normally_supplied(network, outage.place)
        and (zone is not some(around)
          or not (around.inside.has(outage.place)
            or is_supplied_after_repair(network, around, outage.place)))
      :never_supplied => not is_normally_supplied(network, outage.place)
    }
}

// Dry neighborhoods, with the nearest kind first and then the largest. With no burst, there's no
// zone.
pub fn outages(network: Network, dry: [Int], zone: read Zone?) -> List<Outage> {
  require dry.all(place => network.has_place(place))
  claim is_permutation(result.map(outage => outage.place), dry)
  claim every outage in result { is_true_of(network, zone, outage) }
  claim result.sum(outage => outage.people) == population(network, dry)

  usual = normal_supply(network)
  repaired = zone.map(around => supply_after_repair(network, around))
  var found = dry.map(place => Outage {
    place,
    name: network.places[place].name,
    people: network.places[place].people(),
    cause: cause_of(
      usual.has(place),
      zone is some(around) and around.inside.has(place),
      repaired is some(water) and water.has(place),
    ),
  })

  found.sort_by(outage => (Int(outage.cause), -outage.people))
  found
}

fn supply_after_repair(network: Network, zone: Zone) -> Reach {
  claim every place: Int {
    result.has(place) == is_supplied_after_repair(network, zone, place)
  }

  reopened = network.working_valves().filter(valve => zone.boundary.has(valve))
  shut = all_but(network.shut_valves(), reopened)
  proof opening_is_harmless(network, shut, shut_after_repair(network, zone))
  proof opening_is_harmless(network, shut_after_repair(network, zone), shut)
  supply(network, shut)
}

table cause_of(had_water: Bool, is_in_zone: Bool, is_back_after_repair: Bool) -> Cause {
  false | _     | _     => :never_supplied
  true  | true  | _     => :in_zone
  true  | false | true  => :farther_along
  true  | false | false => :shut_off
}

pub fn people_in(network: Network, places: [Int]) -> Int {
  claim result == population(network, places)

  places.sum(place => network.places[place].people())
}

pub fn count_people(people: Int) -> Text {
  claim result.bytes
    == decimal_with_commas(people) + if people == 1 { " person".bytes } else { " people".bytes }

  "{people.with_commas()} {if people == 1 { "person" } else { "people" }}"
}

pub fn list_names(network: Network, places: [Int]) -> Text {
  join_names(places.map(place => network.places[place].name))
}

// Gives "V1", "V1 and V2" or "V1, V2 and V3".
pub fn join_names(names: [Text]) -> Text {
  if names.size < 2 { return names.join("") }
  "{names[..names.size - 1].join(", ")} and {names[names.size - 1]}"
}

pub fn once_stopped(network: Network, sources: [Int]) -> Text {
  "Once {list_names(network, sources)} {if sources.size == 1 { "is" } else { "are" }} stopped"
}

// Where a crew will find a valve.
pub fn streets_at(network: Network, place: Int) -> Text {
  var streets = List<Text>()
  for pipe in network.pipes {
    if pipe.touches(place) and not streets.has(pipe.street) { streets.push(pipe.street) }
  }

  streets.join(" / ")
}

fn unpiped_sources(network: Network) -> List<Int> {
  claim is_rising(result)
  claim every place: Int {
    result.has(place)
      == (network.has_place(place)
        and network.places[place].kind is :reservoir | :tank
        and (every pipe in network.pipes { pipe.from != place and pipe.to != place }))
  }

  network.sources().filter(source => not network.pipes.any(pipe => pipe.touches(source)))
}

pub fn unpiped_notes(network: Network) -> List<Text> {
  unpiped_sources(network)
    .map(source => "{network.places[source].name} has no pipe, so the plan leaves it out.")
}

// A shut valve is worth a mention if it's out of its normal position, or holds water off the burst.
// Stuck ones have a list of their own.
pub fn already_shut(network: Network, plan: Plan) -> List<Int> {
  claim is_rising(result)
  claim every valve: Int {
    result.has(valve)
      == (network.has_place(valve)
        and network.places[valve].kind == :valve(false)
        and network.places[valve].is_shut
        and (not network.places[valve].is_normally_shut or plan.zone.boundary.has(valve)))
  }

  network
    .places_where(place => place.can_close() and place.is_shut)
    .filter(valve => not network.places[valve].is_normally_shut or plan.zone.boundary.has(valve))
}

// Whether any source would feed the burst, if every valve were open.
pub fn is_fed(network: Network, burst: Pipe) -> Bool { supply(network, []).has(burst.from) }

// The open valves round the zone that there's no need to close.
pub fn left_open(plan: Plan) -> List<Int> {
  if plan.unstoppable is not none { return [] }
  plan.zone.boundary.filter(valve => not plan.shut.has(valve))
}

// No water gets to a valve that the panel says can stay open, and none round the zone is forgotten.
pub proof fn left_open_is_dry(network: Network, burst: Pipe) {
  require network.has_place(burst.from) and network.has_place(burst.to)

  spec plan = plan_for(network, burst)
  claim every valve in left_open(plan) {
    not plan.shut.has(valve) and not is_supplied(network, plan.shut, valve)
  }

  claim if plan.unstoppable is none {
    every valve in plan.zone.boundary { plan.shut.has(valve) or left_open(plan).has(valve) }
  }

  prove every valve in left_open(plan) { not is_supplied(network, plan.shut, valve) } by {
    if is_supplied(network, plan.shut, valve) {
      leaks_from_boundary(network, burst, plan.zone, plan.shut, valve)
    }
  }
}
