// A plan in figures and words.
import ./network { Network }
import ./plan { Plan }
import ./supply { supply }

pub table Cause  | label: Str {
  in_zone        | "Beside the burst"
  farther_along  | "Farther along"
  never_supplied | "Had no supply before"
}

pub data Outage { key place: Int, name: Text, people: Int, cause: Cause }

// The plan's dry neighborhoods, with the nearest kind first and then the largest.
pub fn outages(network: Network, plan: Plan) -> List<Outage> {
  require plan.dry.all(place => network.has_place(place))
  claim is_permutation(result.map(outage => outage.place), plan.dry)

  usual = supply(network, [])
  var found = plan.dry.map(place => Outage {
    place,
    name: network.places[place].name,
    people: network.places[place].people(),
    cause: cause_of(usual.has(place), plan.zone.inside.has(place)),
  })

  found.sort_by(outage => (Int(outage.cause), -outage.people))
  found
}

table cause_of(had_water: Bool, is_in_zone: Bool) -> Cause {
  false | _     => :never_supplied
  true  | true  => :in_zone
  true  | false => :farther_along
}

pub fn people_in(network: Network, places: [Int]) -> Int {
  places.sum(place => network.places[place].people())
}

pub fn count_people(people: Int) -> Text {
  "{people.with_commas()} {if people == 1 { "person" } else { "people" }}"
}

// Gives "V1", "V1 and V2" or "V1, V2 and V3".
pub fn list_names(network: Network, places: [Int]) -> Text {
  names = places.map(place => network.places[place].name)
  if names.size < 2 { return names.join("") }
  "{names[..names.size - 1].join(", ")} and {names[names.size - 1]}"
}

// Where a crew will find a valve.
pub fn streets_at(network: Network, place: Int) -> Text {
  var streets = List<Text>()
  for pipe in network.pipes {
    if pipe.touches(place) and not streets.has(pipe.street) { streets.push(pipe.street) }
  }

  streets.join(" / ")
}

// The valves round the zone that there's no need to close.
pub fn left_open(plan: Plan) -> List<Int> {
  if plan.unstoppable is not none { return [] }
  plan.zone.boundary.filter(valve => not plan.closing.has(valve))
}

// The places on a route that no valve can cut, from its source to the burst. It's empty if there's
// none.
pub fn unstoppable_route(plan: Plan) -> List<Int> {
  source = plan.unstoppable else return []
  plan.zone.inside.routes[source].reversed()
}
