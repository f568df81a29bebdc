// What another version of a network would do to the marks on its valves. Positions in the two don't
// match, so each answer is a list of names, as the new version spells them if it has them.
import ./naming { name_key }
import ./network { Network, Place }

spec fn are_same_valve(one: Place, other: Place) -> Bool {
  one.kind is :valve(_) and other.kind is :valve(_) and name_key(one.name) == name_key(other.name)
}

spec fn is_freed(before: Network, now: Place) -> Bool {
  now.kind == :valve(false)
    and (any was in before.places { are_same_valve(was, now) and was.kind == :valve(true) })
}

// The working valves that were stuck.
pub fn freed_valves(before: Network, after: Network) -> List<Text> {
  claim result == after.places.filter(now => is_freed(before, now)).map(now => now.name)

  stuck = roster(before, was => was.is_stuck())
  after.places.filter(now => now.can_close() and stuck.has(now)).map(now => now.name)
}

spec fn is_turned(before: Network, now: Place, is_shut: Bool) -> Bool {
  now.is_shut == is_shut
    and (any was in before.places { are_same_valve(was, now) and was.is_shut != is_shut })
}

// The shut valves that were open, or else the open ones that were shut.
pub fn turned_valves(before: Network, after: Network, is_shut: Bool) -> List<Text> {
  claim result == after.places.filter(now => is_turned(before, now, is_shut)).map(now => now.name)

  other_way = roster(before, was => was.is_shut != is_shut)
  after.places
    .filter(now => now.is_valve() and now.is_shut == is_shut and other_way.has(now))
    .map(now => now.name)
}

spec fn is_missing(was: Place, after: Network) -> Bool {
  (was.kind == :valve(true) or was.is_shut != was.is_normally_shut)
    and not (any now in after.places { are_same_valve(was, now) })
}

// The valves that were stuck or out of their normal positions, and whose names no valve now has.
pub fn missing_valves(before: Network, after: Network) -> List<Text> {
  claim result == before.places.filter(was => is_missing(was, after)).map(was => was.name)

  kept = roster(after, _ => true)
  before.places
    .filter(was => (was.is_stuck() or was.is_shut != was.is_normally_shut) and not kept.has(was))
    .map(was => was.name)
}

// Some of one version's valves, among which to look for the other's by name.
data Roster { keys: List<Text> }

fn roster(network: Network, passes: pure fn(Place) -> Bool) -> Roster {
  claim every valve: Place {
    result.has(valve) == any place in network.places {
      place.is_valve() and passes(place) and name_key(place.name) == name_key(valve.name)
    }
  }

  valves = network.places.filter(place => place.is_valve() and passes(place))
  Roster { keys: valves.map(valve => name_key(valve.name)) }
}

fn Roster.has(self, valve: Place) -> Bool { @keys.has(name_key(valve.name)) }
