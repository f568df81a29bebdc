// What an open route is, and the search that finds every place that has one.
import ./network { Network }

// An open route goes from place to place along pipes, and none of its places is a shut valve.
pub spec fn is_open_route(network: Network, shut: [Int], route: [Int]) -> Bool {
  route.size > 0
    and (every i in 0..route.size {
      0 <= route[i] < network.places.size and not shut.has(route[i])
    })
    and (every i in 1..route.size { network.joins(route[i - 1], route[i]) })
}

pub spec fn leads_to(network: Network, shut: [Int], starts: [Int], route: [Int], end: Int) -> Bool {
  is_open_route(network, shut, route) and starts.has(route[0]) and route[route.size - 1] == end
}

// What a search found. Each place has a shortest route to it, or an empty one if it's out of reach.
pub data Reach { routes: List<List<Int>> }

pub fn Reach.has(self, place: Int) -> Bool {
  0 <= place < @routes.size and not @routes[place].is_empty()
}

// Each route that the search gives is real.
pub spec fn is_sound(network: Network, shut: [Int], starts: [Int], reach: Reach) -> Bool {
  reach.routes.size == network.places.size
    and (every place in 0..network.places.size {
      if reach.has(place) { leads_to(network, shut, starts, reach.routes[place], place) }
    })
}

// Each of these places has been reached, unless it's shut.
pub spec fn covers(shut: [Int], reach: Reach, places: [Int]) -> Bool {
  every place in places { shut.has(place) or reach.has(place) }
}

// The search has nowhere left to go.
pub spec fn is_finished(network: Network, shut: [Int], starts: [Int], reach: Reach) -> Bool {
  covers(shut, reach, starts)
    and (every place: Int {
      every next: Int {
        if reach.has(place) and network.joins(place, next) { shut.has(next) or reach.has(next) }
      }
    })
}

spec fn unreached(reach: Reach) -> Int { reach.routes.count(route => route.is_empty()) }

spec fn lists_all(queue: [Int], reach: Reach) -> Bool {
  every place: Int { queue.has(place) == reach.has(place) }
}

// Searches outward from the starts, nearest places first, and stops short of each shut valve.
pub fn search(network: Network, shut: [Int], starts: [Int]) -> Reach {
  require starts.all(start => network.has_place(start))
  claim is_sound(network, shut, starts, result)
  claim is_finished(network, shut, starts, result)

  (neighbors, is_shut) = (network.neighbors(), flags_for(network, shut))
  var reach = Reach { routes: List.filled(network.places.size, List<Int>()) }
  var queue = List<Int>()
  visit(network, shut, is_shut, starts, [], starts, edit reach, edit queue)

  var done = 0
  while done < queue.size {
    invariant done >= 0 and lists_all(queue, reach)
    invariant is_sound(network, shut, starts, reach) and covers(shut, reach, starts)
    invariant every i in 0..done { i < queue.size and covers(shut, reach, neighbors[queue[i]]) }
    decreases unreached(reach) + queue.size - done

    place = queue[done]
    route = copy reach.routes[place]
    visit(network, shut, is_shut, starts, route, neighbors[place], edit reach, edit queue)
    done += 1
  }

  reach
}

spec fn are_flags_for(network: Network, places: [Int], flags: [Bool]) -> Bool {
  flags.size == network.places.size and (every place, flag in flags { flag == places.has(place) })
}

// For each place, whether it's one of these. A long closing list takes hundreds of searches, which
// can't afford to look through a list at every step.
fn flags_for(network: Network, places: [Int]) -> List<Bool> {
  claim are_flags_for(network, places, result)

  var flags = List.filled(network.places.size, false)
  for done, place in places {
    invariant are_flags_for(network, places[..done], flags)

    if network.has_place(place) { flags[place] = true }
  }

  flags
}

// Carries a route on to each of the next places that's open and new, and queues those.
fn visit(
  network: Network,
  shut: [Int],
  is_shut: [Bool],
  starts: [Int],
  route: List<Int>,
  next_places: [Int],
  edit reach: Reach,
  edit queue: List<Int>,
) {
  proved require are_flags_for(network, shut, is_shut)
  proved require is_sound(network, shut, starts, reach) and lists_all(queue, reach)
  proved require route.is_empty() or (is_open_route(network, shut, route) and starts.has(route[0]))
  proved require every next in next_places {
    network.has_place(next)
      and if route.is_empty() {
        starts.has(next)
      } else {
        network.joins(route[route.size - 1], next)
      }
  }

  claim is_sound(network, shut, starts, reach) and lists_all(queue, reach)
  claim covers(shut, reach, next_places)
  claim unreached(reach) + queue.size == old (unreached(reach) + queue.size)
  claim queue.size >= old queue.size
    and (every i in 0..old queue.size { queue[i] == (old queue)[i] })
  claim every place: Int {
    if (old reach).has(place) { reach.has(place) }
  }

  for next in next_places {
    if reach.has(next) or is_shut[next] { continue }
    reach.routes[next] = route + [next]
    queue.push(next)
  }
}

// A finished search has the whole of an open route, or none of it.
pub proof fn all_or_none(network: Network, shut: [Int], starts: [Int], reach: Reach, route: [Int]) {
  require is_finished(network, shut, starts, reach) and is_open_route(network, shut, route)
  claim every i in 0..route.size { reach.has(route[i]) == reach.has(route[0]) }

  // This is by induction, since each place on the route is a neighbor of the one before.
  prove every i in 0..route.size { reach.has(route[i]) == reach.has(route[0]) }
}

// Whether a place is one pipe away from somewhere that the search has reached.
pub fn Reach.borders(self, network: Network, place: Int) -> Bool {
  claim result == any other: Int { @has(other) and network.joins(other, place) }

  network.pipes.any(
    pipe => (pipe.to == place and @has(pipe.from)) or (pipe.from == place and @has(pipe.to))
  )
}
