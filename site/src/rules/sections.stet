// A section is a run of pipes with no valve between them. Valves are where sections adjoin.
import ./network { Network }
import ./report { list_names }
import ./routes { search }

// `places` leaves out the valves at the section's edge.
pub data Section { pipes: List<Int>, places: List<Int>, valves: List<Int> }

// The section that a pipe is in.
pub fn section_of(network: Network, pipe: Int) -> Section {
  all_valves = network.places_where(place => place.is_valve())
  inside = search(network, all_valves, [network.pipes[pipe].from, network.pipes[pipe].to])

  var pipes = List<Int>(), places = List<Int>(), valves = List<Int>()
  var is_listed = List.filled(network.places.size, false)
  for position, laid in network.pipes {
    if position != pipe and not inside.has(laid.from) and not inside.has(laid.to) { continue }
    pipes.push(position)
    for end in [laid.from, laid.to] {
      if is_listed[end] { continue }
      is_listed[end] = true
      if inside.has(end) { places.push(end) } else { valves.push(end) }
    }
  }

  Section { pipes, places: places.sorted(), valves: valves.sorted() }
}

// The sections that these pipes are in, each of them once.
pub fn sections_of(network: Network, pipes: [Int]) -> List<Section> {
  var found = List<Section>(), seen = Set<Int>()
  for pipe in pipes {
    if seen.has(pipe) { continue }
    section = section_of(network, pipe)
    for member in section.pipes { seen.add(member) }
    found.push(section)
  }

  found
}

// Words to follow "the section", such as "with Old Town" or "along Mill Lane".
pub fn Section.whereabouts(self, network: Network) -> Text {
  "{if @landmarks(network).is_empty() { "along" } else { "with" }} {@title(network)}"
}

// A section is named for its neighborhoods and sources, or else for its street.
pub fn Section.title(self, network: Network) -> Text {
  landmarks = @landmarks(network)
  if landmarks.is_empty() {
    network.pipes[@pipes[0]].street
  } else {
    list_names(network, landmarks)
  }
}

fn Section.landmarks(self, network: Network) -> List<Int> {
  @places.filter(place => network.places[place].kind != :junction)
}
