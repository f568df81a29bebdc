// What places, streets and pipes are called.
import ./network { Kind, Network, Pipe }

const longest_name = 32

// Says what's wrong with a name, if anything. A comma would split it in a network's text.
pub fn name_problem(name: Str) -> Text? {
  if name.is_blank() { return "A name can't be blank." }
  if name.bytes.any(byte => byte < ' ') { return "A name can't have a tab or a line break in it." }
  if name.has(',') { return "A name can't have a comma in it." }
  if name.char_count() > longest_name {
    return "A name can have at most {longest_name} characters."
  }

  none
}

// Capitals don't count, so that a crew is never sent to choose between V1 and v1.
pub fn place_named(network: Network, name: Str) -> Int? {
  network.places.find_where(place => place.name.equals_no_case_ascii(name))
}

pub table kind_name(kind: Kind) -> Str {
  :junction        => "junction"
  :valve(_)        => "valve"
  :reservoir       => "reservoir"
  :tank            => "tank"
  :neighborhood(_) => "neighborhood"
}

pub fn pipe_name(network: Network, pipe: Pipe) -> Text {
  "{pipe.street}, {network.places[pipe.from].name} to {network.places[pipe.to].name}"
}
