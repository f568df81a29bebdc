// What places, streets and pipes are called.
import unicode
import ./network { Kind, Network, Pipe }

const longest_name = 32

// Says what's wrong with a name, if anything. A comma would split it in a network's text.
pub fn name_problem(name: Str) -> Text? {
  if name.is_blank() { return "A name can't be blank." }
  if name.bytes.any(byte => byte < ' ') { return "A name can't have a tab or a line break in it." }
  if name.has(',') { return "A name can't have a comma in it." }
  if name.char_count() > longest_name {
    return "A name can have at most {longest_name} characters."
  }

  none
}

// Names that read the same have the same key, so that a crew is never sent to choose between V1 and
// v1. Capitals, the width of a gap and marks that can't be seen don't count.
pub fn name_key(name: Str) -> Text {
  seen = unicode.split_where(name, unicode.is_default_ignorable).join("")
  unicode.name_key(unicode.words(seen).join(" "))
}

pub fn place_named(network: Network, name: Str) -> Int? {
  key = name_key(name)
  network.places.find_where(place => name_key(place.name) == key)
}

pub table kind_name(kind: Kind) -> Str {
  :junction        => "junction"
  :valve(_)        => "valve"
  :reservoir       => "reservoir"
  :tank            => "tank"
  :neighborhood(_) => "neighborhood"
}

pub fn pipe_name(network: Network, pipe: Pipe) -> Text {
  "{pipe.street}, {network.places[pipe.from].name} to {network.places[pipe.to].name}"
}
