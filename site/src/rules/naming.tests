import unicode
import ./editing { rename_place }
import ./notation { read_network }
import ./scenario { Scenario }

test "two valves can't differ only by a capital with an accent" {
  expect read_network("valve: Élan\nvalve: élan") fails _
}

// Ways to write a name that a crew would read as the same one.
type Disguise = capitals | loose_accents | double_space | no_break_space | padding | unseen_mark

fn disguised(name: Str, disguise: Disguise) -> Text {
  match disguise {
    :capitals => unicode.upper(name)
    :loose_accents => unicode.nfd(name)
    :double_space => name.replace(" ", "  ")
    :no_break_space => name.replace(" ", "\u{a0}")
    :padding => "{name}\u{a0}"
    :unseen_mark => "\u{200b}{name}"
  }
}

const names: List<Text> = ["V 1", "V1", "Élan Gate", "Elan Gate", "Задвижка 7", "Πύλη Α"]

test "names that read the same are the same place, and no others are" {
  (name, other) = (each(names), each(names))
  alias = disguised(disguised(name, each(Disguise.all)), each(Disguise.all))
  two = "valve: {other}, at 0 0\nvalve: Spare, at 9 9\n"
  var scenario = Scenario { network: read_network(two) }
  if name == other {
    expect read_network(two + "valve: {alias}") fails _
    expect rename_place(edit scenario, 1, alias) fails _
    expect read_network(two + "main: Elm, Spare, {alias}").joins(0, 1)
  } else {
    expect read_network(two + "valve: {alias}").places.size == 3
    expect rename_place(edit scenario, 1, alias) succeeds
  }
}
