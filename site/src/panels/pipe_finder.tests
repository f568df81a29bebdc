import test_tabs { css, open_tab }
import ../testing/wording { label_of }

with test_tabs

// The pipes that have the words whole, and then the others that have them at all.
fn offers_for(query: Str) -> List<Text> {
  town = desk.opening.network
  typed = query.lower_ascii()
  var whole = List<Text>(), partial = List<Text>()
  for pipe in town.pipes {
    name = label_of(town, pipe)
    spaced = " {name.lower_ascii().replace(",", "")} "
    if typed.replace(",", " ").words().all(word => spaced.contains(" {word} ")) {
      whole.push(name)
    } else if typed.words().all(word => name.lower_ascii().contains(word)) {
      partial.push(name)
    }
  }

  whole + partial
}

test "both finders put whole words first, and keep the pipes' order within each group" {
  set_time_limit(120s)
  (mode, finder) = each(("Isolate", "Report a burst"), ("Edit network", "Select a pipe"))
  tab = open_tab("/")
  tab.click(mode)
  phrases: List<Text> = [
    "v2", "MILL", "north", "road v2", "v1 street", "v1 roa", "road, v1", "V1,", "j1,v1", "high",
    "v",
  ]
  for query in desk.opening.network.places.map(place => place.name) + phrases {
    tab.type(finder, query)
    expect tab.texts(css("[role=option]")) == offers_for(query)
  }
}

expect offers(["Elan Gate, A to B", "Élan Gate, B to C"], "élan") == [1, 0]
