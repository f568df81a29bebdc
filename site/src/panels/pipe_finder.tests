import test_tabs { css, open_tab }
import ../testing/operator { closing_list, totals }
import ../testing/wording { label_of }

with test_tabs

// The pipes that have the words whole, and then the others that have them at all.
fn offers_for(query: Str) -> List<Text> {
  town = desk.opening.network
  typed = query.lower_ascii()
  var whole = List<Text>(), partial = List<Text>()
  for pipe in town.pipes {
    name = label_of(town, pipe)
    spaced = " {name.lower_ascii().replace(",", "")} "
    if typed.replace(",", " ").words().all(word => spaced.contains(" {word} ")) {
      whole.push(name)
    } else if typed.words().all(word => name.lower_ascii().contains(word)) {
      partial.push(name)
    }
  }

  whole + partial
}

test "both finders put whole words first, and keep the pipes' order within each group" {
  set_time_limit(120s)
  (mode, finder) = each(("Isolate", "Report a burst"), ("Edit network", "Select a pipe"))
  tab = open_tab("/")
  tab.click(mode)
  phrases: List<Text> = [
    "v2", "MILL", "north", "road v2", "v1 street", "v1 roa", "road, v1", "V1,", "j1,v1", "high",
    "v",
  ]
  for query in desk.opening.network.places.map(place => place.name) + phrases {
    tab.type(finder, query)
    expect tab.texts(css("[role=option]")) == offers_for(query)
  }
}

expect offers(["Elan Gate, A to B", "Élan Gate, B to C"], "élan") == [1, 0]

test "a burst can be reported from the keyboard" {
  tab = open_tab("/")
  tab.type("Report a burst", "nowhere")
  expect tab.is_visible("No pipe matches that.")
  tab.press("enter")
  expect tab.is_visible("Burst on High Street")
  tab.type("Report a burst", "heights college")
  expect tab.texts(css("[role=option]")) == ["College Walk, V15 to The Heights"]
  tab.press("enter")
  expect closing_list(tab) == ["V15"] and totals(tab) == ["1", "410"]
  tab.press_in("V15, valve close", "enter")
  expect closing_list(tab) == ["V11"] and totals(tab) == ["1", "3,310"]
}

test "every pipe of a street is offered, and the one that's picked is the one that bursts" {
  tab = open_tab("/")
  tab.type("Report a burst", "mill lane")
  expect tab.texts(css("[role=option]")) == [
    "Mill Lane, J1 to V5",
    "Mill Lane, V5 to Millbrook",
    "Mill Lane, Millbrook to V13",
    "Mill Lane, V13 to J5",
    "Mill Lane, J5 to V19",
    "Mill Lane, V19 to Riverside",
  ]
  tab.click(css("[role=option]", text: "Mill Lane, V19 to Riverside"))
  expect tab.is_visible("Between V19 and Riverside") and closing_list(tab) == ["V19", "V21"]
}

test "typing a valve's name offers its own pipes before those of longer names" {
  tab = open_tab("/")
  tab.type("Report a burst", "v1")
  expect tab.texts(css("[role=option]"))[..3] == [
    "Reservoir Road, Highmoor Reservoir to V1",
    "Reservoir Road, V1 to J1",
    "High Street, J3 to V10",
  ]
  tab.press("enter")
  expect tab.is_visible("Between Highmoor Reservoir and V1")
}
