// The steps that restore supply while a burst is isolated.
import test_tabs { BrowserTab, css }
import ../testing/operator {
  closing_list, drawn_as, dry_list, mark, order_lines, shut_list, steps_in, totals,
}
import ../testing/towns { elm_village, open_divided_town, open_village }

with test_tabs

fn restoring(tab: BrowserTab) -> List<Text> { steps_in(tab, ".restoring") }
fn back_list(tab: BrowserTab) -> List<Text> { tab.texts(css(".back b")) }

test "a valve that's kept shut is no supply, and the order says how to restore one through it" {
  tab = open_divided_town()
  expect closing_list(tab) == ["V13", "V17"] and totals(tab) == ["2", "3,750"]
  tab.click("Weak spots")
  row = tab.texts(css("tbody small")).find("V13 and V17") else panic("the section has a row")
  expect tab.texts(css("tbody td:nth-child(2)"))[row] == "2"
  expect tab.texts(css("tbody td:nth-child(3)"))[row] == "3,750"
  tab.click("Isolate")
  mark(tab, "shut: V13")
  expect order_lines(tab).join("\n") == """
    Alderwick: burst on Mill Lane, V13 to J5

    Valves to close: 1
    [ ] V17, Orchard Way
    Already shut: V13

    Without water: 3,750 people
    - Southbank, 2,300 people
    - Riverside, 1,450 people

    To restore supply, once the burst is isolated:
    [ ] Close V19, Mill Lane
    [ ] Open V22, River Road
    Back in supply: 3,750 people
    - Southbank, 2,300 people
    - Riverside, 1,450 people
    """
}

test "restoring says to close before opening, just while there's a valve to close" {
  tab = open_divided_town()
  expect tab.texts(css(".restoring .muted"))
    == ["Close before you open, or water will reach the burst."]
  for valve in ["V13", "V17", "V19"] { mark(tab, "shut: {valve}") }
  expect tab.texts(css(".restoring .muted")) == [] and restoring(tab) == ["Open V22, River Road"]
}

test "a valve that's opened too early puts another on the closing list, and all go back after" {
  tab = open_divided_town()
  for valve in ["V13", "V17"] { mark(tab, "shut: {valve}") }
  expect tab.is_visible("The burst is isolated.")
  mark(tab, "open: V22")
  expect not tab.is_visible("The burst is isolated.") and closing_list(tab) == ["V19"]
  expect dry_list(tab) == [] and tab.count(css(".restoring")) == 0
  mark(tab, "shut: V19")
  expect tab.is_visible("The burst is isolated.")

  tab.reload()
  tab.click("Mark repaired")
  expect order_lines(tab).join("\n") == """
    Alderwick: back to normal

    [ ] Open V13, Mill Lane
    [ ] Open V17, Orchard Way
    [ ] Open V19, Mill Lane
    [ ] Close V22, River Road

    Without water: 0 people
    """
  for label in ["open: V13", "open: V17", "open: V19", "shut: V22"] { mark(tab, label) }
  expect tab.count(css(".normal")) == 0 and drawn_as(tab, "shut") == ["V22"]
}

test "a stuck valve among the restoring steps brings back fewer, or nobody" {
  tab = open_divided_town()
  mark(tab, "shut: V13")
  mark(tab, "stuck: V19")
  expect closing_list(tab) == ["V17"]
  expect order_lines(tab)[4..6] == ["Already shut: V13", "Stuck open: V19"]
  expect restoring(tab) == ["Close V21, River Road", "Open V22, River Road"]
  expect back_list(tab) == ["Southbank"] and tab.is_visible("Back in supply: 2,300 people")
  mark(tab, "stuck: V21")
  expect tab.count(css(".restoring")) == 0 and shut_list(tab) == ["V13", "V22"]
}

// New Estate is behind a valve that's kept shut, and so has never had supply.
const new_estate = """
  valve: V5, normally shut
  neighborhood: New Estate, 50 people
  main: New Road, Lake, V5, New Estate
  """

test "supply is restored by a normally open valve if it can be, and only to those who had it" {
  (v4, opened, shut_lines) =
    each(("shut", "V4, Mill Lane", 1), ("normally shut", "V3, Back Lane", 0))
  tab = open_village("{elm_village(v4)}\n{new_estate}")
  expect closing_list(tab) == ["V1"] and shut_list(tab) == List.filled(shut_lines, Text("V4"))
  expect dry_list(tab) == ["Elms", "New Estate"]
  expect restoring(tab) == ["Close V2, Elm Road", "Open {opened}"] and back_list(tab) == ["Elms"]

  order = order_lines(tab)
  expect order.has("- New Estate, 50 people (had no supply before)")
  expect order.count(line => line.starts_with("Already shut")) == shut_lines
}

test "restoring supply goes without a valve that's stuck shut, and comes back once it's freed" {
  tab = open_divided_town()
  expect tab.texts(css(".spare")) == ["V19 can stay open only until supply is restored."]
  mark(tab, "stuck: V22", list: ".restoring")
  for _ in 0..2 {
    expect tab.texts(css(".spare")) == ["V19 can stay open, as no water will come that way."]
    expect tab.count(css(".restoring")) == 0
    expect order_lines(tab).join("\n") == """
      Alderwick: burst on Mill Lane, V13 to J5

      Valves to close: 2
      [ ] V13, Mill Lane
      [ ] V17, Orchard Way
      Stuck shut: V22

      Without water: 3,750 people
      - Southbank, 2,300 people
      - Riverside, 1,450 people
      """
    tab.reload()
  }

  mark(tab, "freed: V22")
  expect drawn_as(tab, "shut") == ["V22"]
  expect steps_in(tab, ".restoring") == ["Close V19, Mill Lane", "Open V22, River Road"]
}

test "supply is restored by another shut valve, unless that's stuck too" {
  is_stuck_too = each(false, true)
  text = elm_village("stuck shut")
  tab = open_village(
    if is_stuck_too { text.replace("normally shut", "normally shut, stuck shut") } else { text }
  )
  expect closing_list(tab) == ["V1"] and dry_list(tab) == ["Elms"]
  if is_stuck_too {
    expect tab.count(css(".restoring")) == 0 and order_lines(tab).has("Stuck shut: V3 and V4")
  } else {
    expect steps_in(tab, ".restoring") == ["Close V2, Elm Road", "Open V3, Back Lane"]
  }
}
