import test_tabs { BrowserTab, css, open_tab }
import ../rules/scenario { Scenario }
import ../testing/model { answer_in, burst_in, dry_rows, openable, stuck_shut }
import ../testing/operator {
  click_pipe, closing_list, drawn_as, open_on, pipe_look, totals, use_text,
}
import ../testing/readback { in_thirty_towns }
import ../testing/sketches { sketch }
import ../testing/wording { headcount, named }

with test_tabs

fn heading(tab: BrowserTab) -> List<Text> { tab.texts(css(".walk small, .walk h3")) }

test "the walk closes one valve at a time, and ends farther along" {
  tab = open_tab("/")
  tab.click("Walk out from the burst")
  expect tab.is_focused("Next") and tab.is_disabled("Back")
  expect tab.is_visible(
    "The burst is in the section with Old Town. It ends at V6, V9, V10 and V16."
  )
  expect drawn_as(tab, "close") == [] and drawn_as(tab, "walked") == ["Old Town", "J3"]

  tab.click("Next")
  expect heading(tab) == ["Step 2 of 6", "Close V6"] and drawn_as(tab, "close") == ["V6"]
  expect tab.attribute(css(".trail path"), "d") == "M521.5 320L590 320L590 220"
  expect pipe_look(tab, "North Road, V2 to Northgate") == "adjoining"
  expect drawn_as(tab, "dry") == []

  for _ in 0..3 { tab.click("Next") }
  expect heading(tab) == ["Step 5 of 6", "Leave V16 open"]
  expect drawn_as(tab, "close") == ["V6", "V9", "V10"]
  expect drawn_as(tab, "isolated") == ["Old Town", "J3"]
  tab.click("Back")
  expect heading(tab) == ["Step 4 of 6", "Close V10"]
  expect tab.has_text(
    css(".walk"),
    "It leads to another section along High Street, as far as V7, V11 and V14.",
  )

  for _ in 0..2 { tab.click("Next") }
  expect tab.has_text(
    css(".walk"),
    "the last route to Tanners Green and Weavers Row, with 1,430 people.",
  )
  tab.click("Finish")
  expect tab.is_focused("Walk out from the burst")
}

test "a valve that sticks on the way makes the walk longer" {
  tab = open_tab("/")
  tab.click("Walk out from the burst")
  tab.click("Next")
  tab.click("It's stuck")
  expect heading(tab) == ["Step 2 of 8", "V6 is stuck"]
  expect pipe_look(tab, "North Road, V2 to Northgate") == "isolated"
  expect closing_list(tab) == ["V2", "V3", "V9", "V10"]
  tab.click("It's freed")
  expect heading(tab) == ["Step 2 of 6", "Close V6"]
}

test "the walk ends if its stop is no longer on the way, or the burst moves" {
  tab = open_tab("/")
  tab.click("Mark stuck: V6")
  tab.click("Walk out from the burst")
  for _ in 0..5 { tab.click("Next") }
  expect heading(tab) == ["Step 6 of 8", "Close V2"]
  tab.click("Mark freed: V6")
  tab.click("Mark stuck: V6")
  expect heading(tab) == []

  tab.click("Walk out from the burst")
  click_pipe(tab, "Dock Road, V23 to The Docks")
  expect heading(tab) == []
}

test "a double click on “It's stuck” leaves the valve stuck" {
  tab = open_tab("/")
  tab.click("Walk out from the burst")
  tab.click("Next")
  tab.double_click("It's stuck")
  expect closing_list(tab) == ["V2", "V3", "V9", "V10"]
}

test "at 1440 by 900 the work order's button is in sight at every step" {
  tab = open_tab("/")
  tab.resize(1440, 900)
  if each(false, true) { tab.click("Mark stuck: V10") }
  tab.click("Walk out from the burst")
  while tab.is_visible("Next") {
    tab.click("Next")
    button = tab.bounding_box("Copy the work order")
    expect button.y > 0.0 and button.y + button.height <= 900.0
  }
}

test "the walk and the list say which valve can stay open only until supply is restored" {
  tab = open_on(Scenario { network: sketch("R-V1-J1-V2-N1-K1-R J1-V3-N2"), burst: 1 })
  expect tab.texts(css(".spare")) == [
    "V3 can stay open, as no water will come that way.",
    "V2 can stay open only until supply is restored.",
  ]
  tab.click("Walk out from the burst")
  for _ in 0..2 { tab.click("Next") }
  expect heading(tab) == ["Step 3 of 5", "Leave V2 open for now"]
  expect tab.has_text(css(".walk"), "It can stay open only until supply is restored.")
  tab.click("Next")
  expect heading(tab) == ["Step 4 of 5", "Leave V3 open"]
}

test "a valve with both of its sides in the burst's section has nothing new beyond it" {
  tab = open_tab("/")
  use_text(tab, """
    title: Ring
    reservoir: Lake
    valve: A
    valve: B
    junction: J1
    neighborhood: Elms, 300 people
    main: Elm Road, Lake, A, J1, Elms
    main: Loop, J1, B, Elms
    """)
  tab.press_in("Elm Road, A to J1", "enter")
  expect closing_list(tab) == ["A"] and totals(tab) == ["1", "300"]
  tab.click("Walk out from the burst")
  for _ in 0..2 { tab.click("Next") }
  expect heading(tab) == ["Step 3 of 4", "Leave B open"]
  expect tab.texts(css(".walk p")) == [
    "There's nothing new beyond it. No water can come that way once the listed valves are closed.",
  ]
}

test "the walk closes the valves of the closing list, each at its own step, and no others" {
  set_time_limit(120s)
  in_thirty_towns((tab, town) => {
    tab.click("Walk out from the burst")
    shut = named(town.network, openable(town.network))
    wont_open = named(town.network, stuck_shut(town.network))
    var closed = List<Text>()
    loop {
      title = tab.texts(css(".walk h3")).join("")
      if title.strip_prefix("Close ") is some(valve) { closed.push(valve) }
      expect drawn_as(tab, "close").sorted() == closed.sorted()
      expect drawn_as(tab, "shut") == shut
      is_at_shut = title.words().any(word => shut.has(word))
      expect title.ends_with(" is already shut") == is_at_shut
      expect title.ends_with(" is stuck shut") == title.words().any(word => wont_open.has(word))
      expect not is_at_shut or tab.is_visible("It's stuck")
      if tab.is_visible("Finish") { break }
      tab.click("Next")
    }

    answer = answer_in(town)
    expect closed.sorted() == named(town.network, answer.closing).sorted()
    expect tab.is_visible("The walk has met a source") == not answer.is_possible
    farther = dry_rows(town.network, burst_in(town), answer.dry).filter(row => row.rank == 1)
    expect tab.has_text(css(".walk"), "nobody farther along")
      == (answer.is_possible and farther.is_empty())
    expect tab.has_text(css(".walk"), ", with {headcount(farther.sum(row => row.people))}.")
      == (answer.is_possible and not farther.is_empty())
    tab.click("Finish")
  })
}
