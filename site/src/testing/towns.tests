// The towns that tests with answers worked out by hand start from.
import test_tabs { BrowserTab, open_tab }
import ../rules/notation { write_network }
import ../rules/sample { alderwick }
import ./operator { click_pipe, question, use_text }

pub const mill_lane = "Mill Lane, V13 to J5"
pub const dock_road = "Dock Road, V23 to The Docks"

// Every way that a valve can stand. It's moved if it works and is out of its normal position, and
// marked if it's moved or stuck.
pub table Standing | details: Str                | is_moved: Bool | is_marked: Bool {
  open             | "open"                      | false          | false
  kept_shut        | "normally shut"             | false          | false
  shut             | "shut"                      | true           | true
  opened           | "normally shut, open"       | true           | true
  stuck_open       | "stuck"                     | false          | true
  stuck_shut       | "stuck shut"                | false          | true
  opened_and_stuck | "normally shut, stuck"      | false          | true
  kept_and_stuck   | "normally shut, stuck shut" | false          | true
}

// The sample town's text, with these details on one valve's line.
pub fn alderwick_with(valve: Str, details: Str) -> Text {
  write_network(alderwick).replace("valve: {valve},", "valve: {valve}, {details},")
}

// V22 is kept shut between two districts, and Mill Lane has burst.
pub fn open_divided_town() -> BrowserTab {
  tab = open_tab("/")
  use_text(tab, alderwick_with("V22", "normally shut"))
  expect question(tab).contains("This text shuts V22.")
  tab.click("Replace")
  click_pipe(tab, mill_lane)
  tab
}

// Elms has three ways to the lake. V4, on the last of them, has these details.
pub fn elm_village(v4: Str) -> Text {
  """
    title: Elm Village
    reservoir: Lake
    valve: V1
    valve: V2
    valve: V3, normally shut
    valve: V4, {v4}
    junction: J1
    neighborhood: Elms, 300 people
    main: Elm Road, Lake, V1, J1, V2, Elms
    main: Back Lane, Lake, V3, Elms
    main: Mill Lane, Lake, V4, Elms
    """
}

// Uses a village's text, and bursts Elm Road.
pub fn open_village(text: Str) -> BrowserTab {
  tab = open_tab("/")
  use_text(tab, text)
  tab.click("Replace")
  tab.press_in("Elm Road, V1 to J1", "enter")
  tab
}

// The first main takes Lake for its street, which leaves the lake with no pipe.
pub const forgotten_street = """
  reservoir: Lake
  valve: V1
  junction: J1
  neighborhood: Elms, 300 people
  main: Lake, V1, J1
  main: Spur, J1, Elms
  """
