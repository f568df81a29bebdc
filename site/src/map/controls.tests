// What a click or a tap on the map acts on, where places and pipes are drawn close together.
import test_tabs { BrowserTab, css, open_tab }
import ../helpers { click_at, closing_list, drawn_as, position, totals, use_text }
import ../rules/notation { write_network }
import ../rules/sample { alderwick }

with test_tabs

const twin_mains = """
  title: Twin Mains
  reservoir: Lake, at 100 400
  valve: V1, at 300 400
  valve: V2, at 400 410
  neighborhood: Elms, 300 people, at 800 400
  neighborhood: Oaks, 5000 people, at 1000 410
  main: Elm Road, Lake, V1, Elms
  main: Oak Road, Lake, V2, Oaks
  """

fn open_sample() -> BrowserTab {
  tab = open_tab("/")
  tab.resize(1440, 900)
  tab
}

fn open_twin_mains() -> BrowserTab {
  tab = open_sample()
  use_text(tab, twin_mains)
  tab
}

test "of two mains side by side, the one that's clicked bursts, or gets the valve" {
  tab = open_twin_mains()
  click_at(tab, 600, 400)
  expect tab.is_visible("Burst on Elm Road")
  expect closing_list(tab) == ["V1"] and totals(tab) == ["1", "300"]
  click_at(tab, 600, 410)
  expect tab.is_visible("Burst on Oak Road")
  expect closing_list(tab) == ["V2"] and totals(tab) == ["1", "5,000"]

  tab.click("Edit network")
  tab.click("Valve")
  click_at(tab, 600, 400)
  expect position(tab, "V3") == "translate(600 400)"
  expect tab.count(css(".pipe[aria-label='Elm Road, V1 to V3']")) == 1
}

test "a click on a valve marks it, and not one that's fitted just beside it" {
  tab = open_sample()
  tab.click("Edit network")
  tab.click("Valve")
  click_at(tab, 590, 244)
  expect position(tab, "V24") == "translate(590 240)"
  tab.click("Isolate")
  click_at(tab, 590, 220)
  expect drawn_as(tab, "stuck") == ["V6"] and closing_list(tab) == ["V9", "V10", "V24"]
}

test "a click on a pipe that passes close to a valve bursts the pipe, and marks nothing" {
  tab = open_sample()
  use_text(
    tab,
    write_network(alderwick).replace("V13, J5", "V13, V24, J5") + "valve: V24, at 170 510\n",
  )
  click_at(tab, 240, 525)
  expect drawn_as(tab, "stuck") == []
  expect tab.is_visible("Burst on Mill Lane") and tab.is_visible("Between V24 and J5")
}
