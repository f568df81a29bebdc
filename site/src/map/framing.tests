import test_tabs { BrowserTab, css, wait }
import ../rules/plan { plan_for }
import ../rules/scenario { Scenario }
import ../testing/operator { open_on }
import ../testing/sketches { grid_town, pipe_between, position_of, sketch }

with test_tabs

fn is_in_frame(tab: BrowserTab, selector: Str) -> Bool {
  (frame, box) = (tab.bounding_box(css(".zoomable-frame")), tab.bounding_box(css(selector)))
  frame.x <= box.x
    and box.x + box.width <= frame.x + frame.width
    and frame.y <= box.y
    and box.y + box.height <= frame.y + frame.height
}

test "“Show the burst” zooms in on it and every valve of its plan, from wherever the map was" {
  set_time_limit(120s)
  (width, height) = each((1440, 900), (390, 800))
  (corner, valve, shut, least_zoom) =
    each(("N1.12", "Ve1.12", "Vs1.12", 3.0), ("N11.0", "Ve11.0", "Vs6.1", 1.5))
  var network = grid_town()
  network.places[position_of(network, shut)].is_shut = true
  tab = open_on(Scenario { network, burst: pipe_between(network, corner, valve) })
  tab.resize(width, height)
  whole = tab.bounding_box(css(".ground")).width
  tab.click("Zoom in")
  wait(1s)
  tab.click("Show the burst")
  wait(1s)

  valves = tab.texts(css(".rows .tag"))
  expect valves.has(valve) and valves.has(shut) and is_in_frame(tab, ".splash")
  expect valves.all(name => is_in_frame(tab, ".place[data-name='{name}']"))
  expect tab.bounding_box(css(".ground")).width > whole * least_zoom
}

fn framed(chains: Str) -> List<Text> {
  network = sketch(chains)
  burst = network.pipes[pipe_between(network, "V1", "J1")]
  places_of_plan(network, burst, plan_for(network, burst)).map(place => network.places[place].name)
}

test "the valves for restoring supply and for once a source is stopped are framed too" {
  expect framed("R-V1-J1-S1-V2-N1-K1-R R-S2-K2").sorted() == ["J1", "K1", "S1", "V1", "V1", "V2"]
  expect framed("N1-V1-J1-T-V2-R") == ["V1", "J1", "V2"]
}

test "a valve that's stuck shut is framed, beside the burst or far off" {
  expect framed("R-V1-J1-L1-N1 R-Y1-N2") == ["V1", "J1", "V1", "L1", "Y1"]
}
