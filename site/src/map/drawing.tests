import test_tabs { css, open_tab }
import ../testing/model { answer_in, burst_in, open_to_burst, shut_now, wet_places }
import ../testing/operator { drawn_as, pipe_look }
import ../testing/readback { in_thirty_towns }
import ../testing/wording { label_of, named }

with test_tabs

test "the map agrees with the lists" {
  tab = open_tab("/")
  expect drawn_as(tab, "close") == ["V6", "V9", "V10"]
  expect drawn_as(tab, "isolated") == ["Old Town", "J3"]
  expect drawn_as(tab, "dry") == ["Weavers Row", "Tanners Green", "V16", "V18", "J6"]
  expect tab.texts(css(".place[data-name='Old Town'] text")) == ["Old Town", "3,200 dry"]
  expect pipe_look(tab, "Market Street, Old Town to V16") == "isolated"
  expect pipe_look(tab, "Market Street, V16 to J6") == "dry"
  expect pipe_look(tab, "High Street, Millbrook to V9") == "still"
  expect pipe_look(tab, "Reservoir Road, V1 to J1") == "flowing"
  expect pipe_look(tab, "Beacon Lane, J2 to V4") == "flowing_back"
  expect tab.attribute(css("[aria-label='High Street, V9 to J3'] .main"), "d") == "M445 320L590 320"
  expect tab.attribute(css(".burst"), "transform") == "translate(521.5 320)"
}

test "a pipe is drawn as isolated, dry or leaking just when it is" {
  set_time_limit(120s)
  in_thirty_towns((tab, town) => {
    (network, burst, answer) = (town.network, burst_in(town), answer_in(town))
    wet = wet_places(network, answer.closing + shut_now(network))
    zone = open_to_burst(network, burst)
    route = " {tab.texts(css(".impossible .route")).join("")} "
    for pipe in network.pipes {
      look = pipe_look(tab, label_of(network, pipe))
      is_in_zone = pipe == burst or zone[pipe.from] or zone[pipe.to]
      expect (look == "isolated") == (answer.is_possible and is_in_zone)
      expect (look == "dry") == (not wet[pipe.from] and not wet[pipe.to] and look != "isolated")

      ends = named(network, [pipe.from, pipe.to])
      is_on_route = [ends, ends.reversed()].any(way => route.contains(" {way.join(" → ")} "))
      expect (look == "leaking") == (is_on_route or (pipe == burst and not answer.is_possible))
    }
  })
}
