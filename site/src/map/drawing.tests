import test_tabs { css }
import ../testing/model { answer_in, burst_in, open_to_burst, shut_now, wet_places }
import ../testing/operator { pipe_look }
import ../testing/readback { in_thirty_towns }
import ../testing/wording { label_of, named }

with test_tabs

test "a pipe is drawn as isolated, dry or leaking just when it is" {
  set_time_limit(120s)
  in_thirty_towns((tab, town) => {
    (network, burst, answer) = (town.network, burst_in(town), answer_in(town))
    wet = wet_places(network, answer.closing + shut_now(network))
    zone = open_to_burst(network, burst)
    route = " {tab.texts(css(".impossible .route")).join("")} "
    for pipe in network.pipes {
      look = pipe_look(tab, label_of(network, pipe))
      is_in_zone = pipe == burst or zone[pipe.from] or zone[pipe.to]
      expect (look == "isolated") == (answer.is_possible and is_in_zone)
      expect (look == "dry") == (not wet[pipe.from] and not wet[pipe.to] and look != "isolated")

      ends = named(network, [pipe.from, pipe.to])
      is_on_route = [ends, ends.reversed()].any(way => route.contains(" {way.join(" → ")} "))
      expect (look == "leaking") == (is_on_route or (pipe == burst and not answer.is_possible))
    }
  })
}
