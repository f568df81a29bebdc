// Reads a work order as a crew would, and tries what it says on the slow model.
import ../testing/model { burst_in, shut_now, wet_places }
import ../testing/odd_towns { odd_town }
import ../testing/sketches { position_of, sketch }
import ./plan { plan_for }

fn lines_for(network: Network, burst: Pipe) -> List<Text> {
  work_order(network, burst, plan_for(network, burst)).lines().map(line => Text(line))
}

test "a crew that does all that the order says keeps water from the burst" (
  seed: Int,
  is_mid_job: Bool,
) {
  town = odd_town(seed, is_mid_job: is_mid_job)
  (network, burst) = (town.network, burst_in(town))
  var stopped = List<Int>(), shut = shut_now(network)
  for line in lines_for(network, burst) {
    if line.strip_prefix("[ ] ") is some(rest) {
      words = rest.cut(',').0.words().list()
      valve = position_of(network, words[words.size - 1])
      expect network.places[valve].kind == :valve(false)
      if words[0] == "Open" { shut.retain(other => other != valve) } else { shut.push(valve) }
    }

    if line.cut_text("cuts off ").1 is some(rest) {
      sources = rest.replace(" and ", ", ").replace(".", "")
      stopped = sources.split_text(", ").list().map(name => position_of(network, name))
    }
  }

  wet = wet_places(network, shut, stopped)
  expect not wet[burst.from] and not wet[burst.to]
}

test "both dry lists mark who never had supply, but not who loses it when a source is stopped" {
  network = sketch("T-N1 N2")
  expect lines_for(network, network.pipes[0])[4..] == [
    "Without water: 100 people",
    "- N2, 100 people (had no supply before)",
    "",
    "Once T is stopped, valves to close: 0",
    "Without water then: 200 people",
    "- N1, 100 people",
    "- N2, 100 people (had no supply before)",
  ]
}
