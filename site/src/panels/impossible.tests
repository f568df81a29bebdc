// A burst that can't be isolated, and what to close once its sources are stopped.
import json
import random
import test_tabs { css }
import ../testing/model { answer_in, burst_in, worth_a_try }
import ../testing/odd_towns { odd_town }
import ../testing/operator { open_on }
import ../testing/readback { expect_open_route }

with test_tabs

// Few of those towns have a burst that's fed past stuck valves, so here most valves are stuck.
test "the advice names just the valves that are worth freeing, in towns with many stuck" {
  set_time_limit(120s)
  tab = open_on(odd_town(0))
  var counts = List<Int>()
  for seed in 0..60 {
    var town = odd_town(seed, is_mid_job: seed % 2 == 0), rng = random.new(seed)
    for edit place in town.network.places {
      if place.kind == :valve(false) and rng.chance(0.7) { place.kind = :valve(true) }
    }

    if answer_in(town).is_possible { continue }
    tab.store(:local, "scenario", json.encode(town))
    expect_open_route(tab, town.network, burst_in(town))
    if tab.has_text(css(".impossible"), "won't close") {
      counts.push(min(worth_a_try(town.network, burst_in(town)).size, 2))
    }
  }

  expect counts.has(0) and counts.has(1) and counts.has(2)
}
