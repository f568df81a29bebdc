import json
import test_tabs { css }
import ../rules/scenario { Scenario }
import ../testing/odd_towns { odd_town }
import ../testing/operator { open_on }
import ../testing/wording { notes_on_unpiped }

with test_tabs

test "each source with no pipe is pointed out in the editor, and with no burst too" {
  set_time_limit(120s)
  tab = open_on(odd_town(0))
  var most = 0
  for seed in 0..15 {
    var network = odd_town(seed).network
    network.pipes.truncate(network.pipes.size / 4)
    most = max(most, notes_on_unpiped(network).size)
    tab.store(:local, "scenario", json.encode(Scenario { network }))
    for mode in ["Edit network", "Isolate"] {
      tab.click(mode)
      expect tab.texts(css(".unpiped")) == notes_on_unpiped(network)
    }
  }

  expect most > 1
}
