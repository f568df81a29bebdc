import json
import test_tabs { css, open_tab }
import ../rules/scenario { Scenario }
import ../testing/odd_towns { odd_town }
import ../testing/operator { click_pipe, open_on, order_lines, use_text }
import ../testing/towns { forgotten_street }
import ../testing/wording { notes_on_unpiped }

with test_tabs

test "each source with no pipe is pointed out in the editor, and with no burst too" {
  set_time_limit(120s)
  tab = open_on(odd_town(0))
  var most = 0
  for seed in 0..15 {
    var network = odd_town(seed).network
    network.pipes.truncate(network.pipes.size / 4)
    most = max(most, notes_on_unpiped(network).size)
    tab.store(:local, "scenario", json.encode(Scenario { network }))
    for mode in ["Edit network", "Isolate"] {
      tab.click(mode)
      expect tab.texts(css(".unpiped")) == notes_on_unpiped(network)
    }
  }

  expect most > 1
}

test "the plan says that it leaves out a lake with no pipe, and that Elms never had supply" {
  tab = open_tab("/")
  use_text(tab, forgotten_street)
  tab.click("Replace")
  click_pipe(tab, "Spur, J1 to Elms")
  warning = "Lake has no pipe, so the plan leaves it out."
  expect tab.is_visible(warning) and order_lines(tab).has(warning)
  expect order_lines(tab).has("- Elms, 300 people (had no supply before)")
}
