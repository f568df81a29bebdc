// The whole panel, with the map and the work order, against the slow model.
import json
import test_tabs
import ../testing/odd_towns { odd_town }
import ../testing/operator { open_on }
import ../testing/readback { expect_page_shows }

with test_tabs

// These are the towns that testing/variety.tests shows to have every kind of awkward case.
test "the panel, the map and the work order have the whole plan, in a hundred towns" {
  set_time_limit(120s)
  is_mid_job = each(false, true)
  tab = open_on(odd_town(0))
  for seed in 0..100 {
    town = odd_town(seed, is_mid_job: is_mid_job)
    tab.store(:local, "scenario", json.encode(town))
    expect_page_shows(tab, town)
  }
}

test "the panel, the map and the work order have the whole plan, in any town" (
  seed: Int,
  is_mid_job: Bool,
) {
  town = odd_town(seed, is_mid_job: is_mid_job)
  expect_page_shows(open_on(town), town)
}
