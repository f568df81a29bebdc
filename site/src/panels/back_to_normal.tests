// The way back to normal, once there's no burst.
import test_tabs
import ../rules/scenario { Scenario }
import ../testing/readback { expect_page_shows, in_thirty_towns }

with test_tabs

test "with no burst, the panel and the order have the whole way back to normal" {
  set_time_limit(120s)
  in_thirty_towns((tab, town) => {
    tab.click("Mark repaired")
    expect_page_shows(tab, Scenario { ..town, burst: none })
  })
}
