// A valve's controls are toggles, so the second half of a double press would undo the first.
import ./rules/scenario { Mark }

const double_tap_ms = 500.0

data Click { valve: Int, mark: Mark, at_ms: F64 }

var latest: Click? = none

// Whether this comes so soon after a click on the valve that the two could be a double one.
pub fn follows_click(valve: Int, event: PointerEvent, mark: Mark = :stuck) -> Bool {
  @latest is some(click)
    and click.valve == valve
    and click.mark == mark
    and event.time_stamp - click.at_ms < double_tap_ms
}

// Notes a click on one of a valve's controls, and returns whether it only repeats the one before.
pub fn is_echo(valve: Int, event: PointerEvent, mark: Mark = :stuck) -> Bool {
  is_quick = follows_click(valve, event, mark: mark)
  @latest = Click { valve, mark, at_ms: event.time_stamp }

  // A browser counts a mouse's clicks, but may not count a finger's.
  event.click_count > 1 or (event.touch and is_quick)
}
