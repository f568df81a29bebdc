// The browser keeps one network and one burst, so another of either can lose someone's work.
import widgets/dialog
import widgets/toasts
import ./desk
import ./rules/invent { invent }
import ./rules/network { Network }
import ./rules/normal { is_all_normal }
import ./rules/sample { alderwick }
import ./rules/scenario { Scenario }

// All of these are kept, since Undo can bring back an earlier one.
var invented: List<Network> = []

pub fn invent_town() -> Scenario {
  town = invent(Random.below(1 << 32))
  @invented.push(town.network)
  town
}

// This is empty if the open network has nobody's work in it.
pub fn loss_warning() -> List<Text> {
  open = desk.network
  if open.places.is_empty() or open == alderwick or @invented.has(open) { return [] }
  [
    "{open.title} would go, and Undo can't bring it back after a reload. It can be downloaded first: open “Type, open or download…” afresh, and press Download before you change the text.",
  ]
}

// Asks once, with all the reasons, if there are any.
pub fn may_replace(title: Str, reasons: [Text], decline: Str) -> Bool {
  if reasons.is_empty() { return true }

  asked_about = copy desk.network
  detail = reasons.join("\n\n")
  if not await dialog.confirm(
    title,
    detail,
    accept: "Replace",
    decline: decline,
    is_destructive: true,
  ) {
    return false
  }

  if desk.network != asked_about {
    toasts.show("Another tab has just changed the network, so it wasn't replaced.", kind: :warning)
    return false
  }

  true
}

const burst_warning = "Some valves are out of their normal positions. The page follows one burst at a time, so it could then offer to open the valves that keep water from this one."

pub action report_burst(pipe: Int) {
  skip if running

  reported = desk.scenario.burst
  if desk.scenario.burst_pipe() is some(burst)
      and reported != pipe
      and not is_all_normal(desk.network) {
    if not await may_replace("Replace the burst on {burst.street}?", [burst_warning], "Keep it") {
      return
    }

    if desk.scenario.burst != reported {
      toasts.show("Another tab has just changed the burst, so it wasn't replaced.", kind: :warning)
      return
    }
  }

  desk.set_burst(pipe)
  desk.switch_to(:isolate)
}
