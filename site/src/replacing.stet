// The browser keeps one network and one burst, so another of either can lose someone's work.
import widgets/dialog
import widgets/toasts
import ./desk
import ./rules/invent { invent }
import ./rules/network { Network }
import ./rules/normal { is_all_normal }
import ./rules/sample { alderwick }
import ./rules/scenario { Scenario }
import ./rules/sticking { is_isolated_by_stuck_valves }

// All of these are kept, since Undo can bring back an earlier one.
var invented: List<Network> = []

pub fn invent_town() -> Scenario {
  town = invent(Random.below(1 << 32))
  @invented.push(town.network)
  town
}

// This is empty if the open network has nobody's work in it.
pub fn loss_warning() -> List<Text> {
  open = desk.network
  if open.places.is_empty() or open == alderwick or @invented.has(open) { return [] }
  [
    "{open.title} would go, and Undo can't bring it back after a reload. It can be downloaded first: open “Type, open or download…” afresh, and press Download before you change the text.",
  ]
}

// What shows that a job is under way, if anything does.
fn sign_of_job() -> Text? {
  if not is_all_normal(desk.network) { return "Some valves are out of their normal positions" }
  if not is_isolated_by_stuck_valves(desk.network, try desk.scenario.burst_pipe()) { return none }
  "This burst is isolated by valves that are stuck shut"
}

// This is empty unless a change would clear the burst in the middle of a job.
pub fn clearing_warning(next: Scenario) -> List<Text> {
  burst = desk.scenario.burst_pipe() else return []
  if next.burst is not none { return [] }
  sign = sign_of_job() else return []
  [
    "This clears the burst on {burst.street}, as if it were repaired. {sign}, so the page could then offer to open those that keep water from it.",
  ]
}

// `outcome` is what the page says if another tab gets there first.
pub table Act | button: Str | outcome: Str {
  replace     | "Replace"   | "it wasn't replaced"
  remove      | "Remove"    | "nothing was removed"
}

// Asks once, with all the reasons, if there are any.
pub fn may_replace(title: Str, reasons: [Text], decline: Str, act: Act = :replace) -> Bool {
  if reasons.is_empty() { return true }

  asked_about = copy desk.network
  detail = reasons.join("\n\n")
  if not await dialog.confirm(
    title,
    detail,
    accept: act.button,
    decline: decline,
    is_destructive: true,
  ) {
    return false
  }

  if desk.network != asked_about {
    toasts.show("Another tab has just changed the network, so {act.outcome}.", kind: :warning)
    return false
  }

  true
}

// As `may_replace`, but mid-job a yes doesn't cover a burst that another tab has changed meanwhile.
pub fn may_risk_burst(title: Str, reasons: [Text], decline: Str, act: Act = :replace) -> Bool {
  asked_about = desk.scenario.burst
  if not await may_replace(title, reasons, decline, act: act) { return false }
  if desk.scenario.burst != asked_about and sign_of_job() is not none {
    toasts.show("Another tab has just changed the burst, so {act.outcome}.", kind: :warning)
    return false
  }

  true
}

const burst_warning = "The page follows one burst at a time, so it could then offer to open the valves that keep water from this one."

pub action report_burst(pipe: Int) {
  skip if running

  if desk.scenario.burst_pipe() is some(burst)
      and desk.scenario.burst != pipe
      and sign_of_job() is some(sign) {
    title = "Replace the burst on {burst.street}?"
    if not await may_risk_burst(title, ["{sign}. {burst_warning}"], "Keep it") { return }
  }

  desk.set_burst(pipe)
  desk.switch_to(:isolate)
}
