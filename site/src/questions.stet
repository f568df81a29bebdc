// Every question that the page asks, and when it asks it. The browser keeps one network and one
// burst, so another of either can lose someone's work. Each `may_` returns whether to go ahead.
import router
import widgets/dialog
import widgets/toasts
import ./desk
import ./rules/comparing { freed_valves, missing_valves, turned_valves }
import ./rules/network { Network }
import ./rules/normal { is_all_normal }
import ./rules/notation { DoubtfulMain }
import ./rules/report { join_names }
import ./rules/sample { alderwick }
import ./rules/scenario { Scenario }
import ./rules/sticking { is_isolated_by_stuck_valves }

pub fn may_open_another_network() -> Bool {
  await may_replace("Replace {desk.network.title}?", loss_warning(), "Keep it")
}

const burst_warning = "The page follows one burst at a time, so it could then offer to open the valves that keep water from this one."

pub fn may_report_burst(pipe: Int) -> Bool {
  burst = desk.scenario.burst_pipe() else return true
  if desk.scenario.burst == pipe { return true }
  sign = sign_of_job() else return true
  title = "Replace the burst on {burst.street}?"
  await may_risk_burst(title, ["{sign}. {burst_warning}"], "Keep it")
}

// `next` is the scenario without the place or the pipe that's to be removed.
pub fn may_remove(next: Scenario) -> Bool {
  title = "Remove this, and clear the burst?"
  await may_risk_burst(title, clearing_warning(next), "Keep it", act: :remove)
}

// `network` is what the text gives, and `opened_on` the one that was open when the typing began.
pub fn may_use_text(
  network: Network,
  is_titled: Bool,
  doubtful: [DoubtfulMain],
  opened_on: Network,
) -> Bool {
  var reasons = List<Text>()
  if not is_titled or network.title != desk.network.title { reasons.append(loss_warning()) }

  // Text that's older than a mark or an edit would undo it without a word.
  if desk.network != opened_on {
    reasons.push(
      "Another tab has changed the network or its stuck valves. Replace that with this text?"
    )
  }

  reasons.append(clearing_warning(desk.scenario.with_network(network)))
  reasons.append(mark_warnings(network))
  for main in doubtful {
    reasons.push(
      "Line {main.line} has “{main.street}” as its street, but that's a place. Is the street missing?"
    )
  }

  await may_risk_burst("Before you use this text", reasons, "Keep editing")
}

const discard_question = "Discard this text?"

pub fn may_discard_text(is_changed: Bool) -> Bool {
  not is_changed
    or await dialog.confirm(
      discard_question,
      accept: "Discard",
      decline: "Keep editing",
      is_destructive: true,
    )
}

// For as long as this is awaited, leaving the page asks the same.
pub fn ask_before_leaving_text() { await router.ask_before_leaving(discard_question) }

// An invented town is nobody's work. All are kept, since Undo can bring back an earlier one.
var invented: List<Network> = []

pub fn note_invented(town: Network) { @invented.push(town) }

// This is empty if the open network has nobody's work in it.
fn loss_warning() -> List<Text> {
  open = desk.network
  if open.places.is_empty() or open == alderwick or @invented.has(open) { return [] }
  [
    "{open.title} would go, and Undo can't bring it back after a reload. It can be downloaded first: open “Type, open or download…” afresh, and press Download before you change the text.",
  ]
}

// What shows that a job is under way, if anything does.
fn sign_of_job() -> Text? {
  if not is_all_normal(desk.network) { return "Some valves are out of their normal positions" }
  if not is_isolated_by_stuck_valves(desk.network, try desk.scenario.burst_pipe()) { return none }
  "This burst is isolated by valves that are stuck shut"
}

// This is empty unless a change would clear the burst in the middle of a job.
fn clearing_warning(next: Scenario) -> List<Text> {
  burst = desk.scenario.burst_pipe() else return []
  if next.burst is not none { return [] }
  sign = sign_of_job() else return []
  [
    "This clears the burst on {burst.street}, as if it were repaired. {sign}, so the page could then offer to open those that keep water from it.",
  ]
}

// What text would do to the valves that are marked.
fn mark_warnings(network: Network) -> List<Text> {
  var warnings = List<Text>()
  freed = freed_valves(desk.network, network)
  if not freed.is_empty() {
    warnings.push("This text doesn't have {join_names(freed)} as stuck. Use it anyway?")
  }

  missing = missing_valves(desk.network, network)
  if missing.size == 1 {
    warnings.push(
      "This text has no valve called {missing[0]}, which is stuck or out of its normal position. That mark would be lost. Use it anyway?"
    )
  } else if missing.size > 1 {
    warnings.push(
      "This text has no valves called {join_names(missing)}, which are stuck or out of their normal positions. Those marks would be lost. Use it anyway?"
    )
  }

  for (verb, is_shut) in [("opens", false), ("shuts", true)] {
    turned = turned_valves(desk.network, network, is_shut)
    if not turned.is_empty() {
      warnings.push("This text {verb} {join_names(turned)}. Use it anyway?")
    }
  }

  warnings
}

// `outcome` is what the page says if another tab gets there first.
table Act | button: Str | outcome: Str {
  replace | "Replace"   | "it wasn't replaced"
  remove  | "Remove"    | "nothing was removed"
}

// Asks once, with all the reasons, if there are any.
fn may_replace(title: Str, reasons: [Text], decline: Str, act: Act = :replace) -> Bool {
  if reasons.is_empty() { return true }

  asked_about = copy desk.network
  detail = reasons.join("\n\n")
  if not await dialog.confirm(
    title,
    detail,
    accept: act.button,
    decline: decline,
    is_destructive: true,
  ) {
    return false
  }

  if desk.network != asked_about {
    toasts.show("Another tab has just changed the network, so {act.outcome}.", kind: :warning)
    return false
  }

  true
}

// As `may_replace`, but mid-job a yes doesn't cover a burst that another tab has changed meanwhile.
fn may_risk_burst(title: Str, reasons: [Text], decline: Str, act: Act = :replace) -> Bool {
  asked_about = desk.scenario.burst
  if not await may_replace(title, reasons, decline, act: act) { return false }
  if desk.scenario.burst != asked_about and sign_of_job() is not none {
    toasts.show("Another tab has just changed the burst, so {act.outcome}.", kind: :warning)
    return false
  }

  true
}
