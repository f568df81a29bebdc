// The network as text, to type, paste, open from a file or download.
import browser
import icons { Icon }
import router
import uploads { FileButton }
import extra/code_view { CodeField }
import widgets/dialog
import ../desk
import ../replacing { clearing_warning, loss_warning, may_risk_burst }
import ../rules/comparing { freed_valves, missing_valves, turned_valves }
import ../rules/network { Network }
import ../rules/notation { DoubtfulMain, doubtful_mains, has_title, read_network, write_network }
import ../rules/report { join_names }

const example = """
  title: Elm Village
  reservoir: Elm Lake
  valve: V1
  valve: V2, stuck
  junction: J1
  valve: V3
  neighborhood: The Green, 400 people
  neighborhood: Hilltop, 150 people

  main: Elm Road, Elm Lake, V1, J1, V2, The Green
  main: Hill Lane, J1, V3, Hilltop
  """

const discard_question = "Discard this text?"

fn missing_question(valves: [Text]) -> Text {
  names = join_names(valves)
  if valves.size == 1 {
    "This text has no valve called {names}, which is stuck or out of its normal position. That mark would be lost. Use it anyway?"
  } else {
    "This text has no valves called {names}, which are stuck or out of their normal positions. Those marks would be lost. Use it anyway?"
  }
}

pub view TextDialog(on.close) {
  var opened_on = desk.network
  var draft = write_network(desk.network)
  var problem = ""

  live on_desk = write_network(desk.network)
  live is_changed = @draft != @on_desk

  task guard_draft {
    run while @is_changed

    await router.ask_before_leaving(discard_question)
  }

  fn may_discard() -> Bool {
    not @is_changed
      or await dialog.confirm(
        discard_question,
        accept: "Discard",
        decline: "Keep editing",
        is_destructive: true,
      )
  }

  fn replace_draft(text: Text) {
    if await may_discard() { (@draft, @problem) = (text, "") }
  }

  fn questions_for(network: Network, is_titled: Bool, doubtful: [DoubtfulMain]) -> List<Text> {
    var questions = List<Text>()
    if not is_titled or network.title != desk.network.title { questions.append(loss_warning()) }

    // Text that's older than a mark or an edit would undo it without a word.
    if desk.network != @opened_on {
      questions.push(
        "Another tab has changed the network or its stuck valves. Replace that with this text?"
      )
    }

    questions.append(clearing_warning(desk.scenario.with_network(network)))

    freed = freed_valves(desk.network, network)
    if not freed.is_empty() {
      questions.push("This text doesn't have {join_names(freed)} as stuck. Use it anyway?")
    }

    missing = missing_valves(desk.network, network)
    if not missing.is_empty() { questions.push(missing_question(missing)) }

    for (verb, is_shut) in [("opens", false), ("shuts", true)] {
      valves = turned_valves(desk.network, network, is_shut)
      if not valves.is_empty() {
        questions.push("This text {verb} {join_names(valves)}. Use it anyway?")
      }
    }

    for main in doubtful {
      questions.push(
        "Line {main.line} has “{main.street}” as its street, but that's a place. Is the street missing?"
      )
    }

    questions
  }

  action apply() {
    skip if running

    (network, is_titled, doubtful) = (
      read_network(@draft),
      has_title(@draft),
      doubtful_mains(@draft, desk.network),
    ) catch mistake {
      @problem = "Line {mistake.line}: {mistake.message}"
      return
    }

    questions = questions_for(network, is_titled, doubtful)
    if not await may_risk_burst("Before you use this text", questions, "Keep editing") { return }

    desk.replace_scenario(desk.scenario.with_network(network))
    await on.close()
  }

  action open_file(file: File) {
    queue if running

    if await Files.read_text(file) is some(text) {
      await replace_draft(text.strip_prefix("\u{feff}") else text)
    } else {
      @problem = "That file isn't plain text."
    }
  }

  action cancel() {
    skip if running

    if await may_discard() { await on.close() }
  }

  <dialog.AlertDialog class="text-dialog" aria-label="Network as text" on.close={cancel()}>
    <h2>"Network as text"</h2>
    <p class="muted">
      "Give each place a line, as a reservoir, tank, valve, junction or neighborhood. A "
      <code>"main"</code>
      " names a street and then the places along it. Leave out "
      <code>"at X Y"</code>
      " and the map finds a spot. A valve can be "
      <code>"stuck"</code> ", " <code>"shut"</code> ", " <code>"stuck shut"</code> ", "
      <code>"normally shut"</code> " or "
      <code>"normally shut, open"</code>
      ". "
      <button class="link" on.click={await replace_draft(example)}>
        "Replace with a short example"
      </button>
    </p>
    <CodeField aria-label="Network text" value={edit @draft} on.input={@problem = ""}/>
    if not @problem.is_empty() { <p class="alert danger" role="alert">{@problem}</p> }
    <footer>
      <FileButton
        accept=".txt,text/plain"
        multiple={false}
        on.files={for file in value { open_file(file) }}
      >
        <Icon name={icons.folder_open}/>"Open a file"
      </FileButton>
      <button on.click={Files.download(File([@draft], "network.txt"))}>
        <Icon name={icons.download}/>"Download"
      </button>
      <button class="ghost end" on.click={cancel()}>"Cancel"</button>
      <button class="primary" on.click={apply()}>"Use this network"</button>
    </footer>
  </dialog.AlertDialog>
}
