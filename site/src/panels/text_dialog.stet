// The network as text, to type, paste, open from a file or download.
import browser
import icons { Icon }
import uploads { FileButton }
import extra/code_view { CodeField }
import widgets/dialog
import ../desk
import ../questions { ask_before_leaving_text, may_discard_text, may_use_text }
import ../rules/notation { doubtful_mains, has_title, read_network, write_network }

const example = """
  title: Elm Village
  reservoir: Elm Lake
  valve: V1
  valve: V2, stuck
  junction: J1
  valve: V3
  neighborhood: The Green, 400 people
  neighborhood: Hilltop, 150 people

  main: Elm Road, Elm Lake, V1, J1, V2, The Green
  main: Hill Lane, J1, V3, Hilltop
  """

pub view TextDialog(on.close) {
  var opened_on = desk.network
  var draft = write_network(desk.network)
  var problem = ""

  live on_desk = write_network(desk.network)
  live is_changed = @draft != @on_desk

  task guard_draft {
    run while @is_changed

    await ask_before_leaving_text()
  }

  fn replace_draft(text: Text) {
    if await may_discard_text(@is_changed) { (@draft, @problem) = (text, "") }
  }

  action apply() {
    skip if running

    (network, is_titled, doubtful) = (
      read_network(@draft),
      has_title(@draft),
      doubtful_mains(@draft, desk.network),
    ) catch mistake {
      @problem = "Line {mistake.line}: {mistake.message}"
      return
    }

    if not await may_use_text(network, is_titled, doubtful, @opened_on) { return }

    desk.replace_scenario(desk.scenario.with_network(network))
    await on.close()
  }

  action open_file(file: File) {
    queue if running

    if await Files.read_text(file) is some(text) {
      await replace_draft(text.strip_prefix("\u{feff}") else text)
    } else {
      @problem = "That file isn't plain text."
    }
  }

  action cancel() {
    skip if running

    if await may_discard_text(@is_changed) { await on.close() }
  }

  <dialog.AlertDialog class="text-dialog" aria-label="Network as text" on.close={cancel()}>
    <h2>"Network as text"</h2>
    <p class="muted">
      "Give each place a line, as a reservoir, tank, valve, junction or neighborhood. A "
      <code>"main"</code>
      " names a street and then the places along it. Leave out "
      <code>"at X Y"</code>
      " and the map finds a spot. A valve can be "
      <code>"stuck"</code> ", " <code>"shut"</code> ", " <code>"stuck shut"</code> ", "
      <code>"normally shut"</code> " or "
      <code>"normally shut, open"</code>
      ". "
      <button class="link" on.click={await replace_draft(example)}>
        "Replace with a short example"
      </button>
    </p>
    <CodeField aria-label="Network text" value={edit @draft} on.input={@problem = ""}/>
    if not @problem.is_empty() { <p class="alert danger" role="alert">{@problem}</p> }
    <footer>
      <FileButton
        accept=".txt,text/plain"
        multiple={false}
        on.files={for file in value { open_file(file) }}
      >
        <Icon name={icons.folder_open}/>"Open a file"
      </FileButton>
      <button on.click={Files.download(File([@draft], "network.txt"))}>
        <Icon name={icons.download}/>"Download"
      </button>
      <button class="ghost end" on.click={cancel()}>"Cancel"</button>
      <button class="primary" on.click={apply()}>"Use this network"</button>
    </footer>
  </dialog.AlertDialog>
}
