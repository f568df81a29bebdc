import icons { Icon }
import widgets/dialog
import widgets/shortcuts
import widgets/tabs
import widgets/toasts
import widgets/tooltips
import ./desk { Mode }
import ./editor
import ./map/board { Board }
import ./panels/draw { DrawPanel }
import ./panels/isolate { IsolatePanel }
import ./panels/network_menu { NetworkMenu }
import ./panels/weak_spots { WeakSpotsPanel }

type Command = undo | redo | remove | let_go

const history_commands: List<shortcuts.Command<Command>> = [
  shortcuts.Command { id: Command.undo, label: "Undo", keys: "mod+z" },
  shortcuts.Command { id: Command.redo, label: "Redo", keys: "mod+shift+z" },
]

const selection_commands: List<shortcuts.Command<Command>> = [
  shortcuts.Command { id: Command.remove, label: "Remove", keys: "delete" },
  shortcuts.Command { id: Command.remove, label: "Remove", keys: "backspace" },
  shortcuts.Command { id: Command.let_go, label: "Let go", keys: "escape" },
]

live commands = if editor.selection is none and editor.drag is none {
  history_commands
} else {
  history_commands + selection_commands
}

fn run(command: Command) {
  match command {
    :undo => desk.undo_change()
    :redo => desk.redo_change()
    :remove => editor.remove_selection()
    :let_go => editor.let_go()
  }
}

view Page() {
  var listener = shortcuts.Listener()

  <div
    class="room"
    on.keydown={if @listener.press(event, @commands) is some(command) { run(command) }}
  >
    <header>
      <h1><Icon name={icons.droplets}/>"Which Valves to Close"</h1>
      <button
        class="ghost icon"
        aria-label="Undo"
        data-tip="Undo"
        disabled={not desk.can_undo}
        on.click={run(:undo)}
      >
        <Icon name={icons.undo_2}/>
      </button>
      <button
        class="ghost icon"
        aria-label="Redo"
        data-tip="Redo"
        disabled={not desk.can_redo}
        on.click={run(:redo)}
      >
        <Icon name={icons.redo_2}/>
      </button>
      <NetworkMenu/>
    </header>
    <main>
      <Board/>
      <SidePanel/>
    </main>
    <dialog.ConfirmDialog/>
    <toasts.ToastList/>
    <tooltips.Tooltips/>
  </div>
}

view SidePanel() {
  <aside>
    <tabs.Tabs
      id="modes"
      aria-label="Modes"
      items={Mode.all}
      selected={desk.mode}
      on.select={desk.switch_to(value)}
    >
      view label(mode) { {mode.label} }
    </tabs.Tabs>
    <tabs.Panel id="modes" class="panel" key={desk.mode}>
      if desk.has_lost_save {
        <p class="alert danger" role="alert">
          "The saved network couldn't be read, so this is the sample town, with none of your stuck valves."
        </p>
      }
      match desk.mode {
        :isolate => <IsolatePanel/>
        :survey => <WeakSpotsPanel/>
        :draw => <DrawPanel/>
      }
    </tabs.Panel>
  </aside>
}
