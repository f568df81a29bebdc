import icons { Icon }
import widgets/shortcuts
import widgets/toasts
import widgets/tooltips
import ./desk
import ./map/board { Board }
import ./panels/isolate { IsolatePanel }

type Command = undo | redo

const commands = [
  shortcuts.Command { id: Command.undo, label: "Undo", keys: "mod+z" },
  shortcuts.Command { id: Command.redo, label: "Redo", keys: "mod+shift+z" },
]

fn run(command: Command) {
  match command {
    :undo => desk.undo_change()
    :redo => desk.redo_change()
  }
}

view Page() {
  var listener = shortcuts.Listener()

  <div
    class="room"
    on.keydown={if @listener.press(event, commands) is some(command) { run(command) }}
  >
    <header>
      <h1><Icon name={icons.droplets}/>"Which Valves to Close"</h1>
      <button
        class="ghost icon"
        aria-label="Undo"
        data-tip="Undo"
        disabled={not desk.can_undo}
        on.click={run(:undo)}
      >
        <Icon name={icons.undo_2}/>
      </button>
      <button
        class="ghost icon"
        aria-label="Redo"
        data-tip="Redo"
        disabled={not desk.can_redo}
        on.click={run(:redo)}
      >
        <Icon name={icons.redo_2}/>
      </button>
    </header>
    <main>
      <Board/>
      <aside class="panel"><IsolatePanel/></aside>
    </main>
    <toasts.ToastList/>
    <tooltips.Tooltips/>
  </div>
}
