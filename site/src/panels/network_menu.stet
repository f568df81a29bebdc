// Chooses which network is on the desk.
import icons { Icon }
import widgets/menus
import widgets/toasts
import ../desk
import ../rules/invent { invent }
import ../rules/network { Network }
import ../rules/scenario { Scenario }
import ./text_dialog { TextDialog }

fn open(scenario: Scenario) {
  desk.replace_scenario(scenario)
  toasts.show("{scenario.network.title} is open. Undo brings back the last network.")
}

fn start_blank() {
  open(Scenario { network: Network { title: "Untitled network" } })
  desk.switch_to(:draw)
}

pub view NetworkMenu() {
  var is_typing = false

  <menus.Menu class="network-menu" aria-label="Network: {desk.network.title}">
    view label() {
      <Icon name={icons.map}/><span>{desk.network.title}</span><Icon name={icons.chevron_down}/>
    }
    <menus.MenuItem on.click={open(invent(Random.below(1 << 32)))}>
      <Icon name={icons.dices}/>"Invent a town"
    </menus.MenuItem>
    <menus.MenuItem on.click={open(desk.opening)}>
      <Icon name={icons.map_pin}/>"Open the sample town"
    </menus.MenuItem>
    <menus.MenuItem on.click={start_blank()}>
      <Icon name={icons.pencil}/>"Draw on a blank map"
    </menus.MenuItem>
    <menus.MenuItem on.click={@is_typing = true}>
      <Icon name={icons.file_text}/>"Type, open or download…"
    </menus.MenuItem>
  </menus.Menu>
  if @is_typing { <TextDialog on.close={@is_typing = false}/> }
}
