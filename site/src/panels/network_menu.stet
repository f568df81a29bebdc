// Chooses which network is on the desk.
import icons { Icon }
import widgets/menus
import widgets/toasts
import ../desk
import ../questions { may_open_another_network, note_invented }
import ../rules/invent { invent }
import ../rules/network { Network }
import ../rules/scenario { Scenario }
import ./text_dialog { TextDialog }

type Choice = invented | sample | blank

fn invent_town() -> Scenario {
  town = invent(Random.below(1 << 32))
  note_invented(town.network)
  town
}

action open(choice: Choice) {
  skip if running

  if not await may_open_another_network() { return }

  scenario = match choice {
    :invented => invent_town()
    :sample => desk.opening
    :blank => Scenario { network: Network { title: "Untitled network" } }
  }

  desk.replace_scenario(scenario)
  toasts.show("{scenario.network.title} is open. Undo brings back the last network.")
  if choice == :blank { desk.switch_to(:draw) }
}

pub view NetworkMenu() {
  var is_typing = false

  <menus.Menu class="network-menu" aria-label="Network: {desk.network.title}">
    view label() {
      <Icon name={icons.map}/><span>{desk.network.title}</span><Icon name={icons.chevron_down}/>
    }
    <menus.MenuItem on.click={open(:invented)}>
      <Icon name={icons.dices}/>"Invent a town"
    </menus.MenuItem>
    <menus.MenuItem on.click={open(:sample)}>
      <Icon name={icons.map_pin}/>"Open the sample town"
    </menus.MenuItem>
    <menus.MenuItem on.click={open(:blank)}>
      <Icon name={icons.pencil}/>"Draw on a blank map"
    </menus.MenuItem>
    <menus.MenuItem on.click={@is_typing = true}>
      <Icon name={icons.file_text}/>"Type, open or download…"
    </menus.MenuItem>
  </menus.Menu>
  if @is_typing { <TextDialog on.close={@is_typing = false}/> }
}
