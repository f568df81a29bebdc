// The editor's tools, and the details of what's selected.
import icons { Icon }
import ../desk
import ../editor { Tool }
import ../rules/report { list_names }
import ../rules/supply { dry_neighborhoods }
import ./inspector { Inspector }
import ./pipe_finder { PipeFinder }
import ./unpiped { UnpipedSources }

pub view DrawPanel() {
  live unsupplied = dry_neighborhoods(desk.network, [])
  live shut_off = dry_neighborhoods(desk.network, desk.network.shut_valves())
    .filter(place => not @unsupplied.has(place))

  <div class="tools" role="group" aria-label="Tools">
    for tool in Tool.all {
      <button aria-pressed={editor.tool == tool} on.click={editor.pick_tool(tool)}>
        <ToolIcon tool={tool}/>
        {tool.label}
      </button>
    }
  </div>
  if editor.selection is some(selection) {
    <Inspector key={selection} selection={selection}/>
  } else {
    <PipeFinder label="Select a pipe" on.pick={editor.select(:pipe(value))}/>
  }
  <UnpipedSources/>
  if desk.network.sources().is_empty() {
    <p class="alert warning">"There's no water yet. Add a reservoir or a tank."</p>
  } else if not @unsupplied.is_empty() {
    <p class="alert warning">"No pipe brings water to {list_names(desk.network, @unsupplied)}."</p>
  }
  if not @shut_off.is_empty() {
    <p class="alert warning">
      "Shut valves keep water from {list_names(desk.network, @shut_off)}."
    </p>
  }
}

view ToolIcon(tool: Tool) {
  match tool {
    :select => <Icon name={icons.mouse_pointer_2}/>
    :pipe => <Icon name={icons.spline}/>
    :valve => <Icon name={icons.hourglass} class="sideways"/>
    :junction => <Icon name={icons.git_commit_horizontal}/>
    :neighborhood => <Icon name={icons.house}/>
    :tank => <Icon name={icons.cylinder}/>
    :reservoir => <Icon name={icons.droplets}/>
  }
}
