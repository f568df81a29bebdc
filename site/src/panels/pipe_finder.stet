// Finds a pipe by its street or its ends, as a crew would report it.
import text_search
import widgets/combobox
import ../desk
import ../rules/naming { pipe_name }

pub view PipeFinder(label: Str, on.pick: Int) {
  var query = ""
  live names = desk.network.pipes.map(pipe => pipe_name(desk.network, pipe))
  live matches =
    List.filled_by(@names.size, pipe => pipe).filter(pipe => has_words(@names[pipe], @query))

  <div class="finder">
    <combobox.Combobox
      aria-label={label}
      placeholder="{label}: type a street or a place"
      mode={:auto_highlight}
      no_options="No pipe matches that."
      text={@query}
      options={@matches}
      on.input={@query = value}
      on.pick={
        @query = ""
        on.pick(value)
      }
    >
      view row(pipe) { {@names.get(pipe) else ""} }
    </combobox.Combobox>
  </div>
}

fn has_words(name: Str, query: Str) -> Bool {
  query.words().all(word => text_search.contains(name, word))
}
