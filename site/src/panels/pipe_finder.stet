// Finds a pipe by its street or its ends, as a crew would report it.
import text_search
import widgets/combobox
import ../desk
import ../rules/naming { pipe_name }

pub view PipeFinder(label: Str, on.pick: Int) {
  var query = ""
  live names = desk.network.pipes.map(pipe => pipe_name(desk.network, pipe))
  live matches = offers(@names, @query)

  <div class="finder">
    <combobox.Combobox
      aria-label={label}
      placeholder="{label}: type a street or a place"
      mode={:auto_highlight}
      no_options="No pipe matches that."
      text={@query}
      options={@matches}
      on.input={@query = value}
      on.pick={
        @query = ""
        on.pick(value)
      }
    >
      view row(pipe) { {@names.get(pipe) else ""} }
    </combobox.Combobox>
  </div>
}

// Whole words come first, so that "V1" and Enter picks a pipe at V1 and not at V10.
fn offers(names: [Text], query: Str) -> List<Int> {
  var whole = List<Int>(), partial = List<Int>()
  for pipe, name in names {
    if has_whole_words(name, query) {
      whole.push(pipe)
    } else if has_words(name, query) {
      partial.push(pipe)
    }
  }

  whole + partial
}

fn has_whole_words(name: Str, query: Str) -> Bool {
  (written, typed) = (name.replace(",", " "), query.replace(",", " "))
  typed.words().all(word => written.words().any(other => text_search.equals_no_case(word, other)))
}

fn has_words(name: Str, query: Str) -> Bool {
  query.words().all(word => text_search.contains(name, word))
}
