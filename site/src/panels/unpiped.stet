// A source that lies on a pipe looks connected, so the page says when it isn't.
import ../desk
import ../rules/report { unpiped_notes }

pub view UnpipedSources() {
  for i, note in unpiped_notes(desk.network) key i { <p class="alert warning unpiped">{note}</p> }
}
