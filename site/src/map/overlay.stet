// The editor's marks on the map.
import ../editor
import ./shapes { radius }

pub view Overlay() {
  <g class="overlay">
    if editor.selection is some(:place(place)) and editor.shown.places.get(place) is some(here) {
      <circle class="selected" cx={here.at.x} cy={here.at.y} r={radius(here) + 5.0}/>
    }
    if editor.selection is some(:pipe(pipe)) and editor.shown.pipes.get(pipe) is some(laid) {
      (from, to) = (editor.shown.places[laid.from].at, editor.shown.places[laid.to].at)
      <path class="selected" d="M{from.x} {from.y}L{to.x} {to.y}"/>
    }
    if editor.tool == :pipe and editor.drag is some(drag) {
      from = editor.shown.places[drag.place].at
      <path class="laying" d="M{from.x} {from.y}L{drag.to.x} {drag.to.y}"/>
    }
  </g>
}
