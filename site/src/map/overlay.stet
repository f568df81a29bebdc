// The editor's marks on the map.
import ../desk
import ../editor
import ./labels { radius }

pub view Overlay() {
  <g class="overlay">
    if editor.selection is some(:place(place)) and desk.network.places.get(place) is some(here) {
      <circle class="selected" cx={here.at.x} cy={here.at.y} r={radius(here) + 9.0}/>
    }
    if editor.selection is some(:pipe(pipe)) and desk.network.pipes.get(pipe) is some(laid) {
      (from, to) = (desk.network.places[laid.from].at, desk.network.places[laid.to].at)
      <path class="selected" d="M{from.x} {from.y}L{to.x} {to.y}"/>
    }
  </g>
}
