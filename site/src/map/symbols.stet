// The picture of each kind of place, drawn round (0, 0).
import ../rules/network { Place }
import ./labels { Side }
import ./shapes { radius, ring_radius, shore_path }

pub view Symbol(place: Place) {
  size = radius(place)

  match place.kind {
    :junction => <circle class="joint" r={size}/>
    :valve(is_stuck) => <Valve size={size} is_stuck={is_stuck} is_shut={place.is_shut}/>
    :reservoir => <Reservoir/>
    :tank => <Tank size={size}/>
    :neighborhood(_) => <Houses size={size}/>
  }
}

view Valve(size: F64, is_stuck: Bool, is_shut: Bool) {
  <circle class="disc" r={size}/>
  if is_shut {
    <path class="glyph" d="M-8 -2.5H8V2.5H-8Z"/>
    if is_stuck { <circle class="ring" r={ring_radius}/> }
  } else if is_stuck {
    <path class="cross" d="M-5 -5L5 5M5 -5L-5 5"/>
  } else {
    <path class="glyph" d="M-7.5 -5.5L7.5 5.5V-5.5L-7.5 5.5Z"/>
  }
}

view Reservoir() {
  <path class="lake" d={shore_path}/>
  <path
    class="waves"
    d="M-28 -12q7 -7 14 0t14 0t14 0M-18 2q7 -7 14 0t14 0t14 0M-28 16q7 -7 14 0t14 0"
  />
}

view Tank(size: F64) {
  <circle class="lake" r={size}/>
  <path class="tower" d="M-12 -11L0 -19L12 -11V3H-12Z"/>
  <path class="waves" d="M-8 3L-11 18M8 3L11 18M-9 8L10 15M9 8L-10 15"/>
}

view Houses(size: F64) {
  <circle class="disc" r={size}/>
  <g transform="scale({size / 30.0})">
    <path
      class="glyph"
      d="M-21 11V0L-15 -6L-9 0V11ZM-7 11V-8L1 -16L9 -8V11ZM11 11V2L16 -3L21 2V11Z"
    />
    <path class="windows" d="M-17 2h4v4h-4zM-1 -7h4v4h-4zM-1 3h4v8h-4zM14 4h4v3h-4z"/>
  </g>
}

// A place's name, and a second line under it unless that's empty.
pub view Name(place: Place, side: Side, note: Str) {
  gap = radius(place) + 7.0
  height = if note.is_empty() { 14.0 } else { 31.0 }
  (x, y) = (side.dx * gap, side.dy * gap + (side.dy - 1.0) * height / 2.0 + 12.0)

  <text class="name" x={x} y={y} text-anchor={side.anchor}>{place.name}</text>
  if not note.is_empty() {
    <text class="note" x={x} y={y + 17.0} text-anchor={side.anchor}>{note}</text>
  }
}

// Contour lines, since a source stands on high ground.
pub view Hill(place: Place) {
  <g class="hill" transform="translate({place.at.x} {place.at.y})">
    for ring in 1..=7 {
      <path
        transform="rotate({ring * 7 + place.at.x}) scale({0.9 + F64(ring * ring) * 0.07 + F64(ring) * 0.4})"
        d="M-50 -6C-52 -30 -24 -44 -2 -38S42 -44 48 -14S44 34 14 39S-48 30 -50 -6Z"
      />
    }
  </g>
}

pub view Burst() {
  <circle class="ripple" r="34"/>
  <circle class="ripple late" r="34"/>
  <path
    class="splash"
    d="M0 -18L4 -8L13 -14L9 -4L19 -1L9 4L14 14L4 9L0 19L-4 9L-14 13L-9 3L-19 0L-9 -4L-13 -14L-4 -8Z"
  />
  <path class="drop" d="M0 -7C3 -3 5 -1 5 2A5 5 0 0 1 -5 2C-5 -1 -3 -3 0 -7Z"/>
}
