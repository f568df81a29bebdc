@import "stet/look";
@import "./styles/frame.css";
@import "./styles/map.css";
@import "./styles/panel.css";

@palette { color: #0b74b8; gray: cool }

/* Each state has one color, on the map and in the panels. */
:root {
  --night: #0b1c2c;
  --water: #3db9f2;
  --foam: #d5f3ff;
  --burst: #ff7448;
  --close: #ffd23f;
  --shut: #e6edf2;
  --stuck: #ff6fb1;
  --dry: #c7a77b;
}
