/* The map is dark in either theme, like a control room's wall. */
.map {
  position: relative;
  display: grid;
  grid-template: auto minmax(0, 1fr) auto / minmax(0, 1fr);
  min-height: 0;
  overflow: hidden;
  color: #dceaf5;
  background: radial-gradient(ellipse at 50% 45%, #122d45, var(--night) 75%);
}

.map .zoomable-frame { background: none; border: 0; border-radius: 0 }

.map .zoomable-buttons { inset: auto auto 0.5rem 0.5rem }

.hint, .legend { background: #081521 }
.hint { margin: 0; padding: 0.5rem 1rem; color: #a9c9e0; font-size: 0.9rem; text-align: center }

.legend {
  display: flex;
  flex-wrap: wrap;
  justify-content: center;
  gap: 0.2rem 1.4rem;
  margin: 0;
  padding: 0.5rem 1rem;
  color: #a9c9e0;
  font-size: 0.82rem;
  list-style: none;
}

.legend li { display: flex; align-items: center; gap: 0.45rem; margin: 0 }
.legend li::before { content: ""; width: 1.3rem; border-top: 4px solid var(--water); border-radius: 2px }
.legend .isolated::before { border-color: var(--burst) }
.legend .dry::before { border-top: 3px dashed var(--dry) }
.legend :is(.close, .shut, .stuck-open, .stuck-shut)::before { width: 0.85rem; height: 0.85rem; border-radius: 50% }
.legend .close::before { border: 0; background: var(--close) }
.legend :is(.shut, .stuck-shut)::before { border: 0; background: linear-gradient(var(--night) 0 0) center / 60% 20% no-repeat var(--shut) }
.legend .stuck-open::before { border: 2px solid var(--stuck) }
.legend .stuck-shut::before { margin-inline: 2px; background-color: var(--stuck); outline: 1px solid var(--stuck); outline-offset: 1px }

.drawing { display: block; width: 100%; height: 100%; overflow: visible; user-select: none }
.drawing path { stroke-linecap: round; stroke-linejoin: round }

.hill { pointer-events: none }
.hill path { fill: #7fb7e006; stroke: #7fb7e017; vector-effect: non-scaling-stroke }

.drawing text { paint-order: stroke; stroke: #0e2337; stroke-width: 4px; stroke-linejoin: round }
.street { fill: #86a3bb; font-size: 12px; font-style: italic; text-anchor: middle; pointer-events: none }

/* Pipes */
.pipe path { fill: none; transition: stroke 0.4s }
.pipe .road { stroke: #ffffff08; stroke-width: 22 }
.pipe .main { stroke: #1f86c2; stroke-width: 6 }
.pipe .water { stroke: none; stroke-width: 2.5; stroke-dasharray: 2 16 }
.pipe[data-look^=flowing] .water { stroke: var(--foam); animation: flow 1.1s steps(24) infinite }
.pipe[data-look=flowing_back] .water { animation-direction: reverse }
.pipe[data-look=dry] .main { stroke: var(--dry); stroke-width: 3.5; stroke-dasharray: 5 8 }
.pipe[data-look=isolated] .road { stroke: #ff744826 }
.pipe[data-look=isolated] .main { stroke: var(--burst) }
.pipe[data-look=leaking] .road { stroke: #ff744860; animation: throb 1s ease-in-out infinite alternate }
.pipe[data-look=leaking] .main { stroke: var(--burst); stroke-width: 8 }
.pipe[data-look=adjoining] .road { stroke: #ffffff24 }
.pipe[data-look=adjoining] .main { stroke: #bfe9ff }
.pipe .target { fill: transparent }
.pipe { cursor: pointer; outline: none }
.pipe.hovered .road { stroke: #ffffff30 }

@keyframes throb { to { opacity: 0.3 } }

/* This moves in steps of under a pixel, so that the map needn't be repainted for every frame. */
@keyframes flow { to { stroke-dashoffset: -18 } }

/* Places */
.place { --ink: var(--water); --paper: #0f2c45 }
.place[data-look=dry] { --ink: var(--dry); --paper: #2e2a26 }
.place[data-look=isolated] { --ink: var(--burst); --paper: #3d231e }
.place[data-look=walked] { --ink: var(--burst) }
.place[data-look=close] { --ink: var(--night); --paper: var(--close) }
.place[data-look=shut] { --ink: var(--night); --paper: var(--shut) }
.place[data-look=stuck_open] { --ink: var(--stuck); --paper: #3d1630 }
.place[data-look=stuck_shut] { --ink: var(--night); --paper: var(--stuck) }

.place :is(circle, path) { transition: fill 0.4s, stroke 0.4s }
.place .disc { fill: var(--paper); stroke: var(--ink); stroke-width: 2 }
.place :is(.glyph, .joint) { fill: var(--ink) }
.place .windows { fill: var(--paper) }
.place .cross { stroke: var(--ink); stroke-width: 3 }
.place .ring { fill: none; stroke: var(--stuck); stroke-width: 2 }
.place .lake { fill: #1877b3; stroke: #7fd4fa; stroke-width: 2 }
.place .waves { fill: none; stroke: var(--foam); stroke-width: 2 }
.place .tower { fill: var(--foam) }
.place[data-look=close] .disc { stroke: #ffd23f55; stroke-width: 12; paint-order: stroke }

.place .name { fill: #eaf4fc; font-size: 15.5px; font-weight: 600 }
.place .note { fill: #8fb0c9; font-size: 13px }
.place[data-kind=valve] .name { fill: #a9c9e0; font-size: 13.5px }
.place[data-kind=junction] .name { fill: #7492aa; font-size: 11.5px; font-weight: 400 }
.place[data-kind=neighborhood][data-look=dry] text { fill: #ecd3ac }
.place[data-kind=neighborhood][data-look=isolated] text { fill: #ffc3ae }
.place[data-kind][data-look=close] text { fill: var(--close); font-weight: 700 }
.place[data-kind][data-look=shut] text { fill: var(--shut); font-weight: 700 }
.place[data-kind][data-look^=stuck] text { fill: var(--stuck); font-weight: 700 }
.place[data-look=stuck_shut] .note { font-size: 11px }

.place { outline: none }
.place text { pointer-events: none }
.place .target { fill: transparent }
.place:focus-visible .target { stroke: white; stroke-width: 2.5 }
.place[data-kind=valve] { cursor: pointer }
.place[data-kind=valve].hovered .disc { stroke: white }

/* Weak spots */
[data-look=nobody] { --risk: #4d6c85 }
[data-look=low] { --risk: #5fd0b5 }
[data-look=medium] { --risk: var(--close) }
[data-look=high] { --risk: #ff5d3b }
[data-look=unstoppable] { --risk: white }
[data-mode=survey] .pipe .main { stroke: var(--risk); stroke-width: 7 }
[data-mode=survey] .pipe[data-look=nobody] .main { stroke-width: 4 }
[data-mode=survey] .pipe[data-look=high] .main { stroke-width: 12 }
[data-mode=survey] .pipe[data-look=unstoppable] .main { stroke-dasharray: 5 4; stroke-linecap: butt; stroke-width: 12 }
[data-mode=survey] .place[data-look=supplied] { --ink: #9db8ce }
.legend [data-look]::before { border-color: var(--risk) }

/* The editor */
.ground { fill: transparent }
[data-mode=draw] .ground { fill: #7fb7e008; stroke: #7fb7e050; stroke-dasharray: 4 6 }
[data-mode=draw]:not([data-tool=select]) :is(.ground, .pipe) { cursor: crosshair }
.overlay { fill: none; stroke: white; pointer-events: none }
circle.selected { stroke-width: 2.5; stroke-dasharray: 6 4 }
path.selected { stroke-width: 7 }
.laying { stroke-width: 5; stroke-dasharray: 2 9 }
[data-mode=draw] .place { cursor: grab }
[data-mode=draw] .drawing { touch-action: none }

/* The walk */
.trail { fill: none; stroke: white; pointer-events: none }
.trail path { stroke-width: 3; stroke-dasharray: 1; animation: tread 0.7s ease-out }
.trail circle { stroke-width: 3; animation: arrive 0.9s }

@keyframes tread { from { stroke-dashoffset: 1 } }
@keyframes arrive { 0%, 55% { r: 44px; opacity: 0 } }

/* The burst */
.burst { pointer-events: none }
.burst .splash { fill: white; stroke: var(--burst); stroke-width: 3 }
.burst .drop { fill: #1877b3 }
.burst .ripple { fill: none; stroke: white; stroke-width: 2; opacity: 0; animation: ripple 2s ease-out infinite }
.burst .late { animation-delay: 1s }

@keyframes ripple { from { scale: 0.4; opacity: 0.9 } to { scale: 1.3; opacity: 0 } }

/* Close up, the names and the burst are smaller, so that on a crowded map they hide no valve. */
.near .burst path { scale: 0.55 }

@media (width >= 52rem) {
  .near .place[data-kind] text { font-size: 7px; stroke-width: 2px; translate: 0 -4px }
  .near .place[data-kind] .note { translate: 0 -13px }
}

@media (width < 52rem) {
  .hint { padding: 0.25rem; font-size: 0.72rem }
  .legend { gap: 0 0.4rem; padding: 0.25rem; font-size: 0.64rem }
  .legend li { gap: 0.15rem }
  .legend li::before { width: 0.6rem }
  .legend :is(.close, .shut, .stuck-open, .stuck-shut)::before { width: 0.65rem; height: 0.65rem }
  .map .zoomable-buttons { scale: 0.75; transform-origin: bottom left }

  /* Until the map is zoomed in, it has fewer and larger words. */
  .far :is(.street, .note, [data-kind=junction] .name) { display: none }
  .far .place[data-kind] .name { font-size: 20.5px; translate: 0 5px }
}

/* Redrawing the map behind a dialog would only slow the typing in it. */
header:has(:modal) ~ main .drawing * { animation-play-state: paused !important }

@media (prefers-reduced-motion: reduce) {
  .drawing * { animation: none !important }
}
