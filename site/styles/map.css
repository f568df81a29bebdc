/* The map is dark in either theme, like a control room's wall. */
.map {
  position: relative;
  min-height: 0;
  overflow: hidden;
  color: #dceaf5;
  background: radial-gradient(ellipse at 50% 45%, #122d45, var(--night) 75%);
}

.map .zoomable-frame { background: none; border: 0; border-radius: 0 }

.drawing { display: block; width: 100%; height: 100%; overflow: visible; user-select: none }
.drawing path { stroke-linecap: round; stroke-linejoin: round }

.hill path { fill: #7fb7e006; stroke: #7fb7e017; vector-effect: non-scaling-stroke }

.drawing text { paint-order: stroke; stroke: #0e2337; stroke-width: 4px; stroke-linejoin: round }
.street { fill: #86a3bb; font-size: 12px; font-style: italic; text-anchor: middle; pointer-events: none }

/* Pipes */
.pipe path { fill: none; transition: stroke 0.4s }
.pipe .road { stroke: #ffffff08; stroke-width: 22 }
.pipe .main { stroke: #1f86c2; stroke-width: 6 }
.pipe .water { stroke: none; stroke-width: 2.5; stroke-dasharray: 2 16 }
.pipe[data-look^=flowing] .water { stroke: var(--foam); animation: flow 1.1s linear infinite }
.pipe[data-look=flowing_back] .water { animation-direction: reverse }
.pipe[data-look=dry] .main { stroke: var(--dry); stroke-width: 3.5; stroke-dasharray: 5 8 }

@keyframes flow { to { stroke-dashoffset: -18 } }

/* Places */
.place { --ink: var(--water); --paper: #0f2c45 }
.place[data-look=dry] { --ink: var(--dry); --paper: #2e2a26 }
.place[data-look=shut] { --ink: var(--night); --paper: var(--shut) }
.place[data-look=stuck] { --ink: var(--stuck); --paper: #3d1630 }

.place :is(circle, path) { transition: fill 0.4s, stroke 0.4s }
.place .disc { fill: var(--paper); stroke: var(--ink); stroke-width: 2 }
.place :is(.glyph, .joint) { fill: var(--ink) }
.place .windows { fill: var(--paper) }
.place .cross { stroke: var(--ink); stroke-width: 3 }
.place .lake { fill: #1877b3; stroke: #7fd4fa; stroke-width: 2 }
.place .waves { fill: none; stroke: var(--foam); stroke-width: 2 }
.place .tower { fill: var(--foam) }
.place[data-look=shut] .disc { stroke: #ffd23f55; stroke-width: 12; paint-order: stroke }

.place .name { fill: #eaf4fc; font-size: 15.5px; font-weight: 600 }
.place .note { fill: #8fb0c9; font-size: 13px }
.place[data-kind=valve] .name { fill: #a9c9e0; font-size: 13.5px }
.place[data-kind=junction] .name { fill: #7492aa; font-size: 11.5px; font-weight: 400 }
.place[data-kind=neighborhood][data-look=dry] text { fill: #ecd3ac }
.place[data-kind][data-look=shut] text { fill: var(--shut); font-weight: 700 }
.place[data-kind][data-look=stuck] text { fill: var(--stuck); font-weight: 700 }

@media (prefers-reduced-motion: reduce) {
  .drawing * { animation: none !important }
}
