/* The stage, and the trays of buttons that float on it. */
.stage { position: relative; flex: 1; min-height: 0; overflow: hidden }
.sky, #town { position: absolute; inset: 0; width: 100%; height: 100% }
.sky { background: linear-gradient(var(--zenith), var(--horizon)) }
#town { touch-action: none; user-select: none; will-change: transform; outline-offset: -3px }
.tray {
  position: absolute;
  display: flex;
  align-items: center;
  gap: 0.1rem;
  padding: 0.2rem;
  border-radius: 0.7rem;
  background: var(--sheet);
  box-shadow: 0 1px 6px #3a254026;
}
.view-buttons { top: 0.75rem; right: 0.75rem }
.edit-buttons { top: 0.75rem; left: 0.75rem }
.shift-buttons { top: var(--past-a-tray); left: 0.75rem }
.tool-options { bottom: 0.75rem; left: 0.75rem; gap: 0.5rem }
.aside-button { right: 0.75rem; bottom: 0.75rem }
.tool-options small { padding-right: 0.5rem }
.remark {
  position: absolute;
  top: 0.85rem;
  left: 50%;
  width: max-content;
  max-width: calc(100% - 27rem);
  padding: 0.4rem 1rem;
  border-radius: 1.2rem;
  translate: -50%;
  background: #3b2a45;
  color: #fff8ea;
  font-size: 0.9rem;
  text-align: center;
  pointer-events: none;
}
.remark:empty { opacity: 0 }

/* The marks that help with building. */
.markers { fill: #fff; stroke: #4a3550; stroke-width: 0.7; opacity: 0.8 }
.ghost-piece { stroke: #4a3550; opacity: 0.8 }
.sketch { stroke: #1d4ea8; opacity: 0.55 }
.sketch .ink-solid { fill: color-mix(in srgb, currentColor 55%, #cfe2ff) }
.doomed, .doomed + .machine { stroke: #7a0f1c }
:is(.doomed, .doomed + .machine) :is(.ink-solid, .ink-patch) {
  fill: color-mix(in srgb, currentColor 30%, #ef5560);
}
.cursor path { fill: #ffd95e40; stroke: #3b2a45; stroke-width: 1.6; stroke-linejoin: round }
.cursor circle { fill: #3b2a45 }
.cursor text {
  fill: #fff8ea;
  font: 700 10px sans-serif;
  text-anchor: middle;
  dominant-baseline: central;
}
.gap { fill: #ffd95e; stroke: #3b2a45 }
.gap :first-child {
  stroke: #e0323c;
  stroke-width: 2.5;
  stroke-dasharray: 1 6;
  stroke-linecap: round;
}
.spark { fill: #ffd95e; stroke: #4a3550; stroke-width: 0.7 }

/* The pieces to choose from. */
.toolbar { display: flex; overflow-x: auto; border-top: 1px solid var(--rule) }
.tools {
  display: grid;
  flex: 1;
  grid-auto-columns: minmax(3.9rem, 4.8rem);
  grid-auto-flow: column;
  justify-content: safe center;
  gap: 0.2rem;
  margin: auto;
  padding: 0.4rem 0.75rem;
}
.tool {
  display: grid;
  justify-items: center;
  padding: 0.3rem 0;
  border: 1px solid transparent;
  border-radius: 0.6rem;
  font-size: 0.8rem;
  text-align: center;
}
.tool:hover { background: var(--sheet) }
.tool[aria-pressed=true] {
  border-color: var(--primary);
  background: var(--sheet);
  font-weight: 600;
}
.sample { display: grid; place-items: center; width: 3.2rem; height: 3.2rem }
svg.sample { stroke: #4a3550 }
span.sample svg { width: 1.7rem; height: 1.7rem }

/* How each style of shape uses its color. */
.ink-solid { fill: currentColor; stroke-width: 0.6; stroke-linejoin: round }
.ink-patch { fill: currentColor; stroke: none }
.ink-glow { fill: currentColor; fill-opacity: 0.3; stroke: none }
.ink-line, .ink-current {
  fill: none;
  stroke: currentColor;
  stroke-width: 1.5;
  stroke-linecap: round;
}
.ink-current { stroke-width: 1.1; stroke-dasharray: 5 7 }
#picture .ink-current { animation: flow 0.5s linear infinite }
.paused #picture .ink-current { animation-play-state: paused }

@keyframes flow { to { stroke-dashoffset: -12 } }
