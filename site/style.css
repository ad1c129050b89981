@import "stet/look";

@palette { color: #b8433c; gray: warm }

:root {
  --font-heading: "Iowan Old Style", "Palatino Linotype", Palatino, Georgia, serif;
  --paper: light-dark(#fbf5e9, #211c26);
  --sheet: light-dark(#fffdf8, #2c2632);
  --rule: light-dark(#e4d7c0, #453c4d);
  --water: light-dark(#16789a, #63c6e6);
}

/* The frame of the page. */
.app { display: flex; flex-direction: column; height: 100dvh; background: var(--paper) }
.masthead { display: flex; align-items: center; gap: 0.4rem; padding: 0.5rem 1.25rem; border-bottom: 1px solid var(--rule) }
.masthead h1 { margin-right: auto; font-size: 1.4rem; font-weight: 600; white-space: nowrap }
.masthead select { width: auto }
.workshop { display: grid; flex: 1; grid-template-columns: 21rem minmax(0, 1fr); min-height: 0 }
.desk { display: flex; flex-direction: column; gap: 1.25rem; padding: 1.25rem; overflow-y: auto; border-right: 1px solid var(--rule) }
.site { display: flex; flex-direction: column; min-height: 0 }

/* The stage, and the trays of buttons that float on it. */
.stage { position: relative; flex: 1; min-height: 0; overflow: hidden }
.sky, #town { position: absolute; inset: 0; width: 100%; height: 100% }
.sky { background: linear-gradient(var(--zenith), var(--horizon)) }
#town { touch-action: none; user-select: none; will-change: transform }
.tray { position: absolute; display: flex; align-items: center; gap: 0.1rem; padding: 0.2rem; border-radius: 0.7rem; background: var(--sheet); box-shadow: 0 1px 6px #3a254026 }
.view-buttons { top: 0.75rem; right: 0.75rem }

/* How each style of shape uses its color. */
.ink-solid { fill: currentColor; stroke-width: 0.6; stroke-linejoin: round }
.ink-patch { fill: currentColor; stroke: none }
.ink-glow { fill: currentColor; fill-opacity: 0.3; stroke: none }
.ink-line, .ink-current { fill: none; stroke: currentColor; stroke-width: 1.5; stroke-linecap: round }
.ink-current { stroke-width: 1.1; stroke-dasharray: 5 7 }
#picture .ink-current { animation: flow 0.5s linear infinite }
.paused #picture .ink-current { animation-play-state: paused }

@keyframes flow { to { stroke-dashoffset: -12 } }

/* The ledger. */
.ledger { display: grid; gap: 0.6rem; font-size: 0.9rem }
.ledger h2 { font-size: 1.05rem }
.ledger ul { display: grid; gap: 0.5rem; margin: 0; padding: 0; list-style: none }
.ledger li { display: flex; gap: 0.6rem; margin: 0 }
.ledger li svg { flex: none; margin-top: 0.2rem; color: var(--muted-foreground) }
.ledger li[data-kind=stair] svg { color: var(--primary-text) }
.ledger li[data-kind=stream] svg { color: var(--water) }
.ledger li span { display: block; color: var(--muted-foreground) }
.ledger dl { display: block; margin: 0 }
.ledger dl div { display: flex; justify-content: space-between; padding: 0.3rem 0; border-top: 1px solid var(--rule) }
.ledger dd { margin: 0; font-weight: 600; font-variant-numeric: tabular-nums }
