@import "stet/look";

@palette { color: #b8433c; gray: warm }

:root {
  --font-heading: "Iowan Old Style", "Palatino Linotype", Palatino, Georgia, serif;
  --paper: light-dark(#fbf5e9, #211c26);
  --sheet: light-dark(#fffdf8, #2c2632);
  --rule: light-dark(#e4d7c0, #453c4d);
  --done: light-dark(#2c7a55, #6fd3a0);
  --water: light-dark(#16789a, #63c6e6);
}

/* The frame of the page. */
.app { display: flex; flex-direction: column; height: 100dvh; background: var(--paper) }
.masthead { display: flex; align-items: center; gap: 0.4rem; padding: 0.5rem 1.25rem; border-bottom: 1px solid var(--rule) }
.masthead h1 { width: 20.4rem; margin: 0; font-size: 1.4rem; font-weight: 600; white-space: nowrap }
.masthead select { width: auto }
.sections { margin-right: auto }
.sections [role=tablist] { margin: 0; border: 0; box-shadow: none }
main { flex: 1; min-height: 0 }
.section { height: 100%; margin: 0; padding: 0 }
.workshop { display: grid; height: 100%; grid-template-columns: 21rem minmax(0, 1fr); min-height: 0 }
.desk { display: flex; flex-direction: column; gap: 1.25rem; padding: 1.25rem; overflow-y: auto; border-right: 1px solid var(--rule) }
.site { display: flex; flex-direction: column; min-height: 0 }

/* The stage, and the trays of buttons that float on it. */
.stage { position: relative; flex: 1; min-height: 0; overflow: hidden }
.sky, #town { position: absolute; inset: 0; width: 100%; height: 100% }
.sky { background: linear-gradient(var(--zenith), var(--horizon)) }
#town { touch-action: none; user-select: none; will-change: transform; outline-offset: -3px }
.tray { position: absolute; display: flex; align-items: center; gap: 0.1rem; padding: 0.2rem; border-radius: 0.7rem; background: var(--sheet); box-shadow: 0 1px 6px #3a254026 }
.view-buttons { top: 0.75rem; right: 0.75rem }
.edit-buttons { top: 0.75rem; left: 0.75rem }
.tool-options { bottom: 0.75rem; left: 0.75rem; gap: 0.5rem }
.aside-button { right: 0.75rem; bottom: 0.75rem }
.tool-options small { padding-right: 0.5rem }
.remark { position: absolute; top: 0.85rem; left: 50%; width: max-content; max-width: calc(100% - 27rem); padding: 0.4rem 1rem; border-radius: 1.2rem; translate: -50%; background: #3b2a45; color: #fff8ea; font-size: 0.9rem; text-align: center; pointer-events: none }
.remark:empty { opacity: 0 }

/* The marks that help with building. */
.markers { fill: #fff; stroke: #4a3550; stroke-width: 0.7; opacity: 0.8 }
.ghost-piece { stroke: #4a3550; opacity: 0.8 }
.sketch { stroke: #1d4ea8; opacity: 0.55 }
.sketch .ink-solid { fill: color-mix(in srgb, currentColor 55%, #cfe2ff) }
.doomed { stroke: #7a0f1c; opacity: 0.7 }
.doomed .ink-solid, .doomed .ink-patch { fill: #ef5560 }
.cursor path { fill: #ffd95e40; stroke: #3b2a45; stroke-width: 1.6; stroke-linejoin: round }
.cursor circle { fill: #3b2a45 }
.cursor text { fill: #fff8ea; font: 700 10px sans-serif; text-anchor: middle; dominant-baseline: central }
.gap { fill: #ffd95e; stroke: #3b2a45 }
.gap :first-child { stroke: #e0323c; stroke-width: 2.5; stroke-dasharray: 1 6; stroke-linecap: round }
.spark { fill: #ffd95e; stroke: #4a3550; stroke-width: 0.7 }

/* The pieces to choose from. */
.toolbar { display: flex; overflow-x: auto; border-top: 1px solid var(--rule) }
.tools { display: grid; flex: 1; grid-auto-columns: minmax(3.9rem, 4.8rem); grid-auto-flow: column; justify-content: safe center; gap: 0.2rem; margin: auto; padding: 0.4rem 0.75rem }
.tool { display: grid; justify-items: center; padding: 0.3rem 0; border: 1px solid transparent; border-radius: 0.6rem; font-size: 0.8rem; text-align: center }
.tool:hover { background: var(--sheet) }
.tool[aria-pressed=true] { border-color: var(--primary); background: var(--sheet); font-weight: 600 }
.sample { display: grid; place-items: center; width: 3.2rem; height: 3.2rem }
svg.sample { stroke: #4a3550 }
span.sample svg { width: 1.7rem; height: 1.7rem }

/* How each style of shape uses its color. */
.ink-solid { fill: currentColor; stroke-width: 0.6; stroke-linejoin: round }
.ink-patch { fill: currentColor; stroke: none }
.ink-glow { fill: currentColor; fill-opacity: 0.3; stroke: none }
.ink-line, .ink-current { fill: none; stroke: currentColor; stroke-width: 1.5; stroke-linecap: round }
.ink-current { stroke-width: 1.1; stroke-dasharray: 5 7 }
#picture .ink-current { animation: flow 0.5s linear infinite }
.paused #picture .ink-current { animation-play-state: paused }

@keyframes flow { to { stroke-dashoffset: -12 } }

/* The letter at the top of the desk. */
.letter { display: grid; gap: 0.7rem; font-size: 0.93rem }
.letter > * { margin: 0 }
.letter h2 { font: 600 1.45rem/1.2 var(--font-heading) }
.letter .row { --gap: 0.4rem }
.letter hgroup p { margin: 0.1rem 0 0; font-size: 0.85rem }
.words { font: italic 1.05rem/1.45 var(--font-heading) }
.goals { display: grid; gap: 0.35rem; padding: 0.7rem 0.8rem; border: 1px solid var(--rule); border-radius: 0.6rem; background: var(--sheet); list-style: none }
.goals li { display: flex; gap: 0.5rem; margin: 0 }
.goals svg { flex: none; margin-top: 0.2rem; color: var(--muted-foreground) }
.goals .met svg { color: var(--done) }
.tip { display: flex; gap: 0.5rem; padding-inline: 0.85rem; color: var(--muted-foreground); font-size: 0.88rem }
.tip svg { flex: none; margin-top: 0.2rem }
.thanks { display: grid; gap: 0.5rem; padding: 0.8rem; border: 2px solid var(--done); border-radius: 0.6rem; background: var(--sheet) }
.thanks > * { margin: 0 }
.thanks h3 { color: var(--done); font-size: 0.8rem; letter-spacing: 0.14em; text-transform: uppercase }

/* The requests are a row of seals, which are waxed as they're fulfilled. */
.seals { display: flex; justify-content: space-between }
.seals button { display: grid; place-items: center; width: 1.8rem; height: 1.8rem; min-height: 0; padding: 0; border: 1px solid var(--rule); border-radius: 50%; background: var(--sheet); font-size: 0.85rem }
.seals .fulfilled { border-color: #b8433c; background: #b8433c; color: #fff }
.seals [aria-current=true] { box-shadow: 0 0 0 2px var(--foreground); font-weight: 700 }

/* The ledger. */
.ledger { display: grid; gap: 0.6rem; font-size: 0.9rem }
.ledger > * { margin: 0 }
.ledger h2 { font: 600 1.1rem var(--font-heading) }
.ledger ul { display: grid; gap: 0.5rem; margin: 0; padding: 0; list-style: none }
.ledger li { display: flex; gap: 0.6rem; margin: 0 }
.ledger li svg { flex: none; margin-top: 0.2rem; color: var(--muted-foreground) }
.ledger li[data-kind=stair] svg { color: var(--primary-text) }
.ledger li[data-kind=stream] svg { color: var(--water) }
.ledger li span { display: block; color: var(--muted-foreground) }
.ledger dl { display: block; margin: 0 }
.ledger dl div { display: flex; justify-content: space-between; padding: 0.3rem 0; border-top: 1px solid var(--rule) }
.ledger dd { margin: 0; font-weight: 600; font-variant-numeric: tabular-nums }

/* The prints. */
.sheet { container-type: inline-size; background: #fbf5e6; color: #3b2a35; text-align: center }
.plate { position: relative; aspect-ratio: 1080 / 780; margin: 5cqw 5cqw 0; border: 1px solid; outline: 1px solid; outline-offset: 0.6cqw }
.plate svg { position: absolute; inset: 0; width: 100%; height: 100% }
.sheet h3 { margin: 3cqw 3cqw 0; font: 3.8cqw var(--font-heading); overflow-wrap: anywhere }
.sheet p { margin: 0.8cqw 3cqw 3.5cqw; font: italic 2.1cqw var(--font-heading) }
.press { width: min(62rem, 100% - 2rem); max-width: none }
.press[open] { display: grid; grid-template-columns: minmax(0, 1fr) 14rem; gap: 1.5rem }
.press > * { margin: 0 }
.press .sheet { box-shadow: 0 1px 8px #0003 }
.press form { display: flex; flex-direction: column; gap: 0.7rem }
.press form button { width: 100% }
.press .primary { margin-top: auto }
.press h2 { font: 600 1.45rem var(--font-heading) }
.gallery { display: grid; grid-template-columns: repeat(auto-fill, minmax(min(24rem, 100%), 1fr)); align-content: start; gap: 2rem 2.5rem; height: 100%; padding: clamp(1rem, 4vw, 2.5rem); overflow-y: auto; outline: none }
.gallery .empty { grid-column: 1 / -1 }
.gallery figure { display: block; margin: 0 }
.gallery .sheet { border: 8px solid #4b3527; box-shadow: 0 8px 18px #0004 }
.gallery figcaption { display: flex; justify-content: center; gap: 0.5rem; margin-top: 0.6rem }
.toasts { --toasts-inset: auto 1rem 10.5rem auto }

/* The help. */
.help { width: min(46rem, 100% - 2rem); max-width: none }
.help header { display: flex; align-items: center; justify-content: space-between }
.help h2 { font: 600 1.45rem var(--font-heading) }
.help li + li { margin-top: 0.4rem }
.help .shortcuts { display: block; columns: 2 17rem; column-gap: 2.5rem; font-size: 0.9rem }

/* On a phone the town comes first, and the desk scrolls up from under it. */
@media (max-width: 860px) {
  .app { height: auto; min-height: 100dvh }
  .masthead { flex-wrap: wrap; gap: 0.1rem 0.3rem; padding: 0.4rem 0.75rem }
  .masthead h1 { order: -2; width: calc(100% - 3.2rem); font-size: 1.2rem }
  .masthead .help-button { order: -1 }
  .sections [role=tablist] { gap: 0.7rem }
  .workshop { display: flex; flex-direction: column-reverse }
  .desk { border-top: 1px solid var(--rule); border-right: 0 }
  .stage { flex: none; height: max(19rem, 48dvh) }
  .remark { top: 4rem; max-width: calc(100% - 1.5rem) }
  .tools { grid-template-columns: repeat(5, 1fr); grid-auto-flow: row; padding: 0.3rem 0.5rem }
  .sample { width: 2.3rem; height: 2.3rem }
  .tool-options small, .tool-options svg, .aside-button svg { display: none }
  .tray button:not(.icon) { padding-inline: 0.55rem; font-size: 0.9rem }
  .press[open] { grid-template-columns: minmax(0, 1fr) }
  .toasts { --toasts-inset: auto 1rem 1rem auto }
}
