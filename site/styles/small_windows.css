/* The layouts for windows that are narrow or short, on a desk or a phone. Later rules win. */

/* Twelve tools don't fit in one row of a narrow window, nor a message between the upper trays. */
@media (max-width: 1160px) {
  .tools { grid-template-columns: repeat(6, 4.8rem); grid-auto-flow: row }
  .sample { width: 2.3rem; height: 2.3rem }
  .remark { top: var(--past-a-tray); left: calc(50% + 6.5rem); max-width: calc(100% - 14.5rem) }
}

/* A phone has a small stage, whichever way it's held. */
@media (max-width: 860px), (max-height: 560px) {
  /* Another tray would hide too much of it, so these get a row of their own. */
  .shift-buttons { position: static; border-radius: 0; box-shadow: none }
  .shift-buttons button { flex: 1 }
  .remark { top: 4rem; left: 50%; max-width: calc(100% - 1.5rem) }
  .sections [role=tablist] { gap: 0.7rem }
  .tools {
    grid-template-columns: repeat(6, 1fr);
    grid-auto-flow: row;
    gap: 0.1rem;
    padding: 0.3rem 0.2rem;
  }
  .tool-options small, .tool-options svg, .aside-button svg { display: none }
  .tray button:not(.icon) { padding-inline: 0.55rem; font-size: 0.9rem }
}

/* In a narrow window the town comes first, and the desk scrolls up from under it. */
@media (max-width: 860px) {
  .app { --stage-height: max(19rem, 48dvh); height: auto; min-height: 100dvh }
  .masthead { flex-wrap: wrap; gap: 0.1rem 0.3rem; padding: 0.4rem 0.75rem }
  .masthead h1 { order: -2; width: calc(100% - 3.2rem); font-size: 1.2rem }
  .masthead .help-button { order: -1 }
  .workshop { display: flex; flex-direction: column-reverse }
  .desk { border-top: 1px solid var(--rule); border-right: 0 }
  .stage { flex: none; height: var(--stage-height) }
  .tool { font-size: min(0.8rem, 3.4vw) }
  .press[open] { grid-template-columns: minmax(0, 1fr) }
}

@media (max-width: 860px) and (orientation: landscape) {
  .app { --stage-height: max(19rem, 50dvh) }
}

/* Held sideways, a phone has no height to spare, so the tools stand beside the stage. */
@media (max-height: 560px) and (orientation: landscape) {
  .app { --masthead-height: 3.2rem; --tools-width: 11.5rem }
  .masthead { flex: none; flex-wrap: nowrap; height: var(--masthead-height); padding: 0 0.75rem }
  .masthead h1 {
    order: 0;
    width: auto;
    margin-right: 0.75rem;
    font-size: 1rem;
    line-height: 1.1;
    white-space: normal;
  }
  .masthead .help-button { order: 0 }
  .masthead > :not(h1) { flex: none }
  .workshop { grid-template-columns: 17rem minmax(0, 1fr) }
  .site {
    display: grid;
    grid-template:
      "stage shift" auto
      "stage tools" minmax(0, 1fr) / minmax(0, 1fr) var(--tools-width);
    height: max(16.8rem, 100dvh - var(--masthead-height));
  }
  .stage { grid-area: stage; height: auto }
  .shift-buttons { grid-area: shift }
  .toolbar { grid-area: tools }
  .tools { grid-template-columns: repeat(3, 1fr); margin: 0; padding: 0.15rem }
  .tool { align-content: center; padding: 0; font-size: 0.75rem; line-height: 1.2 }
  .sample { width: 2rem; height: 2rem }
}
