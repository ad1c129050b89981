/* Twelve tools don't fit in one row of a narrow window. */
@media (max-width: 1160px) {
  .tools { grid-template-columns: repeat(6, 4.8rem); grid-auto-flow: row }
  .sample { width: 2.3rem; height: 2.3rem }
}

/* On a phone the town comes first, and the desk scrolls up from under it. */
@media (max-width: 860px) {
  .app { height: auto; min-height: 100dvh }
  .masthead { flex-wrap: wrap; gap: 0.1rem 0.3rem; padding: 0.4rem 0.75rem }
  .masthead h1 { order: -2; width: calc(100% - 3.2rem); font-size: 1.2rem }
  .masthead .help-button { order: -1 }
  .sections [role=tablist] { gap: 0.7rem }
  .workshop { display: flex; flex-direction: column-reverse }
  .desk { border-top: 1px solid var(--rule); border-right: 0 }
  .stage { flex: none; height: max(19rem, 48dvh) }
  /* Another tray would hide too much of a small stage, so these get a row under it. */
  .shift-buttons { position: static; border-radius: 0; box-shadow: none }
  .shift-buttons button { flex: 1 }
  .remark { top: 4rem; max-width: calc(100% - 1.5rem) }
  .tools { grid-template-columns: repeat(6, 1fr); gap: 0.1rem; padding: 0.3rem 0.2rem }
  .tool { font-size: min(0.8rem, 3.4vw) }
  .tool-options small, .tool-options svg, .aside-button svg { display: none }
  .tray button:not(.icon) { padding-inline: 0.55rem; font-size: 0.9rem }
  .press[open] { grid-template-columns: minmax(0, 1fr) }
  .toasts { --toasts-inset: auto 1rem 1rem auto }
}
