/*
 * A passing notice floats over the stage's lower right corner, just above the trays. It's fixed to
 * the window, so each layout of small_windows.css says only how far that corner is from the window's.
 * The tools and the masthead are as tall as their contents, so their heights here are rough.
 */
.toasts {
  --from-right: 1rem;
  --under-stage: 6.2rem; /* One row of tools. */
  --toasts-inset: auto var(--from-right) calc(var(--under-stage) + var(--past-a-tray)) auto;
  overflow-wrap: anywhere;
}

@media (max-width: 1160px) {
  .toasts { --under-stage: 10.2rem } /* Two rows of tools. */
}

/* Here the stage hangs from the masthead, which is taller on a touch screen. */
@media (max-width: 860px) {
  .toasts {
    --over-stage: 5.9rem;
    --under-stage: calc(100dvh - var(--over-stage) - var(--stage-height));
  }
  @media (pointer: coarse) { .toasts { --over-stage: 6.9rem } }
}

/* Here the tools stand beside the stage. */
@media (max-height: 560px) and (orientation: landscape) {
  .toasts { --from-right: calc(var(--tools-width) + 0.75rem); --under-stage: 0rem }
}

/* With no stage to go on, or a dialog in front of it, a small window's notices keep to its corner. */
@media (max-width: 1160px), (max-height: 560px) {
  .app:is(:has(dialog[open]), :not(:has(.stage))) .toasts { --toasts-inset: auto 1rem 1rem auto }
}
