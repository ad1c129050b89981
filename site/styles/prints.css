/* The prints. */
.sheet { container-type: inline-size; background: #fbf5e6; color: #3b2a35; text-align: center }
.plate {
  position: relative;
  aspect-ratio: 1080 / 780;
  margin: 5cqw 5cqw 0;
  border: 1px solid;
  outline: 1px solid;
  outline-offset: 0.6cqw;
}
.plate svg { position: absolute; inset: 0; width: 100%; height: 100% }
.sheet h3 { margin: 3cqw 3cqw 0; font: 3.8cqw var(--font-heading); overflow-wrap: anywhere }
.sheet p { margin: 0.8cqw 3cqw 3.5cqw; font: italic 2.1cqw var(--font-heading) }
.press { width: min(62rem, 100% - 2rem); max-width: none }
.press[open] { display: grid; grid-template-columns: minmax(0, 1fr) 14rem; gap: 1.5rem }
.press > * { margin: 0 }
.press .sheet { box-shadow: 0 1px 8px #0003 }
.press form { display: flex; flex-direction: column; gap: 0.7rem }
.press form button { width: 100% }
.press .primary { margin-top: auto }
.press h2 { font: 600 1.45rem var(--font-heading) }
.gallery {
  display: grid;
  grid-template-columns: repeat(auto-fill, minmax(min(24rem, 100%), 1fr));
  align-content: start;
  gap: 2rem 2.5rem;
  height: 100%;
  padding: clamp(1rem, 4vw, 2.5rem);
  overflow-y: auto;
  outline: none;
}
.gallery .empty { grid-column: 1 / -1 }
.gallery figure { display: block; margin: 0 }
.gallery .sheet { border: 8px solid #4b3527; box-shadow: 0 8px 18px #0004 }
.gallery figcaption { display: flex; justify-content: center; gap: 0.5rem; margin-top: 0.6rem }

/* The question before a print is taken down has its title, which may be one long word. */
dialog h2 { overflow-wrap: anywhere }
