/* The frame of the page. */
.app { display: flex; flex-direction: column; height: 100dvh; background: var(--paper) }
.masthead {
  display: flex;
  align-items: center;
  gap: 0.4rem;
  padding: 0.5rem 1.25rem;
  border-bottom: 1px solid var(--rule);
}
.masthead h1 { width: 20.4rem; margin: 0; font-size: 1.4rem; font-weight: 600; white-space: nowrap }
.masthead select { width: auto }
.sections { margin-right: auto }
.sections [role=tablist] { margin: 0; border: 0; box-shadow: none }
main { flex: 1; min-height: 0 }
.section { height: 100%; margin: 0; padding: 0 }
.workshop {
  display: grid;
  height: 100%;
  grid-template-columns: 21rem minmax(0, 1fr);
  min-height: 0;
}
.desk {
  display: flex;
  flex-direction: column;
  gap: 1.25rem;
  padding: 1.25rem;
  overflow-y: auto;
  border-right: 1px solid var(--rule);
}
.site { position: relative; display: flex; flex-direction: column; min-height: 0 }

/* The help. */
.help { width: min(46rem, 100% - 2rem); max-width: none }
.help header { display: flex; align-items: center; justify-content: space-between }
.help h2 { font: 600 1.45rem var(--font-heading) }
.help li + li { margin-top: 0.4rem }
.help .shortcuts { display: block; columns: 2 17rem; column-gap: 2.5rem; font-size: 0.9rem }
