/* The letter at the top of the desk. */
.letter { display: grid; gap: 0.7rem; font-size: 0.93rem }
.letter > * { margin: 0 }
.letter h2 { font: 600 1.45rem/1.2 var(--font-heading) }
.letter .row { --gap: 0.4rem }
.letter hgroup p { margin: 0.1rem 0 0; font-size: 0.85rem }
.words { font: italic 1.05rem/1.45 var(--font-heading) }
.goals {
  display: grid;
  gap: 0.35rem;
  padding: 0.7rem 0.8rem;
  border: 1px solid var(--rule);
  border-radius: 0.6rem;
  background: var(--sheet);
  list-style: none;
}
.goals li { display: flex; gap: 0.5rem; margin: 0 }
.goals svg { flex: none; margin-top: 0.2rem; color: var(--muted-foreground) }
.goals .met svg { color: var(--done) }
.tip {
  display: flex;
  gap: 0.5rem;
  padding-inline: 0.85rem;
  color: var(--muted-foreground);
  font-size: 0.88rem;
}
.tip svg { flex: none; margin-top: 0.2rem }
.thanks {
  display: grid;
  gap: 0.5rem;
  padding: 0.8rem;
  border: 2px solid var(--done);
  border-radius: 0.6rem;
  background: var(--sheet);
}
.thanks > * { margin: 0 }
.thanks h3 {
  color: var(--done);
  font-size: 0.8rem;
  letter-spacing: 0.14em;
  text-transform: uppercase;
}

/* The requests are two rows of seals, which are waxed as they're fulfilled. */
.seals {
  display: grid;
  grid-template-columns: repeat(6, auto);
  justify-content: space-between;
  gap: 0.5rem;
}
.seals button {
  display: grid;
  place-items: center;
  width: 1.8rem;
  height: 1.8rem;
  min-height: 0;
  padding: 0;
  border: 1px solid var(--rule);
  border-radius: 50%;
  background: var(--sheet);
  font-size: 0.85rem;
}
.seals .fulfilled { border-color: #b8433c; background: #b8433c; color: #fff }
.seals [aria-current=true] { box-shadow: 0 0 0 2px var(--foreground); font-weight: 700 }

/* The ledger. */
.ledger { display: grid; gap: 0.6rem; font-size: 0.9rem }
.ledger > * { margin: 0 }
.ledger h2 { font: 600 1.1rem var(--font-heading) }
.ledger ul { display: grid; gap: 0.5rem; margin: 0; padding: 0; list-style: none }
.ledger li { display: flex; gap: 0.6rem; margin: 0 }
.ledger li svg { flex: none; margin-top: 0.2rem; color: var(--muted-foreground) }
.ledger li[data-kind=stair] svg { color: var(--primary-text) }
.ledger li[data-kind=stream] svg { color: var(--water) }
.ledger li span { display: block; color: var(--muted-foreground) }
.ledger dl { display: block; margin: 0 }
.ledger dl div {
  display: flex;
  justify-content: space-between;
  padding: 0.3rem 0;
  border-top: 1px solid var(--rule);
}
.ledger dd { margin: 0; font-weight: 600; font-variant-numeric: tabular-nums }
