.note {
  position: relative;
  display: grid;
  grid-template-columns: minmax(0, 1fr);
  gap: 0.8rem;
  padding: 1.5rem;
  border-radius: 6px;
  background: var(--paper);
  color: var(--ink);
  outline: none;
  box-shadow: 0 14px 40px rgb(0 0 0 / 0.4);
}

/* A strip of tape holds the note to the wall. */
.note::before {
  content: "";
  position: absolute;
  inset: -0.7rem calc(50% - 3rem) auto;
  height: 1.4rem;
  background: rgb(255 140 185 / 0.85);
  rotate: -2deg;
}

.note :global(:is(h2, h3, p)) { margin: 0; }
.note :global(h2) { font: 700 1.9rem/1.1 var(--font-heading); }
.note :global(button.primary) { min-height: 2.9rem; font-size: 1.05rem; }

.night {
  color: #a3245a;
  font-size: 0.75rem;
  font-weight: 700;
  letter-spacing: 0.06em;
  text-transform: uppercase;
}

.note :global(.buttons) { display: flex; gap: 0.5rem; }
.note :global(.buttons button) { flex-shrink: 1; min-height: 2.9rem; padding-inline: 0.55rem; white-space: normal; }
.note :global(.buttons .primary) { flex: 1 0 auto; }
.note :global([role="tablist"]) { flex-wrap: wrap; justify-content: space-between; gap: 0 0.3rem; }

.moves { display: grid; gap: 0.4rem; }
.pips { display: flex; align-items: center; gap: 3px; height: 1.2rem; }
.pips i { flex: 1; height: 0.7rem; border-radius: 1rem; background: #e8dcc3; transition: background 0.2s; }
.pips .spent { background: #2f9e88; }
.pips span { padding-left: 0.3rem; color: #b3261e; font-weight: 700; }

/* It keeps its height, so that the buttons below don't move as its words change. */
.remark { min-height: 3lh; color: #665a68; }

@media (max-width: 58rem), (max-height: 30rem) {
  .note { padding: 1.1rem; gap: 0.6rem; }
  .note :global(h2) { font-size: 1.4rem; }
}
