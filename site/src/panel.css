.note {
  position: relative;
  display: grid;
  gap: 0.8rem;
  padding: 1.5rem;
  border-radius: 6px;
  background: var(--paper);
  color: var(--ink);
  box-shadow: 0 14px 40px rgb(0 0 0 / 0.4);
}

/* A strip of tape holds the note to the wall. */
.note::before {
  content: "";
  position: absolute;
  inset: -0.7rem calc(50% - 3rem) auto;
  height: 1.4rem;
  background: rgb(255 140 185 / 0.85);
  rotate: -2deg;
}

.note :global(:is(h2, h3, p)) { margin: 0; }
.note :global(h2) { font: 700 1.9rem/1.1 var(--font-heading); outline: none; }
.note :global(button.primary) { min-height: 2.9rem; font-size: 1.05rem; }

.night {
  color: #a3245a;
  font-size: 0.75rem;
  font-weight: 700;
  letter-spacing: 0.06em;
  text-transform: uppercase;
}

@media (max-width: 52rem) {
  .note { padding: 1.1rem; gap: 0.6rem; }
  .note :global(h2) { font-size: 1.4rem; }
}
