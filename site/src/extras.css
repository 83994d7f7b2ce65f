.extras { display: flex; gap: 0.1rem; }
.extras button { width: 2.6rem; height: 2.6rem; color: var(--paper); }
.extras :global(svg) { width: 1.3rem; height: 1.3rem; }

.paper { background: var(--paper); color: var(--ink); }
h2 { font: 700 1.7rem/1.1 var(--font-heading); }

/* The buttons stay in view, so that a long sheet doesn't scroll to its end when one gets the focus. */
footer { position: sticky; bottom: 0; background: var(--paper); box-shadow: 0 0.8rem 0 1.4rem var(--paper); }

@media (max-width: 24rem) {
  .paper { padding: 1rem; }
  footer { gap: 0.2rem; }
  footer button { padding-inline: 0.5rem; }
}
