.extras { display: flex; gap: 0.1rem; }
.extras button { width: 2.6rem; height: 2.6rem; color: var(--paper); }
.extras :global(svg) { width: 1.3rem; height: 1.3rem; }

.paper { background: var(--paper); color: var(--ink); }
h2 { font: 700 1.7rem/1.1 var(--font-heading); }
