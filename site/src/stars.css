.stars, .stars span { display: inline-flex; }
.stars :global(svg) { width: 1em; height: 1em; opacity: 0.4; }
.stars .earned :global(svg) { fill: var(--gold); stroke: #d99400; opacity: 1; }
