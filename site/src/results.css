.score { display: flex; align-items: center; gap: 0.8rem; }
.score > :global(.stars) { font-size: 1.9rem; }
.par { display: block; }
.score p { line-height: 1.3; }

.detail { display: grid; align-content: start; gap: 0.4rem; min-height: 6.5rem; padding: 0; font-size: 0.9rem; }

ul { display: grid; gap: 0.2rem; margin: 0; padding: 0; list-style: none; }
li { margin: 0; }

.legend li::before {
  content: "";
  display: inline-block;
  width: 1.1rem;
  height: 1.1rem;
  margin-right: 0.5rem;
  border: 3px var(--mark-line) var(--mark-color);
  border-radius: 5px;
  vertical-align: -0.2rem;
}
