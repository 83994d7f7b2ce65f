.memory { display: grid; gap: 0.3rem; padding: 0.8rem 0.9rem; border-radius: 10px; background: #dff3ec; }

h3 { margin: 0; font: 700 1.15rem/1.2 var(--font-heading); }
p, ul { margin: 0; font-size: 0.87rem; }

ul { display: grid; grid-template-columns: auto minmax(2.5rem, 1fr) auto; gap: 0.15rem 0.6rem; padding: 0.2rem 0 0; }
li { display: grid; grid-column: 1 / -1; grid-template-columns: subgrid; align-items: center; margin: 0; }
b { text-align: end; white-space: nowrap; }

.track { overflow: hidden; height: 0.55rem; border-radius: 1rem; background: #fff; }
.track div { height: 100%; border-radius: inherit; background: #23866f; }
