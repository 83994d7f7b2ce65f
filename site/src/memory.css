.memory, .lately { display: grid; gap: 0.3rem; padding: 0.8rem 0.9rem; border-radius: 10px; background: #dff3ec; }
.lately { background: #f6ead0; }

h3 { margin: 0; font: 700 1.15rem/1.2 var(--font-heading); }
p, ol, ul { margin: 0; font-size: 0.87rem; }

ul { display: grid; grid-template-columns: auto minmax(2.5rem, 1fr) auto; gap: 0.15rem 0.6rem; padding: 0.2rem 0 0; }
ul li { display: grid; grid-column: 1 / -1; grid-template-columns: subgrid; align-items: center; margin: 0; }
b { text-align: end; white-space: nowrap; }

ol { margin-top: 0.2rem; padding: 0.5rem 0 0; border-top: 1px solid #dcc9a0; list-style: none; }
ol li { display: flex; align-items: center; justify-content: space-between; gap: 0.5rem; margin: 0; }

.track { overflow: hidden; height: 0.55rem; border-radius: 1rem; background: #fff; }
.track div { height: 100%; border-radius: inherit; background: #23866f; }
