@import "stet/look";

@palette { color: #d6336c; gray: warm }

:root {
  --radius: 12px;
  --font-size: 0.97rem;
  --font-heading: "Iowan Old Style", "Palatino Linotype", Georgia, "Liberation Serif", serif;
  --night: #1c1b3a;
  --ink: #33283a;
  --paper: #fff9ec;
  --mint: #7fd6c2;
  --gold: #ffc530;
  --pink: #ff5e9c;
}

/* Each kind of mistake has its own line as well as its own color. */
[data-mark="backward"] { --mark-color: #2f6fe0; --mark-line: dotted; }
[data-mark="nearby"] { --mark-color: #d98500; --mark-line: dashed; }
[data-mark="astray"] { --mark-color: #d92b2b; --mark-line: solid; }

body { background: var(--night); }

[role="tooltip"] { border: 1px solid var(--paper); background: var(--ink); color: var(--paper); }

/* A long link would push the × out of its message. */
.toast { overflow-wrap: anywhere; }

@media (prefers-reduced-motion: reduce) {
  *, ::before, ::after { animation: none !important; transition: none !important; }
}
