@import "stet/look";

@palette { color: #d6336c; gray: warm }

:root {
  --radius: 12px;
  --font-size: 0.97rem;
  --font-heading: "Iowan Old Style", "Palatino Linotype", Georgia, "Liberation Serif", serif;
  --night: #1c1b3a;
  --ink: #33283a;
  --paper: #fff9ec;
  --mint: #7fd6c2;
  --gold: #ffc530;
  --pink: #ff5e9c;
}

/* Each kind of mistake has its own line as well as its own color. */
[data-mark="backward"] { --mark-color: #2f6fe0; --mark-line: dotted; }
[data-mark="nearby"] { --mark-color: #d98500; --mark-line: dashed; }
[data-mark="astray"] { --mark-color: #d92b2b; --mark-line: solid; }

body { background: var(--night); }

[role="tooltip"] { border: 1px solid var(--paper); background: var(--ink); color: var(--paper); }

/* A long link would push the × out of its message. */
.toast { overflow-wrap: anywhere; }

/*
 * The layout for enlarged text. A rem grows with the browser's text, and the narrowest phone is
 * 20rem wide at the usual size, so only enlarged text makes one narrower than that. Each selector
 * starts with .kitchen, to outrank the rule in the view's own sheet.
 */
@media (width < 20rem) {
  /* The eight choices take two rows. */
  .kitchen nav { display: grid; grid-template-columns: repeat(4, 1fr); }

  /* Each of the note's buttons gets a line of its own. */
  .kitchen .note .buttons { flex-direction: column; }

  /* The score doesn't fit beside its stars, nor a film's count beside its buttons. */
  .kitchen :is(.score, .controls) { flex-wrap: wrap; }

  /* Each bar goes under its label. */
  .kitchen :is(.memory, .lately) ul { grid-template-columns: minmax(0, 1fr) auto; }
  .kitchen :is(.memory, .lately) ul span { grid-column: 1 / -1; }

  /* The Turn button would reach the window's edge from the outermost spots. */
  .kitchen .turn { min-height: 1.4rem; height: 1.4rem; padding: 0 0.3rem; }
}

@media (prefers-reduced-motion: reduce) {
  *, ::before, ::after { animation: none !important; transition: none !important; }
}
