.kitchen {
  --stage-height: max(22rem, 100dvh - 5.5rem);
  min-height: 100dvh;
  overflow: clip;
  color: var(--paper);
  background:
    radial-gradient(60rem 40rem at 35% 45%, rgb(120 130 220 / 0.25), transparent),
    linear-gradient(rgb(255 255 255 / 0.035) 2px, transparent 0) 0 0 / 4.5rem 4.5rem,
    linear-gradient(90deg, rgb(255 255 255 / 0.035) 2px, transparent 0) 0 0 / 4.5rem 4.5rem,
    var(--night);
}

header, main { max-width: 80rem; margin-inline: auto; padding-inline: 1.5rem; }

header {
  display: flex;
  align-items: center;
  justify-content: space-between;
  gap: 0.4rem 1rem;
  min-height: 5rem;
}

h1 { margin: 0; font-size: 1.9rem; white-space: nowrap; }
h1 em { color: var(--pink); }

main {
  display: grid;
  grid-template-columns: minmax(0, 1fr) min(24rem, 48vw);
  align-items: start;
  gap: 2rem;
}

main > :global(section) { margin-block: 1.3rem 0.5rem; }

@media (max-width: 58rem), (max-height: 30rem) {
  header { flex-wrap: wrap; min-height: 0; padding: 0.6rem 0.75rem 0; }
  h1 { font-size: clamp(1.1rem, 6vw, 1.5rem); }
}

/* On an upright screen, the note goes under the counter. */
@media (max-width: 40rem), (max-width: 64rem) and (orientation: portrait) {
  .kitchen { --stage-height: max(20rem, 100dvh - 22rem); }
  main { grid-template-columns: minmax(0, 1fr); gap: 0; padding: 0; }
  main > :global(section) { width: min(100% - 1.5rem, 34rem); margin: 0.4rem auto 1rem; }
  main > :global(section::before) { display: none; }
}

/* On a phone that's on its side, the header goes over the note, so the picture has the full height. */
@media (width > 40rem) and (max-height: 30rem) {
  .kitchen {
    --stage-height: 100dvh;
    display: grid;
    grid-template: auto 1fr / minmax(0, 1fr) min(26rem, 48vw);
    align-items: start;
    column-gap: 1rem;
    padding-inline: 0.75rem;
  }

  header { grid-area: 1 / 2; gap: 0; width: 100%; padding: 0; }
  h1 { font-size: 1.1rem; }
  main { display: contents; }
  main > :global(.stage) { position: sticky; top: 0; grid-area: 1 / 1 / 3; }
  main > :global(section) { grid-area: 2 / 2; margin-block: 0.4rem; }
  main > :global(section::before) { display: none; }
}
