.kitchen {
  --stage-height: max(26rem, 100dvh - 5.5rem);
  min-height: 100dvh;
  overflow: clip;
  color: var(--paper);
  background:
    radial-gradient(60rem 40rem at 35% 45%, rgb(120 130 220 / 0.25), transparent),
    linear-gradient(rgb(255 255 255 / 0.035) 2px, transparent 0) 0 0 / 4.5rem 4.5rem,
    linear-gradient(90deg, rgb(255 255 255 / 0.035) 2px, transparent 0) 0 0 / 4.5rem 4.5rem,
    var(--night);
}

header, main { max-width: 80rem; margin-inline: auto; padding-inline: 1.5rem; }

header {
  display: flex;
  align-items: center;
  justify-content: space-between;
  gap: 0.4rem 1rem;
  min-height: 5rem;
}

h1 { margin: 0; font-size: 1.9rem; white-space: nowrap; }
h1 em { color: var(--pink); }

main {
  display: grid;
  grid-template-columns: minmax(0, 1fr) 24rem;
  align-items: start;
  gap: 2rem;
}

main > :global(section) { margin-block: 1.3rem 0.5rem; }

@media (max-width: 52rem) {
  .kitchen { --stage-height: max(20rem, 100dvh - 21rem); }
  header { flex-wrap: wrap; min-height: 0; padding: 0.6rem 0.75rem 0; }
  h1 { font-size: 1.4rem; }
  main { grid-template-columns: minmax(0, 1fr); gap: 0; padding: 0; }
  main > :global(section) { margin: 0.6rem 0.75rem 1rem; }
}
