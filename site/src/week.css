nav { display: flex; gap: 0.25rem; min-width: 0; }

button {
  display: grid;
  flex: 1;
  justify-items: center;
  gap: 0.15rem;
  min-width: 0;
  padding: 0.4rem 0.65rem;
  border-radius: 10px;
  color: var(--paper);
  font-weight: 700;
  line-height: 1.2;
}

button > :global(.stars) { font-size: 0.75rem; }
.encore small { color: inherit; font-size: 0.75rem; font-weight: 400; line-height: 1; }
.encore { min-width: max-content; }
button:hover { background: rgb(255 255 255 / 0.1); }
button[aria-current="true"] { background: var(--paper); color: var(--ink); }

@media (max-width: 66rem) {
  button { padding-inline: 0.3rem; }
}

@media (max-width: 58rem), (max-height: 30rem) {
  nav { order: 1; width: 100%; gap: 0; }
  button { padding-inline: 0; font-size: 0.85rem; }
  .encore { padding-inline: 0.25rem; }
}

@media (max-width: 24rem), (max-height: 30rem) {
  button { font-size: 0.8rem; }
  button > :global(.stars) { font-size: 0.62rem; }
}
