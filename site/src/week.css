nav { display: flex; gap: 0.25rem; }

button {
  display: grid;
  flex: 1;
  justify-items: center;
  gap: 0.15rem;
  min-width: 0;
  padding: 0.4rem 0.65rem;
  border-radius: 10px;
  color: var(--paper);
  font-weight: 700;
  line-height: 1.2;
}

button > :global(.stars) { font-size: 0.75rem; }
.encore { flex: 1 0 auto; }
.encore small { color: inherit; font-size: 0.75rem; font-weight: 400; line-height: 1; }
button:hover { background: rgb(255 255 255 / 0.1); }
button[aria-current="true"] { background: var(--paper); color: var(--ink); }

@media (max-width: 58rem) {
  nav { order: 1; width: 100%; gap: 0; }
  button { padding-inline: 0; font-size: 0.85rem; }
}
