.caption { min-height: 3lh; }
.undone { color: #1d7560; }
.regrouped { color: #965a00; }
.missed { color: #b3261e; }

.controls { display: flex; align-items: center; gap: 0.4rem; }
.controls span { margin-left: auto; color: #665a68; }
