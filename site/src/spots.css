.spots, .frame, .spot { position: absolute; }
.spots, .spot { inset: 0; }
.spots { container-type: size; }

.spot { width: 100%; height: 100%; min-height: 0; border-radius: 14%; background: none; }
button.spot { cursor: grab; touch-action: none; }
.spot:focus-visible { outline: 3px solid #3157e0; outline-offset: 0; box-shadow: 0 0 0 5px #fff; }
.spot[aria-pressed="true"] { box-shadow: inset 0 0 0 3px var(--pink); }

button.free { cursor: default; touch-action: auto; }
.holding .free { cursor: pointer; border: 3px dashed var(--pink); background: rgb(255 255 255 / 0.25); }

.holding .free.aimed, .holding .yielding { border: 3px solid var(--pink); background: rgb(255 94 156 / 0.25); }

/* A coaster reaches below its spot, and all of it can be pressed. */
.on-counter::after { content: ""; position: absolute; inset: 0 -10% -22%; }

@media (hover: hover) {
  .holding .free:hover { background: rgb(255 94 156 / 0.25); }
}

.turn {
  position: absolute;
  z-index: 1;
  top: 100%;
  left: 50%;
  translate: -50% -35%;
  border: 2px solid #fff;
  border-radius: 2rem;
  background: var(--ink);
  color: #fff;
  white-space: nowrap;
}

.mistake { border: 3px var(--mark-line) var(--mark-color); animation: appear 0.4s 0.3s backwards; }

.mistake svg {
  position: absolute;
  top: -12%;
  right: -7%;
  width: 46%;
  border: 2px solid var(--mark-color);
  border-radius: 50%;
  background: #fff;
}

.mirrored { scale: -1 1; }

@keyframes appear {
  from { opacity: 0; }
}

@media (max-width: 40rem) {
  .mistake { border-width: 2px; }
  .mistake svg { width: 52%; border-width: 1px; }
}

/* In a small picture it mustn't cover the spot below, which may be where the item is going. */
@container (max-height: 28rem) {
  .turn { min-height: 1.9rem; height: 1.9rem; gap: 0.2rem; padding: 0 0.5rem; font-size: 0.8rem; }
}
