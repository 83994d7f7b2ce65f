.stage {
  position: relative;
  width: min(100%, var(--stage-height) * var(--ratio));
  margin-inline: auto;
  user-select: none;
  -webkit-user-select: none;
}

svg { display: block; width: 100%; overflow: visible; pointer-events: none; }

.piece { transition: translate 0.4s cubic-bezier(0.3, 0, 0.2, 1); }

/* What passes under a dragged item can still be seen. */
.dragged { transition: none; opacity: 0.85; }

.pose { transition: translate 0.15s, rotate 0.15s; }
.lifted { translate: 0 -9px; rotate: -4deg; filter: drop-shadow(0 7px 4px rgb(20 20 60 / 0.35)); }
.facing { transition: scale 0.35s ease-in-out; }
.turned { scale: -1 1; }

/* Neighbors dance on opposite beats, and those whose dance it is get the spotlight. */
.dancing { animation: sway 1s calc(var(--beat) * -0.5s) ease-in-out infinite; }
.featured { filter: drop-shadow(0 0 3px #fff) drop-shadow(0 0 12px #fff2a8); }
.piece:has(.dancing) { transition-duration: 0.9s; }

@keyframes sway {
  0%, 100% { transform: rotate(-4deg) scale(1.02, 0.95); }
  25%, 75% { transform: translateY(-6px); }
  50% { transform: rotate(4deg) scale(1.02, 0.95); }
}

.plaque rect { fill: var(--ink); stroke: var(--paper); stroke-width: 2; }
.plaque text { fill: var(--paper); font: italic 700 22px var(--font-heading); text-anchor: middle; }

/* The door's lining and what's in its racks swing together. */
svg :global(.swings) { transform-origin: var(--hinge) 0; }
.closing :global(.swings) { animation: lining-closes 0.8s ease-in both; }
.opening :global(.swings) { animation: lining-closes 0.8s ease-in both reverse; }

@keyframes lining-closes {
  0% { transform: scaleX(1); }
  40%, 100% { transform: scaleX(0); }
}
