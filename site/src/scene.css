.stage {
  position: relative;
  width: min(100%, var(--stage-height) * var(--ratio));
  margin-inline: auto;
  user-select: none;
  -webkit-user-select: none;
}

svg { display: block; width: 100%; overflow: visible; pointer-events: none; }

.piece { transition: translate 0.4s cubic-bezier(0.3, 0, 0.2, 1); }
.facing { transition: scale 0.35s ease-in-out; }
.turned { scale: -1 1; }

/* The door's lining and what's in its racks swing together. */
svg :global(.swings) { transform-origin: var(--hinge) 0; }
.closing :global(.swings) { animation: lining-closes 0.8s ease-in both; }
.opening :global(.swings) { animation: lining-closes 0.8s ease-in both reverse; }

@keyframes lining-closes {
  0% { transform: scaleX(1); }
  40%, 100% { transform: scaleX(0); }
}
