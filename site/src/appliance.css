.enamel { fill: var(--mint); stroke: #4fae9d; stroke-width: 3; }
.glowing { filter: drop-shadow(0 0 46px rgb(255 244 200 / 0.3)); }
.seal { fill: #f7fffc; stroke: #b5dcd4; stroke-width: 2; }
.lining { fill: #dcefeb; }
.chrome { fill: #e9eef3; stroke: #8b9bab; stroke-width: 2; }
.bulb { fill: #ffe98a; filter: drop-shadow(0 4px 10px #ffe98a); }
.glass { fill: #c2e6ee; stroke: #8fc3cf; stroke-width: 2; }
.rack { fill: #fff; stroke: #9ccbc2; stroke-width: 2; }
.gleam { fill: none; stroke: #fff; stroke-width: 8; stroke-linecap: round; opacity: 0.45; }
.stamp { fill: #6ba4b3; font: italic 700 24px var(--font-heading); text-anchor: middle; }

.worktop { fill: #dba56b; }
.worktop-edge { fill: #b67c48; }
.worktop-shadow { fill: #15142e; }
.cupboards { fill: #23224a; }
.coaster { fill: #f5dcb2; stroke: #b67c48; stroke-width: 2; stroke-dasharray: 5 5; }

.memo rect { fill: var(--paper); }
.memo circle { fill: #e8413c; }
.memo text { fill: var(--ink); font: italic 19px var(--font-heading); text-anchor: middle; }

.magnet {
  font: 900 48px "Arial Rounded MT Bold", Arial, sans-serif;
  text-anchor: middle;
  stroke: var(--ink);
  stroke-width: 5;
  stroke-linejoin: round;
  paint-order: stroke;
  animation: rattle 0.45s ease-in-out infinite alternate;
}

.color-0 { fill: #ff6b5e; }
.color-1 { fill: #ffd84d; animation-delay: -0.3s; }
.color-2 { fill: #6fb1ff; animation-delay: -0.6s; }
.color-3 { fill: #fff; animation-delay: -0.15s; }
.color-4 { fill: #ff9fd0; animation-delay: -0.45s; }

@keyframes rattle {
  from { rotate: -5deg; }
  to { rotate: 5deg; translate: 0 -2px; }
}

/* The party's lights show round the edge of the closed door. */
.leak { fill: none; stroke-width: 16; filter: blur(12px); }
:global(.shut) .leak { stroke: var(--pink); animation: disco 1.8s linear infinite; }

@keyframes disco {
  33% { stroke: #ffd84d; }
  66% { stroke: #5ec8ff; }
}

/* In one half of a swing the lining narrows to the hinge, and in the other the front widens. */
.door-front { transform-origin: var(--hinge) 0; }
:global(.closing) .door-front { animation: front-closes 0.8s ease-in-out both; }
:global(.opening) .door-front { animation: front-closes 0.8s ease-in-out both reverse; }

@keyframes front-closes {
  0%, 40% { transform: scaleX(0); }
  100% { transform: scaleX(1); }
}

@media (prefers-reduced-motion: reduce) {
  :global(.opening) .door-front { display: none; }
}
