.grocery {
  stroke: #33283a;
  stroke-width: 2.5;
  stroke-linejoin: round;
  stroke-linecap: round;
}

.grocery :global(.thin) { stroke-width: 1.5; }
.grocery :global(.flat) { stroke: none; }
.grocery :global(.line) { fill: none; }
.grocery :global(.shine) { fill: none; stroke: #fff; stroke-width: 3; opacity: 0.7; }

.grocery :global(text) {
  stroke: none;
  font-family: Arial, sans-serif;
  font-weight: 700;
  text-anchor: middle;
}
