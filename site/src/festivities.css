.disco { animation: lights-down 0.5s; }
.beams { opacity: 0.4; animation: spin 14s linear infinite; }
.facets { fill: none; stroke: #8792b5; stroke-width: 1.5; }

@keyframes lights-down {
  from { opacity: 0; }
}

@keyframes spin {
  to { rotate: 360deg; }
}
