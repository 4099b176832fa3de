.sight circle, .glimpse circle {
  fill: none;
  stroke: var(--side);
  stroke-width: 6;
  stroke-linecap: round;
  stroke-dasharray: 2.4 1.6;
  stroke-dashoffset: 1.2;
  animation: appear 0.3s 0.35s backwards;
}

.glimpse circle { stroke-dasharray: 0 0.8 }

.landing { fill: var(--side); fill-opacity: 0.2; stroke: var(--side); stroke-width: 5; stroke-dasharray: 10 7 }
.arrow { stroke: var(--ink); stroke-width: 7; stroke-linecap: round; marker-end: url(#arrowhead) }
.later { stroke-width: 5; stroke-dasharray: 1 12 }
marker { fill: var(--ink) }
.shot { fill: none; stroke: var(--side); stroke-width: 6; stroke-linecap: round; filter: drop-shadow(0 0 6px var(--side)) }
