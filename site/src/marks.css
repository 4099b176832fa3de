.hatch { fill: var(--side); opacity: 0.3 }
.besieged.azure .tile { fill: url(#hatch-azure) }
.besieged.coral .tile { fill: url(#hatch-coral) }

.trail { stroke: var(--side); stroke-width: 44; stroke-linecap: round; opacity: 0.16 }

.origin .tile { fill: var(--ink); filter: drop-shadow(0 0 12px var(--side)) }
.destination .tile { fill: var(--side); fill-opacity: 0.16; stroke: var(--side); stroke-width: 3 }
.exposes:not(.captures) .tile { fill-opacity: 0; stroke-opacity: 0.5 }

/* The numbers are pale, so a capture glows around its square and is dark within. */
.captures .tile { fill: var(--night); fill-opacity: 1; stroke: var(--ink); stroke-width: 5; filter: drop-shadow(0 0 10px var(--side)) }

.flag circle { fill: var(--ink) }
.flag path { fill: none; stroke: var(--night); stroke-width: 3.5; stroke-linecap: round }
.flag.peril circle { fill: var(--foe) }
