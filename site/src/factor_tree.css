.tree { display: block; width: 100%; max-width: 11rem; margin-inline: auto }
line { stroke: #56638f; stroke-width: 1.5 }
text { fill: var(--night); stroke: none; font-size: 17px; font-weight: 700 }

.target { fill: var(--foe) }
.attacker { fill: var(--side) }
.missing { fill: var(--panel); stroke: var(--side); stroke-width: 2; stroke-dasharray: 4 3 }
.missing text { fill: var(--side) }
.prime { fill: #45371f }
.prime text { fill: var(--gold); font-size: 12px }
