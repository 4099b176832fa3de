.forcing { color: var(--gold); font-weight: 600 }
.risky { color: var(--foe) }
