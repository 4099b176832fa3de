small { color: var(--faint); font-size: 0.85rem }
.forcing { color: var(--gold); font-weight: 600 }
.risky { color: var(--foe) }
