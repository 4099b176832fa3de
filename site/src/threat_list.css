small { text-wrap: balance }
.further { margin-top: 0.3rem; padding-top: 0.3rem; border-top: 2px dotted var(--line) }

.certain { margin: 0; color: var(--gold); font-weight: 600 }
