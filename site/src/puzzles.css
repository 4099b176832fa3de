.scoreboard.news { gap: 0.1rem }
.eyebrow { color: var(--gold); font-weight: 600; letter-spacing: 0.08em; text-transform: uppercase }
.workings p { margin: 0.4rem 0 0; padding: 0.5rem 0.75rem; border-radius: 0.5rem; background: var(--panel) }
