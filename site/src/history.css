figure { margin: 0; padding: 0.45rem 0.5rem; border-radius: 0.75rem; background: var(--panel) }
figcaption { margin: 0; color: var(--ink); font-size: 1em; font-weight: 600; text-align: center }

.log { display: flex; flex-wrap: wrap; gap: 0.1rem 0.8rem; margin: 0.3rem 0 0; padding: 0; list-style: none }
.log li { margin: 0; color: var(--side); font-size: 0.85rem }
.log strong { color: var(--ink) }
