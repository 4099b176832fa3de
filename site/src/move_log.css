.log { display: flex; flex-wrap: wrap; gap: 0.1rem; margin: 0.3rem 0 0; padding: 0; list-style: none; counter-reset: move }
.log li { margin: 0; color: var(--side); font-size: 0.85rem; counter-increment: move }
.log strong { color: var(--ink) }
.query { color: var(--gold) }

.log button { all: unset; display: block; padding: 0.3rem 0.45rem; border-radius: 0.5rem; cursor: pointer }
.log button::before { content: counter(move) ". "; color: var(--faint) }
.log button:hover { background: var(--panel) }
.log button[aria-current] { background: var(--panel); box-shadow: inset 0 0 0 1px var(--side) }
.log button:focus-visible { outline: 2px solid var(--ink) }
