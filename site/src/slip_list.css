p { margin: 0.2rem 0 0; color: var(--faint) }
progress { width: 100% }

.slip { cursor: pointer }
strong { color: var(--side) }
span { font-size: 0.85rem }
