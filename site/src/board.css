.board { position: relative; user-select: none; -webkit-user-select: none }
.board svg { display: block; width: 100%; overflow: visible }

/* The height is reserved so that nothing jumps as the pointer crosses the board. */
.caption { min-height: 2.7rem; margin: 0.4rem 0 0; color: var(--faint); font-size: var(--caption-size, 0.92rem); line-height: var(--caption-row, 1.35rem); text-align: center; text-wrap: balance }
.complaint { color: var(--gold) }
