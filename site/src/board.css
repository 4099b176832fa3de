/*
 * The board is as large as it can be while what's below it stays in the window. That's either the
 * longest caption, or a short one and any step buttons. style.css gives the sizes for each layout.
 */
.field {
  --caption-gap: 0.4rem;
  --short-caption: calc(2 * var(--usual-caption-row));
  --longest-caption: calc(var(--longest-caption-rows) * var(--caption-row));
  --needed-below: calc(var(--caption-gap) + max(var(--longest-caption), var(--short-caption) + var(--steps-below)));

  /* Rounding up leaves a pixel or two to spare. */
  --room-below: round(up, var(--needed-below), 0.25rem);

  /* Whatever height is left over goes to the scoreboard, if that's above. */
  --spare-height: calc(100dvh - min(100vw, var(--stacked-width)) - var(--room-below));
  --room-above: clamp(0rem, var(--spare-height), var(--scoreboard-above));
}

.board {
  position: relative;
  max-width: calc(100dvh - var(--room-below) - var(--window-margin));
  margin-inline: auto;

  /* Scrolling to the board shows that room too. */
  scroll-margin-block: var(--room-above) var(--room-below);
  user-select: none;
  -webkit-user-select: none;
}

.board svg { display: block; width: 100%; overflow: visible }

/* A short caption's height is reserved, so that nothing jumps as the pointer crosses the board. */
.caption {
  min-height: var(--short-caption);
  margin: var(--caption-gap) 0 0;
  color: var(--faint);
  font-size: var(--caption-size);
  line-height: var(--caption-row);
  text-align: center;
  text-wrap: balance;
}

.complaint { color: var(--gold) }
