@import "stet/look";

@palette { color: #f2b84b; gray: cool }

/* The page is always dark, since the primes are lamps. */
:root {
  --night: #0b1020;
  --panel: #141b31;
  --line: #2b3556;
  --ink: #e9edf9;
  --faint: #9ba7c9;
  --gold: #ffd27a;
  --azure: #62ccff;
  --coral: #ff8672;

  --font-size: 0.95rem;
  --font-heading: "Iowan Old Style", "Palatino Linotype", Palatino, "Liberation Serif", serif;
}

/* The look's own controls and dialogs take the same colors. */
:root:has(.dark) {
  --background: var(--night);
  --foreground: var(--ink);
  --card: var(--panel);
  --popover: var(--panel);
  --secondary: #222b49;
  --accent: var(--line);
  --border: var(--line);
  --muted-foreground: var(--faint);
}

/* Anything that belongs to a side draws itself in these two colors. */
.azure { --side: var(--azure); --foe: var(--coral) }
.coral { --side: var(--coral); --foe: var(--azure) }

svg text {
  text-anchor: middle;
  dominant-baseline: central;
  font-variant-numeric: lining-nums;
}

.siege {
  --stacked-width: 44rem;

  max-width: var(--stacked-width);
  margin-inline: auto;
  padding: 0 clamp(0.5rem, 2.5vw, 2rem) 1rem;
}

.masthead { display: flex; flex-wrap: wrap; align-items: center; gap: 0.25rem 1rem; padding-block: 0.7rem }
.masthead h1 { margin: 0 auto 0 0; color: var(--gold); font-size: 1.7rem; letter-spacing: 0 }
.masthead h1 span { color: var(--ink); font-size: 0.8em; font-style: italic; font-weight: 400 }
.masthead [role="tablist"] { border: none; box-shadow: none }
[role="tabpanel"] { margin: 0; padding: 0 }

/* A screen has a scoreboard, a field with the board, and reports. They stack on a narrow window. */
.layout { --stack-gap: 0.5rem; display: grid; grid-template-columns: minmax(0, 1fr); gap: var(--stack-gap) 2rem }
.scoreboard { display: grid; gap: 0.6rem }

/*
 * These are what has to fit in the window with the board, and board.css adds them up. The other
 * layouts, further down, change some of them.
 */
.field {
  /* The longest caption is a hint for five captures. layout.tests checks that it fits its rows. */
  --caption-size: 0.92rem;
  --usual-caption-row: 1.35rem;
  --caption-row: var(--usual-caption-row);
  --longest-caption-rows: 5;

  /* Stet's look makes the step buttons 2.75rem high on a touch screen, and less with a mouse. */
  --steps-below: calc(var(--stack-gap) + 2.75rem);

  /* The scoreboard and its gap take 8.2rem, or about 9.5rem if the news runs to a third row. */
  --scoreboard-above: 9.5rem;

  /* The height that's kept clear at the window's edge. */
  --window-margin: 0rem;
}

.news h2 { margin: 0; font-size: 1.35rem }
.news p { min-height: 2.7rem; margin: 0; color: var(--faint); line-height: 1.35rem }

.controls { display: flex; flex-wrap: wrap; align-items: center; gap: 0.5rem }
.controls label { display: flex; align-items: center; gap: 0.4rem; margin-right: auto }
.controls select { width: auto }
.redeal { margin: 0 }

/* The two choices share a row. Where it's narrow, each has its name above it. */
.choices { display: flex; flex-basis: 100%; gap: 1rem; container-type: inline-size }
.choices label { margin-right: 0 }

@container (max-width: 26rem) {
  .choices label { flex-direction: column; align-items: start; gap: 0.1rem }
}

.reports { display: grid; align-content: start; gap: 0.7rem }
.report { padding-top: 0.6rem; border-top: 1px solid var(--line) }
.report h3 { margin: 0; color: var(--side, var(--ink)); font: 600 0.95rem / 1.4 var(--font-sans) }
.report h3 .muted { font-weight: 400 }

.trees { display: grid; grid-template-columns: repeat(auto-fill, minmax(8.5rem, 1fr)); gap: 0.5rem }
.trees:has(*) { margin-top: 0.4rem }

/* A card that can be pressed, for a threat, a fork, a move or a slip. */
.report-card {
  all: unset;
  display: grid;
  align-content: start;
  padding: 0.45rem 0.5rem;
  border: 1px solid var(--line);
  border-radius: 0.75rem;
  background: var(--panel);
  line-height: 1.3;
  text-align: center;
}

.report-card:hover, .report-card[aria-current="true"] { border-color: var(--side) }
.report-card:focus-visible { outline: 2px solid var(--side) }

/* With :where, a view's own class can color a line, as a fork's verdict does. */
:where(.report-card) small { color: var(--faint); font-size: 0.85rem }

/* On a wide window the field stays put, and the scoreboard and the reports scroll beside it. */
@media (min-width: 52rem), (orientation: landscape) and (min-width: 42rem) {
  /* Before any scrolling, 8rem holds the masthead and a caption of two rows, with 1rem to spare. */
  .siege { --field-width: max(20rem, 100dvh - 8rem); max-width: calc(var(--field-width) + 38rem) }
  .layout { grid-template: auto 1fr / minmax(0, var(--field-width)) minmax(21rem, 1fr) }

  .field {
    --steps-below: 0rem;
    --scoreboard-above: 0rem;
    --window-margin: 0.5rem;

    grid-area: 1 / 1 / 3;
    position: sticky;
    top: var(--window-margin);
    align-self: start;
  }

  /* Under a board this wide, any caption fits on two rows. */
  @media (min-height: 48rem) {
    .field { --longest-caption-rows: 2 }
  }

  /* A sideways phone has no height to spare, so the caption is smaller, and the margin is shared. */
  @media (max-height: 28rem) {
    .siege { padding-bottom: 0.25rem }

    .field {
      --caption-size: min(0.8rem, 1.75vw);
      --caption-row: 0.95rem;
      --longest-caption-rows: 4;

      top: calc(var(--window-margin) / 2);
    }
  }
}

/* On a phone, the title makes room for the board. */
@media (max-width: 34rem) {
  .masthead { gap: 0.5rem; padding-block: 0.5rem }
  .masthead h1 { font-size: 1.5rem; line-height: 1 }
  .masthead h1 span { display: block; margin-top: 0.15rem; font-size: 0.62em }
}

@keyframes appear {
  from { opacity: 0; scale: 0.6 }
}

@media (prefers-reduced-motion: reduce) {
  * { animation: none !important; transition: none !important }
}
