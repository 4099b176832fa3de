@import "stet/look";

@palette { color: #f2b84b; gray: cool }

/* The page is always dark, since the primes are lamps. */
:root {
  --night: #0b1020;
  --panel: #141b31;
  --line: #2b3556;
  --ink: #e9edf9;
  --faint: #9ba7c9;
  --gold: #ffd27a;
  --azure: #62ccff;
  --coral: #ff8672;

  --background: var(--night);
  --foreground: var(--ink);
  --card: var(--panel);
  --popover: var(--panel);
  --border: var(--line);
  --muted-foreground: var(--faint);
  --font-heading: "Iowan Old Style", "Palatino Linotype", Palatino, "Liberation Serif", serif;
}

/* Anything that belongs to a side draws itself in these two colors. */
.azure { --side: var(--azure); --foe: var(--coral) }
.coral { --side: var(--coral); --foe: var(--azure) }

svg text {
  text-anchor: middle;
  dominant-baseline: central;
  font-variant-numeric: lining-nums;
}

.siege {
  max-width: 88rem;
  margin-inline: auto;
  padding: 0 clamp(0.5rem, 2.5vw, 2rem) 1rem;
}

@media (prefers-reduced-motion: reduce) {
  * { animation: none !important; transition: none !important }
}
