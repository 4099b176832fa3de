p { margin: 0.2rem 0 0; color: var(--faint) }
progress { width: 100% }

.slip {
  all: unset;
  display: grid;
  align-content: start;
  padding: 0.45rem 0.5rem;
  border: 1px solid var(--line);
  border-radius: 0.75rem;
  background: var(--panel);
  line-height: 1.3;
  text-align: center;
  cursor: pointer;
}

.slip:hover, .slip[aria-current="true"] { border-color: var(--side) }
.slip:focus-visible { outline: 2px solid var(--side) }
small { color: var(--faint); font-size: 0.85rem }
strong { color: var(--side) }
span { font-size: 0.85rem }
