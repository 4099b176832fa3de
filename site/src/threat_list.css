.lead {
  all: unset;
  display: grid;
  align-content: start;
  padding: 0.45rem 0.5rem;
  border: 1px solid var(--line);
  border-radius: 0.75rem;
  background: var(--panel);
  line-height: 1.3;
  text-align: center;
  cursor: help;
}

.lead:hover { border-color: var(--side) }
.lead:focus-visible { outline: 2px solid var(--side) }
small { color: var(--faint); font-size: 0.85rem; text-wrap: balance }
.further { margin-top: 0.3rem; padding-top: 0.3rem; border-top: 2px dotted var(--line) }

.certain { margin: 0; color: var(--gold); font-weight: 600 }
