.lead {
  all: unset;
  display: grid;
  align-content: start;
  padding: 0.45rem 0.5rem;
  border: 1px solid var(--line);
  border-radius: 0.75rem;
  background: var(--panel);
  line-height: 1.3;
  text-align: center;
  cursor: help;
}

.lead:hover { border-color: var(--side) }
.lead:focus-visible { outline: 2px solid var(--side) }
