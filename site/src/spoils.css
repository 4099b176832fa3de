figure { margin: 0; padding: 0.45rem 0.5rem; border-radius: 0.75rem; background: var(--panel) }
figcaption { margin: 0; color: var(--ink); font-size: 1em; font-weight: 600; text-align: center }
