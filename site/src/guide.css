.primer {
  display: flex;
  flex-wrap: wrap;
  align-items: center;
  justify-content: center;
  gap: 0.75rem 1.25rem;
  padding: 1rem;
  border: 1px solid var(--line);
  border-radius: 0.75rem;
  background: var(--panel);
}

figure { flex: 0 0 10.5rem; margin: 0 }
figcaption { color: var(--faint); font-size: 0.85rem; line-height: 1.3; text-align: center }
strong { color: var(--gold) }

ul { display: grid; gap: 0.5rem; margin: 0; padding-left: 1.2rem; line-height: 1.4 }
li { margin: 0 }
ul + p { margin-top: 1rem }
.primer ul { flex: 1 1 14rem; padding: 0; list-style: none }

.rules { width: 42rem; max-width: calc(100vw - 1rem) }
header { display: flex; align-items: center; justify-content: space-between }
h2 { font-size: 1.6rem }
h3 { font-size: 1.2rem }
