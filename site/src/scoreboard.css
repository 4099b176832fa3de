.scores { display: grid; grid-template-columns: repeat(2, minmax(0, 1fr)); gap: 0.5rem }

.score {
  display: flex;
  align-items: center;
  justify-content: space-between;
  gap: 0.25rem;
  padding: 0.45rem 0.65rem;
  border: 1px solid var(--line);
  border-radius: 0.75rem;
  background: var(--panel);
  line-height: 1.2;
  transition: border-color 0.3s, box-shadow 0.3s;
}

.score strong { color: var(--side) }
.to-move { border-color: var(--side); box-shadow: 0 0 1rem -0.4rem var(--side) }

.slots { display: flex; gap: 0.2rem; min-width: 0 }

.slot {
  display: grid;
  place-items: center;
  width: 1.7rem;
  height: 1.7rem;
  border: 1px dashed #56638f;
  border-radius: 50%;
  font-size: 0.8rem;
  font-weight: 700;
}

.azure .slot { border-radius: 22% }
.filled { border: none; background: var(--foe); color: var(--night); animation: appear 0.4s 0.6s backwards }
