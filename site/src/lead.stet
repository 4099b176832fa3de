import ./trace { Plan }

// The card for a threat, a fork or an exercise's move. It draws its plan on the board while it's
// pointed at, focused or pressed.
pub view Lead(plan: Plan, children: view()) {
  <button
    class="report-card lead"
    on.pointerenter={trace.brush(plan)}
    on.pointermove={trace.shine(plan)}
    on.focus={trace.shine(plan)}
    on.click={trace.pin(plan)}
    on.pointerleave={trace.dim()}
    on.blur={trace.unpin()}
  >
    children()
  </button>
}
