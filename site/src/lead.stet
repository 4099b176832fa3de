import ./attention { Plan }

// The card for a threat, a fork or an exercise's move. It draws its plan on the board while it's
// pointed at, focused or pressed.
pub view Lead(plan: Plan, children: view()) {
  <button
    class="report-card lead"
    on.pointerenter={attention.brush(plan)}
    on.pointermove={attention.shine(plan)}
    on.focus={attention.shine(plan)}
    on.click={attention.pin(plan)}
    on.pointerleave={attention.dim()}
    on.blur={attention.unpin()}
  >
    children()
  </button>
}
