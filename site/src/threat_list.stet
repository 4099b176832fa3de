// The threat display: every capture that either side could make on its next turn.
import ./attention { Plan }
import ./factor_tree { FactorTree }
import ./position { Position, Side }
import ./threats { Threat, threats_by }
import ./wording

pub view ThreatList(now: Position) {
  for side in Side.all {
    threats = threats_by(now, side)
    <section class="report threats {side.name}">
      <h3>
        if side == now.turn { "{side.title} can take" } else { "{side.title} threatens" }
        if threats.is_empty() { <span class="muted">" nothing"</span> }
      </h3>
      <div class="trees">
        for i, threat in threats key i { <ThreatCard side={side} threat={threat}/> }
      </div>
    </section>
  }
}

view ThreatCard(side: Side, threat: Threat) {
  movers = wording.listed(threat.moves.map(move => move.from), joiner: "or")

  <Lead plan={Plan { side, threats: [threat] }}>
    <FactorTree
      side={side}
      target={threat.target}
      factors={threat.factors}
      missing={threat.landing()}
    />
    <strong>"{threat.target} = {wording.times(threat.factors)}"</strong>
    <small>"{movers} → {threat.landing()}"</small>
  </Lead>
}

// Draws its plan on the board while it's pointed at, focused or tapped.
pub view Lead(plan: Plan, children: view()) {
  <button
    class="lead"
    on.pointerenter={attention.shine(plan)}
    on.focus={attention.shine(plan)}
    on.click={attention.shine(plan)}
    on.pointerleave={attention.dim()}
    on.blur={attention.dim()}
  >
    children()
  </button>
}
