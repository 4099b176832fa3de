// The threat display: every capture that either side could make on its next turn.
import ./attention { Plan }
import ./dangers { Dangers, OpenedThreat, StandingThreat }
import ./factor_tree { FactorTree }
import ./position { Position, Side }
import ./spiral { Square }
import ./threats { Threat, threats_by }
import ./wording

pub view ThreatList(now: Position) {
  for side in Side.all {
    if side == now.turn {
      threats = threats_by(now, side).map(threat => StandingThreat { threat, further: none })
      <StandingThreats side={side} verb="can take" threats={threats}/>
    } else {
      <DangerList now={now}/>
    }
  }
}

view DangerList(now: Position) {
  dangers = Dangers.of(now)
  side = now.turn.other()

  if dangers.is_capture_certain {
    <p class="report certain {side.name}">
      "Whatever {now.turn.title} plays, {side.title} can take a piece."
    </p>
  }
  if dangers.standing.size > 0 or dangers.is_empty() {
    <StandingThreats side={side} verb="threatens" threats={dangers.standing}/>
  }
  if dangers.opened.size > 0 {
    <section class="report openings {side.name}">
      <h3>"{side.title} could take, depending on {now.turn.title}'s move"</h3>
      <div class="trees">
        for i, opened in dangers.opened key i {
          <ThreatCard side={side} threat={opened.threat} openers={opened.openers}/>
        }
      </div>
    </section>
  }
}

view StandingThreats(side: Side, verb: Str, threats: [StandingThreat]) {
  <section class="report threats {side.name}">
    <h3>
      "{side.title} {verb}"
      if threats.is_empty() { <span class="muted">" nothing"</span> }
    </h3>
    <div class="trees">
      for i, standing in threats key i {
        <ThreatCard side={side} threat={standing.threat} further={standing.further}/>
      }
    </div>
  </section>
}

view ThreatCard(side: Side, threat: Threat, openers: [Square] = [], further: OpenedThreat? = none) {
  <Lead plan={Plan { side, threats: [threat], further_moves: further?.threat.moves else [] }}>
    <FactorTree
      side={side}
      target={threat.target}
      factors={threat.factors}
      missing={threat.landing()}
    />
    <strong>"{threat.target} = {wording.times(threat.factors)}"</strong>
    <small>{moves_of(threat)}</small>
    if openers.size > 0 { <small>{opened_by(openers)}</small> }
    if further is some(opened) {
      <small class="further">"also {moves_of(opened.threat)}"</small>
      <small>{opened_by(opened.openers)}</small>
    }
  </Lead>
}

fn moves_of(threat: Threat) -> Text {
  "{wording.listed(threat.moves.map(move => move.from), joiner: "or")} → {threat.landing()}"
}

fn opened_by(openers: [Square]) -> Text {
  "opened by the piece on {wording.listed(openers, joiner: "or")}"
}

// Draws its plan on the board while it's pointed at, focused or pressed.
pub view Lead(plan: Plan, children: view()) {
  <button
    class="lead"
    on.pointerenter={attention.brush(plan)}
    on.pointermove={attention.shine(plan)}
    on.focus={attention.shine(plan)}
    on.click={attention.pin(plan)}
    on.pointerleave={attention.dim()}
    on.blur={attention.unpin()}
  >
    children()
  </button>
}
