// The threat display: every capture that either side could make on its next turn.
import ./dangers { Dangers, OpenedThreat, StandingThreat }
import ./factor_tree { FactorTree }
import ./lead { Lead }
import ./position { Move, Position, Side }
import ./spiral { Square }
import ./threats { Threat, threats_by }
import ./trace { Plan }
import ./wording

pub view ThreatList(now: Position) {
  for side in Side.all {
    if side == now.turn { <CaptureList now={now}/> } else { <DangerList now={now}/> }
  }
}

// What the side to move could take at once.
view CaptureList(now: Position) {
  threats = threats_by(now, now.turn)

  <Threats side={now.turn} verb="can take" is_empty={threats.is_empty()}>
    for i, threat in threats key i { <ThreatCard side={now.turn} threat={threat}/> }
  </Threats>
}

// What the waiting side could take in reply.
view DangerList(now: Position) {
  dangers = Dangers.of(now)
  side = now.turn.other()

  if dangers.is_capture_certain {
    <p class="report certain {side.name}">
      "Whatever {now.turn.title} plays, {side.title} can take a piece."
    </p>
  }
  if dangers.standing.size > 0 or dangers.is_empty() {
    <Threats side={side} verb="threatens" is_empty={dangers.standing.is_empty()}>
      for i, standing in dangers.standing key i { <StandingCard side={side} standing={standing}/> }
    </Threats>
  }
  if dangers.opened.size > 0 {
    <section class="report openings {side.name}">
      <h3>"{side.title} could take, depending on {now.turn.title}'s move"</h3>
      <div class="trees">
        for i, opened in dangers.opened key i { <OpenedCard side={side} opened={opened}/> }
      </div>
    </section>
  }
}

view Threats(side: Side, verb: Str, is_empty: Bool, children: view()) {
  <section class="report threats {side.name}">
    <h3>
      "{side.title} {verb}"
      if is_empty { <span class="muted">" nothing"</span> }
    </h3>
    <div class="trees">children()</div>
  </section>
}

view ThreatCard(side: Side, threat: Threat) {
  <Lead plan={Plan { side, threats: [threat] }}><Product side={side} threat={threat}/></Lead>
}

view StandingCard(side: Side, standing: StandingThreat) {
  threat = standing.threat

  <Lead plan={Plan { side, threats: [threat], further_moves: standing.further?.moves else [] }}>
    <Product side={side} threat={threat}/>
    if standing.further is some(further) {
      <small class="further">"also {routes(further.moves)}"</small>
      <Triggers squares={further.triggers}/>
    }
  </Lead>
}

view OpenedCard(side: Side, opened: OpenedThreat) {
  <Lead plan={Plan { side, threats: [opened.threat] }}>
    <Product side={side} threat={opened.threat}/>
    <Triggers squares={opened.triggers}/>
  </Lead>
}

// What every kind of card shows: the tree, its equation and the moves that complete it.
view Product(side: Side, threat: Threat) {
  <FactorTree
    side={side}
    target={threat.target}
    factors={threat.factors}
    missing={threat.landing()}
  />
  <strong>"{threat.target} = {wording.times(threat.factors)}"</strong>
  <small>{routes(threat.moves)}</small>
}

view Triggers(squares: [Square]) {
  <small>"opened by the piece on {wording.listed(squares, joiner: "or")}"</small>
}

// Writes moves that land on one square, as in "74 or 80 → 8".
fn routes(moves: [Move]) -> Text {
  "{wording.listed(moves.map(move => move.from), joiner: "or")} → {moves[0].to}"
}
