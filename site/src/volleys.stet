// Attacks, drawn on the board.
import ./dangers { Dangers }
import ./position { Move, Position, Side }
import ./scenery { center_of }
import ./spiral { Square }
import ./threats { Threat, targets_of, threats_by }
import ./trace { Plan }

// Rings every piece that could be taken next turn where it stands. A standing threat has it in
// sight, and an opened one only has a glimpse of it.
pub view Sights(now: Position) {
  dangers = Dangers.of(now)

  for side in Side.all {
    targets = if side == now.turn {
      targets_of(threats_by(now, side))
    } else {
      dangers.standing_targets()
    }
    <Rings kind="sight" side={side} targets={targets}/>
  }
  <Rings kind="glimpse" side={now.turn.other()} targets={dangers.opened_targets()}/>
}

view Rings(kind: Literal, side: Side, targets: [Square]) {
  for target in targets {
    at = center_of(target)
    <g class="{kind} {side.name}" transform="translate({at.x} {at.y})">
      <circle data-square="{target}" r="50" pathLength="16"/>
    </g>
  }
}

pub view Plans(plan: Plan) {
  <g class="plans {plan.side.name}">
    <marker
      id="arrowhead"
      viewBox="0 0 6 6"
      refX="3"
      refY="3"
      markerWidth="3.5"
      markerHeight="3.5"
      orient="auto"
    >
      <path d="M0 0 6 3 0 6Z"/>
    </marker>
    if plan.move is some(move) { <Arrow move={move}/> }
    for i, threat in plan.threats key i {
      landing = center_of(threat.landing())
      <circle
        class="landing"
        data-square="{threat.landing()}"
        cx={landing.x}
        cy={landing.y}
        r="38"
      />
      for factor in threat.factors { <Shot from={factor} to={threat.target}/> }
      for move in threat.moves key move.from {
        <Arrow move={move} is_later={plan.move is not none}/>
      }
    }
    for move in plan.further_moves key move.from { <Arrow move={move} is_later={true}/> }
  </g>
}

view Arrow(move: Move, is_later: Bool = false) {
  (x1, y1) = rim(move.from, move.to, 42.0)
  (x2, y2) = rim(move.to, move.from, 40.0)

  <line class="arrow" class.later={is_later} x1={x1} y1={y1} x2={x2} y2={y2}/>
}

// A shot bows to one side like a lobbed stone, so that it isn't taken for a move.
pub view Shot(from: Square, to: Square) {
  (x1, y1) = rim(from, to, 34.0)
  (x2, y2) = rim(to, from, 34.0)
  (bend_x, bend_y) = ((x1 + x2) / 2.0 + (y2 - y1) / 4.0, (y1 + y2) / 2.0 - (x2 - x1) / 4.0)

  <path class="shot" d="M{x1} {y1} Q{bend_x} {bend_y} {x2} {y2}" pathLength="1"/>
}

// The point that lies `radius` from the middle of one square, on the way to another.
fn rim(square: Square, toward: Square, radius: F64) -> (F64, F64) {
  (here, there) = (center_of(square), center_of(toward))
  (dx, dy) = (F64(there.x - here.x), F64(there.y - here.y))
  share = radius / (dx * dx + dy * dy).sqrt()
  (F64(here.x) + dx * share, F64(here.y) + dy * share)
}
