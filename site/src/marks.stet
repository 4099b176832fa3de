// Marks on the ground, under the pieces.
import ./game { Turn }
import ./outlook { Outlook }
import ./position { Move, Position, Side, besieges }
import ./scenery { center_of }
import ./spiral { Square, last_square }

// Hatches the squares that each side's products deny to the other. The two hatchings lean opposite
// ways, so a square that both sides besiege shows both.
pub view BesiegedGround(now: Position) {
  for side in Side.all {
    <g class="besieged {side.name}">
      <pattern
        id="hatch-{side.name}"
        width="14"
        height="14"
        patternUnits="userSpaceOnUse"
        patternTransform="rotate({if side == :azure { 45 } else { -45 }})"
      >
        <rect class="hatch" width="4" height="14"/>
      </pattern>
      for square in 1..=last_square {
        if besieges(now.army(side), square) { <Tile square={square}/> }
      }
    </g>
  }
}

pub view Trail(turn: Turn) {
  (from, to) = (center_of(turn.move.from), center_of(turn.move.to))

  <line class="trail {turn.side.name}" x1={from.x} y1={from.y} x2={to.x} y2={to.y}/>
}

pub view Destinations(now: Position, from: Square, shows_hints: Bool) {
  <g class={now.turn.name}>
    <g class="origin"><Tile square={from}/></g>
    for move in now.moves().filter(it => it.from == from) key move.to {
      <g class="destination">
        if shows_hints { <HintedTile now={now} move={move}/> } else { <Tile square={move.to}/> }
      </g>
    }
  </g>
}

// A times sign marks a capture, a Y a fork, and an exclamation mark a move that exposes a piece
// or risks a trap.
view HintedTile(now: Position, move: Move) {
  outlook = Outlook.of(now, move)
  (captures, forks) = (outlook.captures.size > 0, outlook.forked.size > 0)
  exposes = outlook.exposed.size > 0 or outlook.risks_trap
  at = center_of(move.to)

  <g class.captures={captures} class.forking={forks} class.exposes={exposes}>
    <Tile square={move.to}/>
    if captures or forks {
      <g class="flag" transform="translate({at.x - 33} {at.y - 33})">
        <circle r="15"/>
        <path d={if captures { "M-6-6 6 6M6-6-6 6" } else { "M-6-7 0 0 6-7M0 0V8" }}/>
      </g>
    }
    if exposes {
      <g class="flag peril" transform="translate({at.x + 33} {at.y - 33})">
        <circle r="13"/>
        <path d="M0-7V1M0 7V7"/>
      </g>
    }
  </g>
}

view Tile(square: Square) {
  at = center_of(square)

  <rect
    class="tile"
    data-square="{square}"
    x={at.x - 42}
    y={at.y - 42}
    width="84"
    height="84"
    rx="20"
  />
}
