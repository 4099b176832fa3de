// Marks on the ground, under the pieces.
import ./game { Turn }
import ./position { Position, Side, besieges }
import ./scenery { center_of }
import ./spiral { Square, last_square }

// Hatches the squares that each side's products deny to the other. The two hatchings lean opposite
// ways, so a square that both sides besiege shows both.
pub view BesiegedGround(now: Position) {
  for side in Side.all {
    <g class="besieged {side.name}">
      <pattern
        id="hatch-{side.name}"
        width="14"
        height="14"
        patternUnits="userSpaceOnUse"
        patternTransform="rotate({if side == :azure { 45 } else { -45 }})"
      >
        <rect class="hatch" width="4" height="14"/>
      </pattern>
      for square in 1..=last_square {
        if besieges(now.army(side), square) { <Tile square={square}/> }
      }
    </g>
  }
}

pub view Trail(turn: Turn) {
  (from, to) = (center_of(turn.move.from), center_of(turn.move.to))

  <line class="trail {turn.side.name}" x1={from.x} y1={from.y} x2={to.x} y2={to.y}/>
}

pub view Destinations(now: Position, from: Square) {
  <g class={now.turn.name}>
    <g class="origin"><Tile square={from}/></g>
    for move in now.moves().filter(it => it.from == from) key move.to {
      <g class="destination"><Tile square={move.to}/></g>
    }
  </g>
}

view Tile(square: Square) {
  at = center_of(square)

  <rect
    class="tile"
    data-square="{square}"
    x={at.x - 42}
    y={at.y - 42}
    width="84"
    height="84"
    rx="20"
  />
}
