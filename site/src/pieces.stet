import ./drag
import ./position { Piece, Position, Side, longest_rest }
import ./scenery { cell, center_of }

pub view Armies(now: Position) {
  for side in Side.all {
    <g class="army {side.name}">
      for piece in now.army(side) { <Counter side={side} piece={piece}/> }
    </g>
  }
}

view Counter(side: Side, piece: Piece) {
  at = center_of(piece.square)

  offset = drag.offset_of(piece.square)
  (dx, dy) = offset else (0.0, 0.0)
  (x, y) = (F64(at.x) + dx * F64(cell), F64(at.y) + dy * F64(cell))

  <g class="piece" class.carried={offset is not none} style.transform="translate({x}px, {y}px)">
    <g class="body"><Token side={side} radius={36}/></g>
    <text>"{piece.square}"</text>
    if piece.rested > 0 { <RestClock turns_left={longest_rest - piece.rested}/> }
  </g>
}

// The sides differ in shape as well as in color.
pub view Token(side: Side, radius: Int) {
  half = radius * 11 / 12

  match side {
    :azure => <circle r={radius}/>
    :coral => <rect x={-half} y={-half} width={2 * half} height={2 * half} rx={radius / 3}/>
  }
}

// One lit pip for each further turn that the piece may stay in shelter.
view RestClock(turns_left: Int) {
  <g class="clock" class.due={turns_left == 0}>
    <rect x="-22" y="24" width="44" height="22" rx="11"/>
    for pip in 0..longest_rest - 1 {
      <circle class="pip" class.lit={pip < turns_left} cx={pip * 18 - 9} cy="35" r="6"/>
    }
  </g>
}
