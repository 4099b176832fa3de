// The parts of the board that never change: the winding road, its numbers and its lamps.
import ./factors { is_prime, is_shelter }
import ./position { Side }
import ./spiral { Point, Square, last_square, point_of }

// The width of a square, in the drawing's units.
pub const cell = 100

pub fn center_of(square: Square) -> Point {
  point = point_of(square)
  Point { x: point.x * cell, y: point.y * cell }
}

const road = List.filled_by(last_square, i => center_of(i + 1)).map(at => "{at.x},{at.y}").join(" ")

pub view Road() {
  <defs>
    <radialGradient id="paving">
      <stop offset="0" stop-color="#35436f"/>
      <stop offset="1" stop-color="#1c2543"/>
    </radialGradient>
    <radialGradient id="lamplight">
      <stop offset="0" stop-color="#ffb62e" stop-opacity="0.62"/>
      <stop offset="0.5" stop-color="#ff9d1c" stop-opacity="0.26"/>
      <stop offset="1" stop-color="#ff9d1c" stop-opacity="0"/>
    </radialGradient>
  </defs>
  <polyline class="road" points={road}/>

  // The even squares form a checkerboard, which helps the eye along the diagonals.
  for square in 2..last_square by 2 {
    at = center_of(square)
    <rect class="flagstone" x={at.x - 40} y={at.y - 40} width="80" height="80" rx="18"/>
  }
}

// The winner's color floods the road from the middle outward.
pub view Triumph(side: Side) {
  <polyline class="road triumph {side.name}" points={road} pathLength="1"/>
}

pub view Lamps() {
  <g class="lamps">
    for square in 1..=last_square {
      at = center_of(square)
      if is_prime(square) {
        <circle data-square="{square}" cx={at.x} cy={at.y} r="60"/>
      }
    }
  </g>
}

pub view Numbers() {
  for square in 1..=last_square {
    at = center_of(square)
    <g class="numeral" class.prime={is_prime(square)} transform="translate({at.x} {at.y})">
      if is_shelter(square) { <circle class="shelter" r="32"/> }
      <text>"{square}"</text>
    </g>
  }
}
