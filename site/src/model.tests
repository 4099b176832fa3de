// A slow, plain version of the rules. It knows nothing of rays or recipes: it compares coordinates,
// and multiplies every group of pieces.
import ./grades { Grade }
import ./position { Move, Piece, Position }
import ./samples { move }
import ./spiral { Point, Square, point_of }

pub fn squares(army: [Piece]) -> List<Square> { army.map(piece => piece.square) }

// Every group of two or more of the numbers that multiplies to the target.
pub fn groups_making(target: Square, numbers: [Square]) -> List<List<Square>> {
  var found = List<List<Square>>()
  for choice in 0..1 << numbers.size {
    var group = List<Square>(), total = 1
    for i, number in numbers {
      if (choice >> i) & 1 == 0 { continue }
      group.push(number)
      total *= number
    }

    if group.size >= 2 and total == target { found.push(group.sorted()) }
  }

  found
}

fn is_safe_square(square: Square) -> Bool {
  var divisors = 0
  for divisor in 1..=square {
    if square % divisor == 0 { divisors += 1 }
  }

  divisors <= 3
}

fn can_travel(from: Point, to: Point, taken: [Point]) -> Bool {
  (dx, dy) = (to.x - from.x, to.y - from.y)
  if taken.has(to) { return false }
  if dx.abs() != dy.abs() { return dx.abs() + dy.abs() == 1 }
  for step in 1..dx.abs() {
    between = Point { x: from.x + step * dx / dx.abs(), y: from.y + step * dy / dy.abs() }
    if taken.has(between) { return false }
  }

  true
}

pub fn plain_moves(now: Position) -> List<Move> {
  if now.own.size < 3 or now.enemy.size < 3 { return [] }
  taken = squares(now.own + now.enemy).map(point_of)
  var found = List<Move>()
  for from in squares(now.own).sorted() {
    for to in 1..=81 {
      if not can_travel(point_of(from), point_of(to), taken) { continue }
      if now.own.any(it => it.rested == 3 and (it.square != from or is_safe_square(to))) {
        continue
      }

      if groups_making(to, squares(now.enemy)).is_empty() { found.push(move(from, to)) }
    }
  }

  found
}

pub fn squares_after(now: Position, made: Move) -> List<Square> {
  squares(now.own).map(square => if square == made.from { made.to } else { square })
}

// Every capture that the side to move could make, as its target, its factors and the move's ends.
pub fn plain_captures(now: Position) -> List<(Square, List<Square>, Square, Square)> {
  var found = List<(Square, List<Square>, Square, Square)>()
  for made in plain_moves(now) {
    for piece in now.enemy {
      for group in groups_making(piece.square, squares_after(now, made)) {
        if not group.has(1) { found.push((piece.square, group, made.from, made.to)) }
      }
    }
  }

  found
}

// A move that leaves the target where it is, and a reply that takes it with these factors.
pub data Loss { made: Move, target: Square, factors: List<Square>, reply: Move }

pub fn plain_losses(now: Position) -> List<Loss> {
  var found = List<Loss>()
  for made in plain_moves(now) {
    for (target, factors, from, to) in plain_captures(now.after(made)) {
      if target != made.to {
        found.push(Loss { made, target, factors, reply: move(from, to) })
      }
    }
  }

  found
}

pub fn every_move_allows_capture(now: Position) -> Bool {
  moves = plain_moves(now)
  moves.size > 0 and moves.all(made => plain_captures(now.after(made)).size > 0)
}

pub fn can_make_capture_certain(now: Position) -> Bool {
  plain_moves(now).any(made => every_move_allows_capture(now.after(made)))
}

pub fn plainly_wins(now: Position, made: Move) -> Bool { plain_moves(now.after(made)).is_empty() }

pub fn plainly_takes(now: Position, made: Move) -> Bool {
  squares(now.enemy).any(target => groups_making(target, squares_after(now, made)).size > 0)
}

// There are replies, none takes a piece, and each leaves one to be taken.
pub fn plainly_forces(now: Position, made: Move) -> Bool {
  next = now.after(made)
  every_move_allows_capture(next) and plain_captures(next).is_empty()
}

pub fn plain_grade(now: Position, made: Move) -> Grade {
  (next, takes) = (now.after(made), plainly_takes(now, made))
  replies = plain_moves(next)
  if plainly_wins(now, made) { return :wins }
  if replies.any(it => plainly_wins(next, it)) { return :loses }
  if not replies.any(it => plainly_takes(next, it)) and (takes or plainly_forces(now, made)) {
    return :gains
  }

  if not takes and replies.any(it => plainly_takes(next, it) or plainly_forces(next, it)) {
    return :gives
  }

  :holds
}

// Every legal move with its label, which is none for a best move.
pub fn plain_labels(now: Position) -> List<(Move, Text?)> {
  graded = plain_moves(now).map(made => (made, plain_grade(now, made)))
  order = [Grade.wins, :gains, :holds, :gives, :loses]
  best = order.first_where(grade => graded.any(it => it.1 == grade))
  graded.map(((made, grade)) => {
    label: Text? = match (best, grade) {
      _ if best == grade => none
      (some(:wins), _) => "missed a win"
      (_, :loses) => "allowed a win"
      (_, :gives) => "gave away a piece"
      else => "missed a capture"
    }

    (made, label)
  })
}
