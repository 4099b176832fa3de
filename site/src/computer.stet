// The computer's play: an alpha-beta search that judges a position by its captures and threats.
import random
import ./position { Move, Position }
import ./threats { find_threats, targets_of }

// `depth` is how many moves it plays out after its own. `glance` limits how many quiet moves it
// considers, which is what makes the pupil overlook things.
pub table Level | depth: Int | glance: Int? {
  pupil         | 0          | 5
  scholar       | 0          | none
  professor     | 2          | none
}

const win_value = 10_000
const unbounded = 2 * win_value
const piece_value = 100

// The seed decides between moves that look equally good.
pub fn choose_move(now: Position, level: Level, seed: Int) -> Move? {
  // Otherwise the page would say that Coral is thinking for ever.
  claim if result is some(move) {
    now.is_legal(move)
  } else {
    every move: Move { not now.is_legal(move) }
  }

  var rng = random.new(seed)
  var moves = now.moves()
  rng.shuffle(edit moves)
  if level.glance is some(limit) { moves.truncate(limit) }

  var best: Move? = none, best_value = -unbounded
  for tried, move in with_captures_first(now, moves) {
    invariant if best is some(found) {
      now.is_legal(found)
    } else {
      tried == 0 and best_value == -unbounded
    }

    value = -search(now.after(move), level.depth, -unbounded, -best_value)
    if value > best_value {
      best = move
      best_value = value
    }
  }

  best
}

// The position's value to the side to move. It's exact only between `floor` and `ceiling`.
fn search(now: Position, depth: Int, floor: Int, ceiling: Int) -> Int {
  proved require 0 <= depth and floor < ceiling
  claim min(ceiling, -win_value - depth) <= result <= max(floor, win_value + depth)

  // However many pieces a side is ahead, being trapped is as bad as any other loss.
  spec is_stuck = every move: Move { not now.is_legal(move) }
  claim if is_stuck { result == -win_value - depth }

  // Only the side that has just moved can have won, and a sooner win is worth more.
  if now.outcome() is not none { return -win_value - depth }
  if depth == 0 { return estimate(now) }

  // Low squares are the useful factors, so trying them early cuts the search short.
  var best = floor
  for move in with_captures_first(now, now.moves().sorted_by(it => it.to)) {
    best = max(best, -search(now.after(move), depth - 1, -ceiling, -best))
    if best >= ceiling { break }
  }

  best
}

// Every capture, and then whichever of the given moves are quiet.
fn with_captures_first(now: Position, moves: [Move]) -> List<Move> {
  claim every move in result { moves.has(move) or now.is_legal(move) }
  claim every move in moves { result.has(move) }

  captures = find_threats(now).flat_map(threat => copy threat.moves)
  captures + moves.filter(move => not captures.has(move))
}

// A capture in hand is nearly a piece. One enemy threat can be dodged, but two seldom can.
fn estimate(now: Position) -> Int {
  material = piece_value * (now.own.size - now.enemy.size)
  attack = if find_threats(now).is_empty() { 0 } else { 80 }
  danger = match targets_of(find_threats(now.passed())).size {
    0 => 0
    1 => 10
    else => 55
  }

  material + attack - danger
}
