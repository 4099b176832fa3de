// How good a move is, judged by what it does and by the replies that it allows.
import ./forks { forces_capture }
import ./position { Move, Position }
import ./threats { is_calm, offers_no_capture }

// These run from best to worst.
pub type Grade = wins | gains | holds | gives | loses

pub fn Grade.is_better_than(self, other: Grade) -> Bool {
  spec order = [Grade.wins, :gains, :holds, :gives, :loses]
  claim result == any i in 0..5 { order[i] == self and order[i + 1..].has(other) }

  Int(self) < Int(other)
}

pub fn wins_at_once(now: Position, move: Move) -> Bool {
  require now.is_legal(move)
  claim result == (now.after(move).score(now.turn) >= 3 or now.after(move).is_trapped())

  now.after(move).outcome() is not none
}

pub fn takes_a_piece(now: Position, move: Move) -> Bool {
  require now.is_legal(move)
  claim result == any piece in now.enemy { not now.after(move).own.has(piece) }

  now.after(move).own.size < now.enemy.size
}

pub fn grade_of(now: Position, move: Move) -> Grade {
  require now.is_legal(move)
  spec after = now.after(move)
  spec can_lose = any reply: Move { after.is_legal(reply) and wins_at_once(after, reply) }
  spec is_gain =
    offers_no_capture(after) and (takes_a_piece(now, move) or forces_capture(now, move))
  spec is_gift = not takes_a_piece(now, move) and any reply: Move {
    after.is_legal(reply) and (takes_a_piece(after, reply) or forces_capture(after, reply))
  }

  // A move has the first grade that fits it.
  claim (result == :wins) == wins_at_once(now, move)
  claim (result == :loses) == (result != :wins and can_lose)
  claim (result == :gains) == (result is not (:wins | :loses) and is_gain)
  claim (result == :gives) == (result is not (:wins | :loses | :gains) and is_gift)

  if wins_at_once(now, move) { return :wins }
  next = now.after(move)
  replies = next.moves()
  if replies.any(reply => wins_at_once(next, reply)) { return :loses }
  if takes_a_piece(now, move) {
    return if is_calm(next) { :gains } else { :holds }
  }

  if forces_capture(now, move) { return :gains }
  if not is_calm(next) or replies.any(reply => forces_capture(next, reply)) { return :gives }
  :holds
}
