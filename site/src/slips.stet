// A slip is a move that has a worse grade than some other legal move.
import ./forks { forces_capture }
import ./game { Turn }
import ./grades { grade_of, takes_a_piece, wins_at_once }
import ./position { Move, Position }

pub table Fault  | label: Str {
  missed_win     | "missed a win"
  allowed_win    | "allowed a win"
  gave_piece     | "gave away a piece"
  missed_capture | "missed a capture"
}

// `number` counts both sides' moves, from 1.
pub data Slip { key number: Int, turn: Turn, fault: Fault }

spec fn is_best(now: Position, move: Move) -> Bool {
  now.is_legal(move) and every other: Move {
    if now.is_legal(other) { not grade_of(now, other).is_better_than(grade_of(now, move)) }
  }
}

pub fn best_moves(now: Position) -> List<Move> {
  claim every move: Move { result.has(move) == is_best(now, move) }

  // So every exercise has an answer.
  claim every move: Move {
    if now.is_legal(move) { not result.is_empty() }
  }

  moves = now.moves()
  best = moves.min_by(move => Int(grade_of(now, move))) else return []
  grade = grade_of(now, best)
  moves.filter(move => grade_of(now, move) == grade).sorted_by(move => (move.from, move.to))
}

// Returns none for a best move.
pub fn fault_of(now: Position, move: Move) -> Fault? {
  require now.is_legal(move)
  claim (result is none) == is_best(now, move)

  // A slip has the first label that fits it.
  spec could_win = any best: Move { is_best(now, best) and wins_at_once(now, best) }
  claim if result is some(fault) {
    (fault == :missed_win) == could_win
      and (fault == :allowed_win) == (not could_win and grade_of(now, move) == :loses)
      and (fault == :gave_piece) == (not could_win and grade_of(now, move) == :gives)
  }

  // Nobody is blamed for a win or for their only move, or told of a capture that wasn't there.
  spec is_only_move = every other: Move { other == move or not now.is_legal(other) }
  claim if wins_at_once(now, move) or is_only_move { result is none }
  claim if result == :missed_capture {
    any other: Move {
      now.is_legal(other) and (takes_a_piece(now, other) or forces_capture(now, other))
    }
  }

  (grade, moves) = (grade_of(now, move), now.moves())
  if not moves.any(other => grade_of(now, other).is_better_than(grade)) { return none }
  if moves.any(other => wins_at_once(now, other)) { return :missed_win }
  match grade {
    :loses => :allowed_win
    :gives => :gave_piece
    else => :missed_capture
  }
}

// A reply that shows why a move loses or gives. Returns none if it has any other grade.
pub fn refutation(now: Position, move: Move) -> Move? {
  require now.is_legal(move)
  spec after = now.after(move)
  claim (result is not none) == (grade_of(now, move) is :loses | :gives)
  claim if result is some(reply) {
    after.is_legal(reply)
      and if grade_of(now, move) == :loses {
        wins_at_once(after, reply)
      } else {
        takes_a_piece(after, reply) or forces_capture(after, reply)
      }
  }

  next = now.after(move)
  replies = next.moves()
  match grade_of(now, move) {
    :loses => replies.first_where(reply => wins_at_once(next, reply))

    // A capture is easier to see than a move that forces one.
    :gives => replies.first_where(reply => takes_a_piece(next, reply))
      else replies.first_where(reply => forces_capture(next, reply))
    else => none
  }
}
