// A puzzle is a calm position in which exactly one move forces a capture, and it's a fork.
import random
import ./forks { find_forks, forces_capture, fork_by }
import ./game { Game }
import ./position { Move, Position }
import ./spiral { Square }
import ./threats { count_threats, is_calm, offers_no_capture }

pub type Stage = find_fork | take_piece | solved | foiled | missed

// The highest square that each piece may be dealt. Attackers need small numbers to make products.
const attacker_limits: List<Square> = [12, 20, 40, 81, 81]
const defender_limits: List<Square> = [40, 60, 81, 81, 81]

// The move is a fork that forces a capture, and no other move forces one.
spec fn is_only_answer(start: Position, answer: Move) -> Bool {
  start.is_legal(answer) and fork_by(start, answer) is not none and every move: Move {
    if start.is_legal(move) { forces_capture(start, move) == (move == answer) }
  }
}

// The same number always gives the same puzzle.
pub fn compose(number: Int) -> Game {
  claim result.start.turn == :azure
  claim result.turns.is_empty() and any answer: Move { is_only_answer(result.start, answer) }

  var rng = random.new(number)
  loop {
    azure = attacker_limits.map(limit => Square(1 + rng.below(limit)))
    coral = defender_limits.map(limit => Square(1 + rng.below(limit)))
    if Game.begin(azure, coral) is some(game) and is_puzzle(game.start) { return game }
  }
}

fn is_puzzle(start: Position) -> Bool {
  claim if result {
    any answer: Move { is_only_answer(start, answer) }
  }

  // In a real game, no two of a side's pieces can have entered shelter on the same turn.
  if [start.own, start.enemy].any(army => army.count(piece => piece.rested > 0) > 1) {
    return false
  }

  fork = find_forks(start).first_where(it => it.prospect == :forcing) else return false
  answers = forcing_moves(start)
  prove answers.has(fork.move)
  prove if answers.size == 1 { is_only_answer(start, fork.move) }
  answers.size == 1
}

fn forcing_moves(start: Position) -> List<Move> {
  claim every move: Move {
    if start.is_legal(move) { result.has(move) == forces_capture(start, move) }
  }

  start.moves().filter(move => forces_capture(start, move))
}

// The reply takes a piece, or leaves none to be taken.
spec fn foils(now: Position, reply: Move) -> Bool {
  now.after(reply).own.size < now.enemy.size or offers_no_capture(now.after(reply))
}

// Coral takes a piece if it can, and otherwise leaves as few threats as possible.
pub fn best_defense(now: Position) -> Move? {
  claim if result is some(move) { now.is_legal(move) } else { now.outcome() is not none }

  // Otherwise a wrong move could solve a puzzle.
  claim every reply: Move {
    if now.is_legal(reply) and foils(now, reply) { result is some(move) and foils(now, move) }
  }

  now.moves().min_by(move => (now.after(move).own.size, count_threats(now.after(move))))
}

// Returns none while it's for Coral to reply.
pub fn stage_of(game: Game) -> Stage? {
  claim (result == :solved) == (game.turns.size > 2 and game.now.army(:coral).size < 5)

  // The solver is only told to take a piece if one can be taken, and none of theirs has been.
  claim (result == :take_piece)
    == (game.turns.size == 2
      and game.now.army(:azure).size == 5
      and not offers_no_capture(game.now))

  match game.turns.size {
    0 => :find_fork
    1 if game.now.outcome() is none => none
    2 if game.now.score(:coral) == 0 and not is_calm(game.now) => :take_piece
    1 | 2 => :foiled
    else => if game.now.score(:azure) > 0 { :solved } else { :missed }
  }
}
