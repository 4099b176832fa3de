// A puzzle is a calm position in which exactly one move wins a piece by force, and it's a fork.
import random
import ./forks { find_forks, judge }
import ./game { Game }
import ./position { Move, Position }
import ./spiral { Square }
import ./threats { find_threats }

pub type Stage = find_fork | take_piece | solved | foiled | missed

// The highest square that each piece may be dealt. Attackers need small numbers to make products.
const attacker_limits: List<Square> = [12, 20, 40, 81, 81]
const defender_limits: List<Square> = [40, 60, 81, 81, 81]

// The same number always gives the same puzzle.
pub fn compose(number: Int) -> Game {
  var rng = random.new(number)
  loop {
    azure = attacker_limits.map(limit => Square(1 + rng.below(limit)))
    coral = defender_limits.map(limit => Square(1 + rng.below(limit)))
    if Game.begin(azure, coral) is some(game) and is_puzzle(game.start) { return game }
  }
}

fn is_puzzle(start: Position) -> Bool {
  // In a real game, no two of a side's pieces can have entered shelter on the same turn.
  if [start.own, start.enemy].any(army => army.count(piece => piece.rested > 0) > 1) {
    return false
  }

  find_forks(start).any(fork => fork.prospect == :sure)
    and start.moves().count(move => judge(start.after(move)) == :sure) == 1
}

// Coral takes a piece if it can, and otherwise leaves as few threats as possible.
pub fn best_defense(now: Position) -> Move? {
  now.moves().min_by(move => (now.after(move).own.size, find_threats(now.after(move)).size))
}

// Returns none while it's for Coral to reply.
pub fn stage_of(game: Game) -> Stage? {
  match game.turns.size {
    0 => :find_fork
    1 if game.now.outcome() is none => none
    2 if game.now.score(:coral) == 0 and not find_threats(game.now).is_empty() => :take_piece
    1 | 2 => :foiled
    else => if game.now.score(:azure) > 0 { :solved } else { :missed }
  }
}
