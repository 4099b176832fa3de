// A fork is a move that makes new threats on two or more pieces at once.
import ./position { Move, Position }
import ./spiral { Square }
import ./threats {
  Threat, find_threats, is_calm, must_allow_capture, offers_no_capture, targets_of, threats_by,
}

// A move is forcing if it forces a capture. It's risky if some reply takes a piece, and otherwise
// the enemy can parry it.
pub type Prospect = forcing | parried | risky

pub data Fork { move: Move, threats: List<Threat>, prospect: Prospect }

pub fn Fork.targets(self) -> List<Square> {
  claim every square: Square { result.has(square) == targets_of(@threats).has(square) }

  targets_of(@threats).sorted()
}

spec fn is_new_target(now: Position, move: Move, square: Square) -> Bool {
  now.after(move).outcome() is none
    and targets_of(find_threats(now.after(move).passed())).has(square)
    and not targets_of(find_threats(now)).has(square)
}

// The forks that the side to move can make, with the most promising first.
pub fn find_forks(now: Position) -> List<Fork> {
  claim every fork in result { now.is_legal(fork.move) and fork_by(now, fork.move) == fork }
  claim every move: Move {
    if now.is_legal(move) and fork_by(now, move) is some(fork) { result.has(fork) }
  }

  claim every i in 1..result.size { Int(result[i - 1].prospect) <= Int(result[i].prospect) }

  now.moves().filter_map(move => fork_by(now, move)).sorted_by(fork => Int(fork.prospect))
}

// Returns none if this legal move isn't a fork.
pub fn fork_by(now: Position, move: Move) -> Fork? {
  require now.is_legal(move)
  claim (result is not none) == any first: Square {
    any second: Square {
      first != second and is_new_target(now, move, first) and is_new_target(now, move, second)
    }
  }

  claim if result is some(fork) {
    fork.move == move and fork.prospect == prospect_of(now.after(move)) and every square: Square {
      fork.targets().has(square) == is_new_target(now, move, square)
    }
  }

  // What's traced for a fork are just the threats that would then stand on its targets.
  claim if result is some(fork) {
    every threat: Threat {
      fork.threats.has(threat)
        == (threats_by(now.after(move), now.turn).has(threat)
          and is_new_target(now, move, threat.target))
    }
  }

  // Nobody is told that a move forks if it would end the game, or that a fork can be parried if no
  // reply saves the pieces.
  spec forked = now.after(move)
  claim if result is not none { forked.outcome() is none }
  claim if result is some(fork) and fork.prospect == :parried {
    any reply: Move {
      forked.is_legal(reply) and offers_no_capture(forked.after(reply))
    }
  }

  already = targets_of(find_threats(now))
  next = now.after(move)
  threats = threats_by(next, now.turn).filter(threat => not already.has(threat.target))
  targets = targets_of(threats)
  prove every square: Square { targets.has(square) == is_new_target(now, move, square) }
  if targets.size < 2 { return none }
  prove targets[0] != targets[1] and targets.has(targets[0]) and targets.has(targets[1])
  Fork { move, threats, prospect: prospect_of(next) }
}

// The game goes on, no reply takes a piece, and each leaves one to be taken. It needn't be a fork.
pub fn forces_capture(now: Position, move: Move) -> Bool {
  require now.is_legal(move)
  spec after = now.after(move)
  claim result
    == (after.outcome() is none and offers_no_capture(after) and every reply: Move {
      if after.is_legal(reply) { not offers_no_capture(after.after(reply)) }
    })

  prospect_of(now.after(move)) == :forcing
}

// The prospect for the side that has just moved.
fn prospect_of(forked: Position) -> Prospect {
  claim (result == :risky) != offers_no_capture(forked)

  // "Forces a capture" is said just when the game goes on, and no reply takes a piece or saves them
  // all. The enemy may still take one back afterward.
  claim (result == :forcing)
    == (forked.outcome() is none and offers_no_capture(forked) and every reply: Move {
      if forked.is_legal(reply) { not offers_no_capture(forked.after(reply)) }
    })

  if not is_calm(forked) { return :risky }
  if must_allow_capture(forked) { :forcing } else { :parried }
}
