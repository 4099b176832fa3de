// What would come of a move that the player is considering.
import ./forks { fork_by }
import ./game { Capture, turn_for }
import ./position { Move, Position, holds }
import ./spiral { Square }
import ./threats { find_threats, targets_of }

// `exposed` are the mover's pieces that the enemy could take in reply. A move `traps` if it wins by
// leaving the enemy no move, and `risks_trap` if a reply could do that to the mover.
pub data Outlook {
  captures: List<Capture>,
  forked: List<Square>,
  exposed: List<Square>,
  traps: Bool,
  risks_trap: Bool,
}

pub fn Outlook.of(now: Position, move: Move) -> Outlook {
  require now.is_legal(move)
  claim result.captures == turn_for(now, move).captures
  claim result.exposed == exposed_in(now.after(move))
  claim result.traps == now.after(move).is_trapped()
  claim result.risks_trap == can_trap(now.after(move))

  // The marks on the board agree with the list of forks.
  claim every square: Square {
    result.forked.has(square) == (fork_by(now, move) is some(fork) and fork.targets().has(square))
  }

  Outlook {
    captures: turn_for(now, move).captures,
    forked: fork_by(now, move)?.targets() else [],
    exposed: exposed_in(now.after(move)),
    traps: now.after(move).outcome() is some(:won_by_trap(_)),
    risks_trap: can_trap(now.after(move)),
  }
}

pub fn can_trap(next: Position) -> Bool {
  claim result == any reply: Move { next.is_legal(reply) and next.after(reply).is_trapped() }

  next.moves().any(reply => next.after(reply).outcome() is some(:won_by_trap(_)))
}

fn exposed_in(next: Position) -> List<Square> {
  // A piece is called exposed just if some reply would take it.
  claim every square: Square {
    result.has(square)
      == (holds(next.enemy, square) and any reply: Move {
        next.is_legal(reply) and not holds(next.after(reply).own, square)
      })
  }

  threats = find_threats(next)
  prove every threat in threats {
    next.is_legal(threat.moves[0]) and not holds(next.after(threat.moves[0]).own, threat.target)
  }

  targets_of(threats).sorted()
}
