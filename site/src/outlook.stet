// What would come of a move that the player is considering.
import ./forks { fork_by }
import ./game { Capture, turn_for }
import ./position { Move, Position }
import ./spiral { Square }
import ./threats { find_threats, targets_of }

// `exposed` are the mover's pieces that the enemy could take in reply.
pub data Outlook { captures: List<Capture>, forked: List<Square>, exposed: List<Square> }

pub fn Outlook.of(now: Position, move: Move) -> Outlook {
  Outlook {
    captures: turn_for(now, move).captures,
    forked: fork_by(now, move)?.targets() else [],
    exposed: targets_of(find_threats(now.after(move))).sorted(),
  }
}
