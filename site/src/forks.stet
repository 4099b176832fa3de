// A fork is a move that makes new threats on two or more pieces at once.
import ./position { Move, Position }
import ./spiral { Square }
import ./threats { Threat, find_threats, targets_of }

// A fork is sure if a capture is left after every reply, and no reply takes anything. It's risky if
// some reply takes a piece, and otherwise the enemy can parry it.
pub type Prospect = sure | parried | risky

pub data Fork { move: Move, threats: List<Threat>, prospect: Prospect }

pub fn Fork.targets(self) -> List<Square> { targets_of(@threats).sorted() }

// The forks that the side to move can make, with the most promising first.
pub fn find_forks(now: Position) -> List<Fork> {
  now.moves().filter_map(move => fork_by(now, move)).sorted_by(fork => Int(fork.prospect))
}

// Returns none if this legal move isn't a fork.
pub fn fork_by(now: Position, move: Move) -> Fork? {
  already = targets_of(find_threats(now))
  next = now.after(move)
  threats = find_threats(next.passed()).filter(threat => not already.has(threat.target))
  if targets_of(threats).size < 2 { return none }
  Fork { move, threats, prospect: judge(next) }
}

// The prospect for the side that has just moved.
pub fn judge(forked: Position) -> Prospect {
  if not find_threats(forked).is_empty() { return :risky }
  replies = forked.moves()

  // With no reply at all the game is drawn, which saves the pieces too.
  if replies.is_empty() or replies.any(reply => find_threats(forked.after(reply)).is_empty()) {
    return :parried
  }

  :sure
}
