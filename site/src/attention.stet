// What the player has picked up or is looking at. None of it outlasts a position.
import ./position { Move, Position, holds }
import ./spiral { Square }
import ./wording

pub var selected: Square? = none

// Why the last press didn't make a move.
pub var complaint: Text? = none

pub fn clear() {
  @selected = none
  @complaint = none
}

// Picks a piece up, puts it back, or returns the legal move that the press completes.
pub fn press(now: Position, square: Square) -> Move? {
  @complaint = none
  if holds(now.own, square) {
    @selected = if @selected == square { none } else { square }
    return none
  }

  move = Move { from: try @selected, to: square }
  refusal = now.refusal(move) else return move
  @complaint = wording.refusal(now, move, refusal)
  none
}
