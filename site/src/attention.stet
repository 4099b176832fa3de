// What the player has picked up or is looking at. None of it outlasts a position.
import ./position { Move, Position, Side, holds }
import ./spiral { Square }
import ./threats { Threat }
import ./wording

pub var selected: Square? = none

// Why the last press didn't make a move.
pub var complaint: Text? = none

// Threats from the lists, and the side that makes them, to draw on the board.
pub var spotlight: (Side, List<Threat>)? = none

pub fn shine(side: Side, threats: List<Threat>) { @spotlight = (side, threats) }
pub fn dim() { @spotlight = none }

pub fn clear() {
  @spotlight = none
  @selected = none
  @complaint = none
}

// Picks a piece up, puts it back, or returns the legal move that the press completes.
pub fn press(now: Position, square: Square) -> Move? {
  @complaint = none
  @spotlight = none
  if holds(now.own, square) {
    @selected = if @selected == square { none } else { square }
    return none
  }

  move = Move { from: try @selected, to: square }
  refusal = now.refusal(move) else return move
  @complaint = wording.refusal(now, move, refusal)
  none
}
