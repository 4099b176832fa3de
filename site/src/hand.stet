// The piece that the player has picked up, and the square that they're looking at. None of it
// outlasts a position.
import ./drag
import ./position { Move, Position, holds }
import ./spiral { Square }
import ./trace
import ./wording

pub var selected: Square? = none

// The square that has the pointer or the focus.
pub var inspected: Square? = none

// Why the last press didn't make a move.
pub var complaint: Text? = none

pub fn inspect(square: Square?) {
  if square is not none and square != @inspected { @complaint = none }
  @inspected = square
}

// A piece that's dragged is in hand too, and stays there if its drop is refused.
pub fn carry(piece: Square, over: Square?) {
  @selected = piece
  inspect(over)
}

// Puts back any piece, however it's held, and stops tracing any card.
pub fn clear() {
  @selected = none
  @inspected = none
  @complaint = none
  drag.let_go()
  trace.unpin()
}

// Picks a piece up, puts it back, or returns the legal move that the press completes.
pub fn press(now: Position, square: Square) -> Move? {
  @complaint = none
  trace.unpin()
  @inspected = square
  if holds(now.own, square) {
    @selected = if @selected == square { none } else { square }
    return none
  }

  move = Move { from: try @selected, to: square }
  refusal = now.refusal(move) else return move
  @complaint = wording.refusal(now, move, refusal)
  none
}
