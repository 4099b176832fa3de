// The card that's being traced on the board.
import ./position { Move, Side }
import ./scroll
import ./threats { Threat }

// What to trace on the board.
pub data Plan {
  side: Side,

  // A move that's drawn as a bare arrow, such as a fork or a quiet move. Any threats come after it.
  move: Move? = none,
  threats: List<Threat> = [],

  // These would carry out the threats too, if the other side's move opened the way.
  further_moves: List<Move> = [],
}

pub var spotlight: Plan? = none

// Pressing a card scrolls it away from the pointer, so its plan stays until it loses the focus.
var pinned: Plan? = none

pub fn shine(plan: Plan) { @spotlight = plan }
pub fn dim() { @spotlight = @pinned }

// That scroll may also bring another card under a pointer that hasn't moved.
pub fn brush(plan: Plan) {
  if @pinned is none { shine(plan) }
}

pub fn pin(plan: Plan) {
  @pinned = plan
  shine(plan)
  scroll.reveal_board()
}

pub fn unpin() {
  @pinned = none
  dim()
}
