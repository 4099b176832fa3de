// What the player has picked up or is looking at. None of it outlasts a position.
import ./position { Move, Position, Side, holds }
import ./spiral { Point, Square, point_of, square_at, width }
import ./threats { Threat }
import ./wording

pub var selected: Square? = none

// A pointer that's down on a piece. Once it drags the piece, `offset` is how far, in squares.
pub data Grip { square: Square, pointer: Int, offset: (F64, F64)? = none }

pub var grip: Grip? = none
pub live is_carrying = @grip?.offset is not none

// The square that a dragged piece is over, where it would land. Only its own pointer changes this.
pub fn Grip.landing(self) -> Square? {
  (dx, dy) = try @offset
  origin = point_of(@square)
  square_at(Point { x: origin.x + nearest(dx), y: origin.y + nearest(dy) })
}

// The square that has the pointer or the focus.
pub var inspected: Square? = none

// Why the last press didn't make a move.
pub var complaint: Text? = none

// What to trace on the board.
pub data Plan {
  side: Side,

  // A move that's drawn as a bare arrow, such as a fork or a quiet move. Any threats come after it.
  move: Move? = none,
  threats: List<Threat> = [],

  // These would carry out the threats too, if the other side's move opened the way.
  further_moves: List<Move> = [],
}

pub var spotlight: Plan? = none

// Pressing a card scrolls it away from the pointer, so its plan stays until it loses the focus.
var pinned: Plan? = none

pub fn shine(plan: Plan) { @spotlight = plan }
pub fn dim() { @spotlight = @pinned }

// That scroll may also bring another card under a pointer that hasn't moved.
pub fn brush(plan: Plan) {
  if @pinned is none { shine(plan) }
}

pub fn pin(plan: Plan) {
  @pinned = plan
  shine(plan)
  reveal_board()
}

pub fn unpin() {
  @pinned = none
  dim()
}

fn reveal_board() { Window.scroll_into_view("board") }

// On a wide window the board is always in view, but the score, the headline and the step buttons
// may not be.
pub fn reveal_scoreboard_and_board() {
  Window.scroll_into_view("scoreboard")
  reveal_board()
}

pub fn inspect(square: Square?) {
  if square is not none and square != @inspected { @complaint = none }
  @inspected = square
}

pub fn grasp(square: Square, pointer: Int) { @grip = Grip { square, pointer } }
pub fn let_go() { @grip = none }

pub fn carry(dx: F64, dy: F64) {
  held = @grip else return
  @selected = held.square
  @grip = Grip { ..held, offset: (dx, dy) }
  inspect(@grip?.landing())
}

fn nearest(squares: F64) -> Int { squares.round().to_int_clamped(-width, width) }

pub fn clear() {
  @grip = none
  @inspected = none
  unpin()
  @selected = none
  @complaint = none
}

// Picks a piece up, puts it back, or returns the legal move that the press completes.
pub fn press(now: Position, square: Square) -> Move? {
  @complaint = none
  unpin()
  @inspected = square
  if holds(now.own, square) {
    @selected = if @selected == square { none } else { square }
    return none
  }

  move = Move { from: try @selected, to: square }
  refusal = now.refusal(move) else return move
  @complaint = wording.refusal(now, move, refusal)
  none
}
