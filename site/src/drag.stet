// Dragging a piece. The pointer that took hold of it alone decides where it lands, so while it's
// carried the board ignores other fingers, clicks and the arrow keys.
import ./spiral { Point, Square, point_of, square_at, width }

// A pointer that's down on a piece. Once it drags the piece, `offset` is how far, in squares.
data Grip { square: Square, pointer: Int, offset: (F64, F64)? = none }

var grip: Grip? = none

// Whether the latest press became a drag. This outlasts the grip, for `is_click_ignored`.
var was_dragged = false

pub live is_carrying = @grip?.offset is not none

// How far the piece on this square has been carried, if it has.
pub fn offset_of(square: Square) -> (F64, F64)? {
  if @grip?.square == square { @grip?.offset } else { none }
}

// The square that the carried piece is over, where it would land.
pub fn landing() -> Square? {
  held = try @grip
  (dx, dy) = try held.offset
  origin = point_of(held.square)
  square_at(Point { x: origin.x + nearest(dx), y: origin.y + nearest(dy) })
}

fn nearest(squares: F64) -> Int { squares.round().to_int_clamped(-width, width) }

fn is_holder(event: PointerEvent) -> Bool { @grip?.pointer == event.id }

// A pointer has gone down on a square. Only a finger or the main button takes hold of a piece.
pub fn begin(square: Square, event: PointerEvent, has_movable_piece: Bool) {
  // A second finger mustn't take the piece from the first.
  if @is_carrying and not is_holder(event) { return }
  @was_dragged = false
  if has_movable_piece and event.button == 0 { @grip = Grip { square, pointer: event.id } }
}

// A pointer has moved. Returns whether it's carrying the piece that's on this square.
pub fn follow(square: Square, event: PointerEvent) -> Bool {
  // An event is measured from the square that hears it, so only the piece's own square will do.
  if not is_holder(event) or @grip?.square != square { return false }
  (dx, dy) = (event.x / event.width - 0.5, event.y / event.height - 0.5)

  // The pointer has to leave the piece's square first, so an unsteady click is still a click.
  if max(dx.abs(), dy.abs()) > 0.5 { @was_dragged = true }
  if @was_dragged { @grip = Grip { square, pointer: event.id, offset: (dx, dy) } }
  @was_dragged
}

// A pointer has come up. Returns the square on which it dropped a piece, if it did.
pub fn finish(event: PointerEvent) -> Square? {
  // Lifting a second finger drops nothing.
  if not is_holder(event) { return none }
  dropped_on = if @was_dragged { landing() } else { none }
  let_go()
  dropped_on
}

pub fn let_go() { @grip = none }

// A browser follows a drag with a click on the square where it began, even after Escape. Enter and
// Space click too, with a count of 0, and would put down a piece that's still being carried.
pub fn is_click_ignored(event: PointerEvent) -> Bool {
  @is_carrying or (@was_dragged and event.click_count > 0)
}

// No click is still to come from a drag on a board that has gone.
pub fn forget() { @was_dragged = false }
