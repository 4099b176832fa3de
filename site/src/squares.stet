// A grid of clear buttons lies over the drawing, and hears the pointer and the keyboard.
import ./attention
import ./position { Position, holds }
import ./spiral { Point, Square, last_square, point_of, rings, square_at }
import ./wording

table arrow(key: Str) -> (Int, Int)? {
  "ArrowLeft"  => (-1, 0)
  "ArrowRight" => (1, 0)
  "ArrowUp"    => (0, -1)
  "ArrowDown"  => (0, 1)
  else         => none
}

pub view Squares(now: Position, is_active: Bool, on.press: Square) {
  // The Tab key stops at only this square, and the arrow keys go on from it.
  var cursor: Square = 1

  // A browser follows a drag with a click on the square where it began, which has to be ignored.
  var was_dragged = false

  fn grasp(square: Square, event: PointerEvent) {
    if attention.is_carrying and attention.grip?.pointer != event.id { return }
    @was_dragged = false
    if is_active and event.button == 0 and holds(now.own, square) {
      attention.grasp(square, event.id)
    }
  }

  // The pointer has to leave the piece's square first, so an unsteady click is still a click.
  fn drag(square: Square, event: PointerEvent) {
    if attention.grip?.pointer != event.id or attention.grip?.square != square { return }
    (dx, dy) = (event.x / event.width - 0.5, event.y / event.height - 0.5)
    if max(dx.abs(), dy.abs()) > 0.5 { @was_dragged = true }
    if @was_dragged { attention.carry(dx, dy) }
  }

  fn drop(event: PointerEvent) {
    if attention.grip?.pointer != event.id { return }
    landing = attention.grip?.landing()
    attention.let_go()
    if @was_dragged and landing is some(to) and not holds(now.own, to) { on.press(to) }
  }

  fn click(square: Square, event: PointerEvent) {
    is_echo = @was_dragged and event.click_count > 0
    if is_active and not is_echo and not attention.is_carrying { on.press(square) }
  }

  fn steer(event: KeyEvent) {
    (dx, dy) = arrow(event.key) else return
    event.prevent_default()
    if attention.is_carrying { return }
    here = point_of(@cursor)
    next = square_at(Point { x: here.x + dx, y: here.y + dy }) else return
    Window.focus("square-{next}")
  }

  <div
    class="squares"
    role="group"
    aria-label="Board"
    on.pointerleave={attention.inspect(none)}
    on.keydown={steer(event)}
    on.keydown.escape={attention.clear()}
  >
    for square in 1..=last_square {
      point = point_of(square)
      is_own = is_active and holds(now.own, square)
      <button
        id="square-{square}"
        class.own={is_own}
        style.grid-column="{point.x + rings + 1}"
        style.grid-row="{point.y + rings + 1}"
        tabindex={if square == @cursor { 0 } else { -1 }}
        aria-label={wording.label(now, square)}
        aria-pressed={if is_own { some(attention.selected == square) } else { none }}
        on.focus={
          @cursor = square
          attention.inspect(square)
        }
        on.pointerenter={attention.inspect(square)}
        on.pointerdown={grasp(square, event)}
        on.pointermove={drag(square, event)}
        on.pointerup={drop(event)}
        on.pointercancel={attention.let_go()}
        on.click={click(square, event)}
      ></button>
    }
  </div>
}
