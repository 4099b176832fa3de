// A grid of clear buttons lies over the drawing, and hears the pointer and the keyboard.
import ./attention
import ./position { Position, holds }
import ./spiral { Point, Square, last_square, point_of, rings, square_at }
import ./wording

table arrow(key: Str) -> (Int, Int)? {
  "ArrowLeft"  => (-1, 0)
  "ArrowRight" => (1, 0)
  "ArrowUp"    => (0, -1)
  "ArrowDown"  => (0, 1)
  else         => none
}

pub view Squares(now: Position, is_active: Bool, on.press: Square) {
  // The Tab key stops at only this square, and the arrow keys go on from it.
  var cursor: Square = 1

  fn steer(event: KeyEvent) {
    (dx, dy) = arrow(event.key) else return
    event.prevent_default()
    here = point_of(@cursor)
    next = square_at(Point { x: here.x + dx, y: here.y + dy }) else return
    Window.focus("square-{next}")
  }

  <div
    class="squares"
    role="group"
    aria-label="Board"
    on.pointerleave={attention.inspect(none)}
    on.keydown={steer(event)}
    on.keydown.escape={attention.clear()}
  >
    for square in 1..=last_square {
      point = point_of(square)
      is_own = is_active and holds(now.own, square)
      <button
        id="square-{square}"
        class.own={is_own}
        style.grid-column="{point.x + rings + 1}"
        style.grid-row="{point.y + rings + 1}"
        tabindex={if square == @cursor { 0 } else { -1 }}
        aria-label={wording.label(now, square)}
        aria-pressed={if is_own { some(attention.selected == square) } else { none }}
        on.focus={
          @cursor = square
          attention.inspect(square)
        }
        on.pointerenter={attention.inspect(square)}
        on.click={if is_active { on.press(square) }}
      ></button>
    }
  </div>
}
