// A grid of clear buttons lies over the drawing, and hears the pointer and the keyboard.
import ./drag
import ./hand
import ./position { Position, holds }
import ./spiral { Point, Square, last_square, point_of, rings, square_at }
import ./wording

table arrow(key: Str) -> (Int, Int)? {
  "ArrowLeft"  => (-1, 0)
  "ArrowRight" => (1, 0)
  "ArrowUp"    => (0, -1)
  "ArrowDown"  => (0, 1)
  else         => none
}

pub view Squares(now: Position, is_active: Bool, on.press: Square) {
  // The Tab key stops at only this square, and the arrow keys go on from it.
  var cursor: Square = 1

  task start_afresh { drag.forget() }

  // Dropping a piece on its own side's square makes no move, and doesn't pick that piece up.
  fn drop(event: PointerEvent) {
    if drag.finish(event) is some(to) and not holds(now.own, to) { on.press(to) }
  }

  fn steer(event: KeyEvent) {
    (dx, dy) = arrow(event.key) else return
    event.prevent_default()

    // Moving the focus would make the caption describe a square that the piece isn't over.
    if drag.is_carrying { return }
    here = point_of(@cursor)
    next = square_at(Point { x: here.x + dx, y: here.y + dy }) else return
    Window.focus("square-{next}")
  }

  <div
    class="squares"
    role="group"
    aria-label="Board"
    on.pointerleave={hand.inspect(none)}
    on.keydown={steer(event)}
    on.keydown.escape={hand.clear()}
  >
    for square in 1..=last_square {
      point = point_of(square)
      is_own = is_active and holds(now.own, square)
      <button
        id="square-{square}"
        class.own={is_own}
        style.grid-column="{point.x + rings + 1}"
        style.grid-row="{point.y + rings + 1}"
        tabindex={if square == @cursor { 0 } else { -1 }}
        aria-label={wording.label(now, square)}
        aria-pressed={if is_own { some(hand.selected == square) } else { none }}
        on.focus={
          @cursor = square
          hand.inspect(square)
        }
        on.pointerenter={hand.inspect(square)}
        on.pointerdown={drag.begin(square, event, is_own)}
        on.pointermove={if drag.follow(square, event) { hand.carry(square, drag.landing()) }}
        on.pointerup={drop(event)}
        on.pointercancel={drag.let_go()}
        on.click={if is_active and not drag.is_click_ignored(event) { on.press(square) }}
      ></button>
    }
  </div>
}
