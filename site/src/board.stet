// The board, layer by layer.
import ./pieces { Armies }
import ./position { Position }
import ./scenery { Numbers, Road, cell }
import ./spiral { width }

const extent = width * cell

pub view Board(now: Position) {
  <div class="board">
    <svg viewBox="{-extent / 2} {-extent / 2} {extent} {extent}" aria-hidden="true">
      <Road/>
      <Numbers/>
      <Armies now={now}/>
    </svg>
  </div>
}
