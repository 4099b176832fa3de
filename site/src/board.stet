// The board, layer by layer.
import ./attention
import ./game { Turn }
import ./marks { BesiegedGround, Destinations, Trail }
import ./pieces { Armies }
import ./position { Move, Position }
import ./scenery { Numbers, Road, cell }
import ./spiral { width }
import ./squares { Squares }
import ./volleys { Plans, Sights }

const extent = width * cell

// `last` is the turn that led to this position. Pieces can only be moved while `is_active`.
pub view Board(now: Position, last: Turn?, is_active: Bool, on.move: Move) {
  task forget_old_position {
    restart on now

    attention.clear()
  }

  <div class="field">
    <div class="board">
      <svg viewBox="{-extent / 2} {-extent / 2} {extent} {extent}" aria-hidden="true">
        <Road/>
        <BesiegedGround now={now}/>
        if last is some(turn) { <Trail turn={turn}/> }
        if attention.selected is some(from) { <Destinations now={now} from={from}/> }
        <Numbers/>
        if attention.spotlight is some((side, threats)) { <Plans side={side} threats={threats}/> }
        <Armies now={now}/>
        <Sights now={now}/>
      </svg>
      <Squares
        now={now}
        is_active={is_active}
        on.press={if attention.press(now, value) is some(move) { on.move(move) }}
      />
    </div>
    <p class="caption"><span class="complaint" role="alert">{attention.complaint else ""}</span></p>
  </div>
}
