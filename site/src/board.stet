// The board, layer by layer.
import ./game { Turn }
import ./hand
import ./marks { BesiegedGround, Destinations, Trail }
import ./pieces { Armies }
import ./position { Move, Position }
import ./scenery { Lamps, Numbers, Road, Triumph, cell }
import ./spiral { width }
import ./squares { Squares }
import ./strike { Strike }
import ./trace
import ./volleys { Plans, Sights }
import ./wording

const extent = width * cell

// `last` is the turn that led to this position. Pieces can only be moved while `is_active`.
pub view Board(now: Position, last: Turn?, is_active: Bool, shows_hints: Bool, on.move: Move) {
  // A capture is only played out as the piece goes, and not again after Undo or a reload.
  var piece_count = 0
  var has_just_fallen = false

  task empty_hands {
    restart on now, is_active

    hand.clear()
  }

  task follow_position {
    restart on now

    @has_just_fallen = now.own.size + now.enemy.size < @piece_count
    @piece_count = now.own.size + now.enemy.size
  }

  <div class="field">
    <div class="board" id="board">
      <svg viewBox="{-extent / 2} {-extent / 2} {extent} {extent}" aria-hidden="true">
        <Road/>
        if now.winner() is some(side) { <Triumph side={side}/> }
        <BesiegedGround now={now}/>
        if last is some(turn) { <Trail turn={turn}/> }
        <Lamps/>
        if hand.selected is some(from) {
          <Destinations now={now} from={from} shows_hints={shows_hints}/>
        }
        <Numbers/>
        if trace.spotlight is some(plan) { <Plans plan={plan}/> }
        <Armies now={now}/>
        <Sights now={now}/>
        if @has_just_fallen and last is some(turn) { <Strike key={@piece_count} turn={turn}/> }
      </svg>
      <Squares
        now={now}
        is_active={is_active}
        on.press={if hand.press(now, value) is some(move) { on.move(move) }}
      />
    </div>
    <Caption now={now} shows_hints={shows_hints}/>
  </div>
}

view Caption(now: Position, shows_hints: Bool) {
  <p class="caption">
    <span class="complaint" role="alert">{hand.complaint else ""}</span>
    if hand.complaint is none { {commentary(now, shows_hints)} }
  </p>
}

fn commentary(now: Position, shows_hints: Bool) -> Text {
  to = hand.inspected else return "Point at any square to see its factors."
  if shows_hints and hand.selected is some(from) and now.is_legal(Move { from, to }) {
    return wording.advice(now, Move { from, to })
  }

  wording.about(to)
}
