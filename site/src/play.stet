// The screen on which a game is played.
import ./board { Board }
import ./controls { Controls }
import ./fork_list { ForkList }
import ./guide { Primer }
import ./history { MoveLog, Spoils }
import ./position { Side }
import ./session
import ./standing { Standing }
import ./threat_list { ThreatList }

pub view Play() {
  <div class="layout">
    <Standing/>
    <Board
      now={session.current.now}
      last={session.current.turns.last()}
      is_active={session.outcome is none and not session.is_computers_turn}
      shows_hints={session.shows_hints}
      on.move={session.play(value)}
    />
    <div class="reports">
      <Controls/>
      if session.current.turns.is_empty() { <Primer/> }
      if session.outcome is none {
        <ThreatList now={session.current.now}/>
        if session.shows_hints { <ForkList now={session.current.now}/> }
      } else {
        for side in Side.all {
          <Spoils side={side} captures={session.current.captures_by(side)}/>
        }
      }
      if not session.current.turns.is_empty() { <MoveLog turns={session.current.turns}/> }
    </div>
  </div>
}
