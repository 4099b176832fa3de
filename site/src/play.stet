// The screen on which a game is played.
import ./board { Board }
import ./session
import ./standing { Standing }
import ./threat_list { ThreatList }

pub view Play() {
  <div class="layout">
    <Standing/>
    <Board
      now={session.current.now}
      last={session.current.turns.last()}
      is_active={session.current.now.outcome() is none}
      on.move={session.play(value)}
    />
    <div class="reports">
      <ThreatList now={session.current.now}/>
    </div>
  </div>
}
