// The screen on which a game is played.
import ./board { Board }
import ./controls { Controls }
import ./fork_list { ForkList }
import ./guide { Primer }
import ./history { MoveLog, Spoils }
import ./position { Side }
import ./review
import ./session
import ./slip_list { SlipList }
import ./standing { Standing }
import ./stepper { Stepper }
import ./threat_list { ThreatList }

pub view Play() {
  live is_over = review.shown.now.outcome() is not none

  <div class="layout">
    <Standing/>
    <Board
      now={review.shown.now}
      last={review.shown.turns.last()}
      is_active={not @is_over and not session.is_computers_turn and not review.is_looking_back}
      shows_hints={session.shows_hints}
      on.move={session.play(value)}
    />
    <div class="reports">
      <Stepper/>
      <Controls/>
      if session.current.turns.is_empty() { <Primer/> }
      if not @is_over {
        <ThreatList now={review.shown.now}/>
        if session.shows_hints { <ForkList now={review.shown.now}/> }
      } else {
        for side in Side.all {
          <Spoils side={side} captures={review.shown.captures_by(side)}/>
        }
      }
      if session.outcome is not none { <SlipList/> }
      if not session.current.turns.is_empty() { <MoveLog turns={session.current.turns}/> }
    </div>
  </div>
}
