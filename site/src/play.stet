// The screen on which a game is played.
import ./board { Board }
import ./commands
import ./controls { Controls }
import ./exercise { ExercisePanel }
import ./fork_list { ForkList }
import ./guide { Primer }
import ./move_log { MoveLog }
import ./position { Side }
import ./review
import ./scoreboard { Scoreboard }
import ./session
import ./slip_list { SlipList }
import ./spoils { Spoils }
import ./stepper { Stepper }
import ./threat_list { ThreatList }

pub view Play() {
  live is_over = review.shown.now.outcome() is not none

  <div class="layout">
    <Scoreboard/>
    <Board
      now={review.shown.now}
      last={review.shown.turns.last()}
      is_active={commands.offers.moves}
      shows_hints={commands.offers.hints}
      on.move={commands.make_move(value)}
    />
    <div class="reports">
      <Stepper/>
      if review.slip is some(slip) { <ExercisePanel slip={slip}/> }
      <Controls/>
      if not session.has_player_moved { <Primer/> }
      if not @is_over {
        <ThreatList now={review.shown.now}/>
        if commands.offers.hints { <ForkList now={review.shown.now}/> }
      } else {
        for side in Side.all {
          <Spoils side={side} captures={review.shown.captures_by(side)}/>
        }
      }
      if session.outcome is not none { <SlipList/> }
      if not session.current.turns.is_empty() { <MoveLog turns={session.current.turns}/> }
    </div>
  </div>
}
