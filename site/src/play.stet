// The screen on which a game is played.
import ./board { Board }
import ./controls { Controls }
import ./exercise { ExercisePanel }
import ./fork_list { ForkList }
import ./guide { Primer }
import ./history { MoveLog, Spoils }
import ./position { Side }
import ./review
import ./session
import ./slip_list { SlipList }
import ./standing { Standing }
import ./stepper { Stepper }
import ./threat_list { ThreatList }

pub view Play() {
  live is_over = review.shown.now.outcome() is not none
  live shows_hints = session.shows_hints and review.exercise is none
  live can_move = if review.is_looking_back {
    review.exercise is not none and review.trial is none
  } else {
    not @is_over and not session.is_computers_turn
  }

  <div class="layout">
    <Standing/>
    <Board
      now={review.shown.now}
      last={review.shown.turns.last()}
      is_active={@can_move}
      shows_hints={@shows_hints}
      on.move={if review.is_looking_back { review.try_move(value) } else { session.play(value) }}
    />
    <div class="reports">
      <Stepper/>
      if review.exercise is some(exercise) { <ExercisePanel exercise={exercise}/> }
      <Controls/>
      if not session.has_player_moved { <Primer/> }
      if not @is_over {
        <ThreatList now={review.shown.now}/>
        if @shows_hints { <ForkList now={review.shown.now}/> }
      } else {
        for side in Side.all {
          <Spoils side={side} captures={review.shown.captures_by(side)}/>
        }
      }
      if session.outcome is not none { <SlipList/> }
      if not session.current.turns.is_empty() { <MoveLog turns={session.current.turns}/> }
    </div>
  </div>
}
