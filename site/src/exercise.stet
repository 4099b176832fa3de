// The buttons and answers of "Find a better move".
import ./factor_tree { FactorTree }
import ./game { Turn, turn_for }
import ./lead { Lead }
import ./position { Position }
import ./review
import ./slips { Slip, best_moves }
import ./threats { Threat }
import ./trace { Plan }
import ./wording

pub view ExercisePanel(slip: Slip) {
  is_solved = review.showing is :trial(trial) and trial.fault is none
  is_failed = review.showing is :trial(_) and not is_solved

  <div class="exercise" role="group" aria-label="Find a better move">
    <button class.primary={is_failed} on.click={review.pose(slip)}>"Try again"</button>
    <button on.click={review.pose(slip, shows_best_moves: true)}>"Show me"</button>
    <button
      class.primary={is_solved}
      disabled={review.next_slip is none}
      on.click={if review.next_slip is some(next) { review.pose(next) }}
    >
      "Next slip"
    </button>
  </div>
  if review.showing is :exercise(exercise) and exercise.shows_best_moves {
    <BestMoves now={exercise.game.now}/>
  }
  if review.showing is :trial(trial) and trial.reply is some(reply) {
    <section class="report refutation {reply.side.name}">
      <h3>"{reply.side.title}’s reply"</h3>
      <div class="trees"><TurnCard turn={reply}/></div>
    </section>
  }
}

view BestMoves(now: Position) {
  <section class="report best {now.turn.name}">
    <h3>"{now.turn.title}’s best moves"</h3>
    <div class="trees">
      for move in best_moves(now) key (move.from, move.to) {
        <TurnCard turn={turn_for(now, move)}/>
      }
    </div>
  </section>
}

// A move that could be made, with the tree of anything that it would take.
view TurnCard(turn: Turn) {
  <Lead plan={plan_of(turn)}>
    <strong>{wording.notation(turn.move)}</strong>
    for capture in turn.captures key capture.target {
      <FactorTree
        side={turn.side}
        target={capture.target}
        factors={capture.factors}
        missing={turn.move.to}
      />
      <small>"{capture.target} = {wording.times(capture.factors)}"</small>
    }
  </Lead>
}

// A capture is traced as a threat is, and any other move by its arrow alone.
fn plan_of(turn: Turn) -> Plan {
  if turn.captures.is_empty() { return Plan { side: turn.side, move: turn.move } }
  threats =
    turn.captures.map(it => Threat { target: it.target, factors: it.factors, moves: [turn.move] })
  Plan { side: turn.side, threats }
}
