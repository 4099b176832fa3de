// The score, and the headline about what's showing.
import ./game { Game }
import ./position { Side, captures_to_win, longest_rest }
import ./review
import ./session
import ./wording

pub view Scoreboard() {
  <section class="scoreboard" id="scoreboard" aria-label="Score">
    <div class="scores">
      for side in Side.all { <Score side={side}/> }
    </div>
    <div class="news" role="status">
      <h2>{headline()}</h2>
      <p>{detail()}</p>
    </div>
  </section>
}

// Each capture fills a slot with the number of the piece that fell.
view Score(side: Side) {
  now = review.shown.now
  taken = review.shown.captures_by(side)

  <div class="score {side.name}" class.to-move={now.turn == side and now.outcome() is none}>
    <strong>{side.title}</strong>
    <span class="slots" role="img" aria-label={spoken_score(taken.size)}>
      for slot in 0..max(captures_to_win, taken.size) {
        <span class="slot" class.filled={slot < taken.size}>
          if taken.get(slot) is some(capture) { "{capture.target}" }
        </span>
      }
    </span>
  </div>
}

fn spoken_score(taken: Int) -> Text {
  if taken > captures_to_win { "{taken} captures" } else { "{taken} of {captures_to_win} captures" }
}

fn headline() -> Text {
  match review.showing {
    :present => state_of_play()
    :earlier(game) if game.turns.is_empty() => "The start"
    :earlier(game) => "Move {game.turns.size} of {session.current.turns.size}"
    :exercise(_) => "Find a better move"
    :trial(trial) => match trial.fault {
      some(fault) => "{wording.notation(trial.move)} {fault.label}"
      none => "That's a best move"
    }
  }
}

fn state_of_play() -> Text {
  now = session.current.now
  match session.outcome {
    some(:won(side)) => "{side.title} wins, {now.score(side)}–{now.score(side.other())}"
    some(:won_by_trap(side)) => "{side.title} wins: {now.turn.title} has no legal move"
    none if session.is_computers_turn => "{now.turn.title} is thinking…"
    none if session.opponent != :friend => "Your move"
    none => "{now.turn.title} to move"
  }
}

fn detail() -> Text {
  game = review.shown
  event = match review.showing {
    :present if game.turns.is_empty() and not session.is_computers_turn => invitation(game.now.turn)
    :exercise(exercise) => wording.slip(exercise.slip)
    :trial(trial) if trial.reply is some(reply) => return wording.retort(game.now, reply)
    :present | :earlier(_) | :trial(_) => latest_event(game)
  }

  if game.now.outcome() is not none { return event }
  due = game.now.own.first_where(it => it.rested == longest_rest) else return event
  "{event} {wording.must_leave(due.square)}"
}

fn invitation(opener: Side) -> Text {
  color = if opener == :azure { "blue" } else { "red" }
  "Pick a {color} piece, and head for the small numbers in the middle."
}

fn latest_event(game: Game) -> Text {
  wording.report(game.turns.last() else return "{game.start.turn.title} moves first.")
}
