// The score, and whose turn it is.
import ./position { Side, captures_to_win, longest_rest }
import ./review
import ./session
import ./wording

pub view Standing() {
  <section class="standing" id="standing" aria-label="Score">
    <div class="scores">
      for side in Side.all { <Score side={side}/> }
    </div>
    <div class="news" role="status">
      <h2>{headline()}</h2>
      <p>{detail()}</p>
    </div>
  </section>
}

// Each capture fills a slot with the number of the piece that fell.
view Score(side: Side) {
  now = review.shown.now
  taken = review.shown.captures_by(side)

  <div class="score {side.name}" class.to-move={now.turn == side and now.outcome() is none}>
    <strong>{side.title}</strong>
    <span class="slots" role="img" aria-label={spoken_score(taken.size)}>
      for slot in 0..max(captures_to_win, taken.size) {
        <span class="slot" class.filled={slot < taken.size}>
          if taken.get(slot) is some(capture) { "{capture.target}" }
        </span>
      }
    </span>
  </div>
}

fn spoken_score(taken: Int) -> Text {
  if taken > captures_to_win { "{taken} captures" } else { "{taken} of {captures_to_win} captures" }
}

fn headline() -> Text {
  if review.trial is some(trial) {
    fault = trial.fault else return "That's a best move"
    return "{wording.notation(trial.move)} {fault.label}"
  }

  if review.exercise is not none { return "Find a better move" }
  if review.is_looking_back {
    if review.place == 0 { return "The start" }
    return "Move {review.place} of {session.current.turns.size}"
  }

  now = session.current.now
  match session.outcome {
    some(:won(side)) => "{side.title} wins, {now.score(side)}–{now.score(side.other())}"
    some(:won_by_trap(side)) => "{side.title} wins: {now.turn.title} has no legal move"
    none if session.is_computers_turn => "{now.turn.title} is thinking…"
    none if session.opponent != :friend => "Your move"
    none => "{now.turn.title} to move"
  }
}

fn detail() -> Text {
  now = review.shown.now
  if review.trial?.reply is some(reply) { return wording.retort(now, reply) }
  var text = latest_event()
  if now.outcome() is none and now.own.first_where(it => it.rested == longest_rest) is some(due) {
    text += " {wording.must_leave(due.square)}"
  }

  text
}

fn latest_event() -> Text {
  if review.exercise is some(exercise) and review.trial is none {
    return wording.slip(exercise.slip)
  }

  if review.shown.turns.last() is some(last) { return wording.report(last) }
  opener = session.current.start.turn
  if review.is_looking_back or session.is_computers_turn { return "{opener.title} moves first." }
  color = if opener == :azure { "blue" } else { "red" }
  "Pick a {color} piece, and head for the small numbers in the middle."
}
