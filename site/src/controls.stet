import icons { Icon }
import widgets/dialog
import ./position { Side }
import ./review
import ./session { Opponent }

pub view Controls() {
  can_undo = if review.exercise is none {
    session.has_player_moved
  } else {
    review.trial is not none
  }

  <div class="controls">
    <div class="choices">
      <label>
        <span class="muted">"Against"</span>
        <select value={session.opponent} on.change={session.choose_opponent(value)}>
          for choice in Opponent.all { <option value={choice.name}>{choice.title}</option> }
        </select>
      </label>
      <label>
        <span class="muted">"First move"</span>
        <select value={session.opener} on.change={session.choose_opener(value)}>
          for side in Side.all { <option value={side.name}>{side.title}</option> }
        </select>
      </label>
    </div>
    <label>
      <input
        type="checkbox"
        role="switch"
        checked={session.shows_hints}
        on.change={session.set_hints(checked)}
      />
      "Hints"
    </label>
    <button disabled={not can_undo} on.click={undo()}>
      <Icon name={icons.undo_2}/>"Undo"
    </button>
    <button class.primary={session.outcome is not none} on.click={offer_new_game()}>
      "New game"
    </button>
  </div>
  if session.was_dealt_again {
    <p class="redeal muted" role="status">
      "This is a new deal, since {session.current.start.turn.title}’s first move could have forced a capture in the last one."
    </p>
  }
}

fn undo() {
  if review.exercise is some(exercise) { review.pose(exercise.slip) } else { session.undo() }
}

action offer_new_game() {
  skip if running

  is_under_way = session.outcome is none and session.has_player_moved
  is_being_studied =
    review.exercise is not none or (session.outcome is not none and review.is_looking_back)
  if (is_under_way or is_being_studied)
      and not await dialog.confirm(
        "Abandon this game?",
        accept: "Abandon it",
        decline: "Keep playing",
      ) {
    return
  }

  session.start_again()
}
