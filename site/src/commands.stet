// What may be done to the game, which depends on what the page is showing. Every change to it goes
// through here, whether it's the player's or the computer's.
import worker
import widgets/dialog
import ./computer { choose_move }
import ./position { Move, Side }
import ./review
import ./session

// Anything that's left out isn't offered.
pub data Offers {
  moves: Bool = false,
  hints: Bool = false,
  undo: Bool = false,
  later_steps: Bool = false,
  playing_on: Bool = false,
  new_game_without_asking: Bool = false,
}

pub live offers = match review.showing {
  :present => Offers {
    moves: session.outcome is none and not session.is_computers_turn,
    hints: session.shows_hints,
    undo: session.has_player_moved,
    new_game_without_asking: session.outcome is not none or not session.has_player_moved,
  }
  :earlier(_) => Offers {
    hints: session.shows_hints,
    undo: session.has_player_moved,
    later_steps: true,
    playing_on: true,
    new_game_without_asking: session.outcome is none and not session.has_player_moved,
  }
  :exercise(_) => Offers { moves: true, later_steps: true }
  :trial(_) => Offers { undo: true, later_steps: true }
}

pub fn make_move(move: Move) {
  match review.showing {
    :present => session.play(move)
    :exercise(exercise) => review.try_move(exercise, move)
    :earlier(_) | :trial(_) => {}
  }
}

pub fn undo() {
  match review.showing {
    :present | :earlier(_) => session.undo()
    :trial(trial) => review.pose(trial.slip)
    :exercise(_) => {}
  }
}

pub fn choose_opener(side: Side) {
  session.remember_opener(side)
  match review.showing {
    :present | :earlier(_) => session.give_first_move(side)

    // An exercise's game is over, so the choice waits for the next one.
    :exercise(_) | :trial(_) => {}
  }
}

pub action offer_new_game() {
  skip if running

  if @offers.new_game_without_asking
      or await dialog.confirm("Abandon this game?", accept: "Abandon it", decline: "Keep playing") {
    session.start_again()
  }
}

pub action offer_to_play_on() {
  skip if running

  dropped = session.current.turns.size - review.place
  is_agreed = await dialog.confirm(
    "Drop the last {if dropped == 1 { "move" } else { "{dropped} moves" }}, and play on?",
    accept: "Play on",
    decline: "Keep the game",
  )

  // If another tab has changed the game meanwhile, the page is back in the present.
  if is_agreed and @offers.playing_on { session.play_on_from(review.place) }
}

task play_for_computer {
  run while session.is_computers_turn and review.showing is :present
  restart on session.current, session.opponent

  (now, seed) = (copy session.current.now, session.new_seed())
  level = session.opponent.level else return

  // The pause lets the player watch their own move land.
  follows_capture = session.current.turns.last()?.captures.is_empty() == false
  await sleep(if follows_capture { 1800ms } else { 700ms })
  chosen = await worker.run(() => choose_move(now, level, seed)) else choose_move(now, level, seed)
  if chosen is some(move) { make_move(move) }
}
