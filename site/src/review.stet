// Which of the game's positions is shown. Nothing here changes the game.
import ./game { Game }
import ./session

// The game as it was at the position that's being looked back at.
var earlier: Game? = none

pub live is_looking_back = @earlier is not none
pub live shown = @earlier else session.current

// How many of the game's moves have been made at the position that's shown.
pub live place = @shown.turns.size

// Shows the position after this many moves.
pub fn go_to(count: Size) {
  is_past = count < session.current.turns.size
  @earlier = if is_past { some(session.current.first_turns(count)) } else { none }
}

pub fn go_to_latest() { go_to(session.current.turns.size) }

task follow_game {
  restart on session.current

  go_to_latest()
}
