// Which of the game's positions is shown, and any move that's tried there. Nothing here changes the
// game.
import ./attention
import ./game { Game, Turn, turn_for }
import ./judgment
import ./position { Move }
import ./session
import ./slips { Fault, Slip, fault_of, refutation }

// A move that was tried in place of a slip. `game` is a copy that ends with it.
pub data Trial { game: Game, move: Move, fault: Fault?, reply: Turn? }

pub type Progress = searching | revealed | tried(Trial)
pub data Exercise { slip: Slip, progress: Progress }

// The game as it was at the position that's being looked back at.
var earlier: Game? = none

pub var exercise: Exercise? = none

pub live is_looking_back = @earlier is not none
pub live trial: Trial? = if @exercise?.progress is some(:tried(it)) { some(it) } else { none }
pub live shown = @trial?.game else @earlier else session.current

// How many of the real game's moves led to the position that's shown.
pub live place = @earlier?.turns.size else session.current.turns.size

pub live next_slip: Slip? = judgment.found?.first_where(slip => slip.number > @place + 1)

// Shows the position after this many moves.
pub fn go_to(count: Size) {
  claim never uses Storage

  is_past = count < session.current.turns.size
  @earlier = if is_past { some(session.current.first_turns(count)) } else { none }
  @exercise = none
}

pub fn go_to_latest() { go_to(session.current.turns.size) }

pub fn pose(slip: Slip, progress: Progress = :searching) {
  claim never uses Storage

  go_to(slip.number - 1)
  @exercise = Exercise { slip, progress }
  attention.clear()
}

pub fn try_move(move: Move) {
  claim never uses Storage

  slip = copy (@exercise?.slip else return)
  var game = copy @shown
  before = copy game.now
  if not game.play(move) { return }
  reply = refutation(before, move).map(it => turn_for(game.now, it))
  made = Trial { game, move, fault: fault_of(before, move), reply }
  @exercise = Exercise { slip, progress: :tried(made) }
}

task follow_game {
  restart on session.current

  go_to_latest()
}
