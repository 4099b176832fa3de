// What the page is showing: the game as it stands, or something from its past. Nothing here changes
// the game, and commands.stet says what the player may do in each case.
import ./game { Game, Turn, turn_for }
import ./hand
import ./judgment
import ./position { Move }
import ./session
import ./slips { Fault, Slip, fault_of, refutation }

// Each case but the present has its own copy of the game, which ends at the position that's shown.
pub type Showing = present | earlier(Game) | exercise(Exercise) | trial(Trial)

// The position before a slip, where the player looks for a better move.
pub data Exercise { slip: Slip, game: Game, shows_best_moves: Bool }

// The position after a move that was tried in an exercise. A best move has no fault.
pub data Trial { slip: Slip, game: Game, move: Move, fault: Fault?, reply: Turn? }

pub var showing = Showing.present

pub live shown = match @showing {
  :present => session.current
  :earlier(game) => game
  :exercise(exercise) => exercise.game
  :trial(trial) => trial.game
}

// The slip that the player is looking to better, whether or not they've tried a move.
pub live slip: Slip? = match @showing {
  :present | :earlier(_) => none
  :exercise(exercise) => exercise.slip
  :trial(trial) => trial.slip
}

pub live next_slip: Slip? = judgment.found?.first_where(it => it.number > @place + 1)

// How many of the real game's moves led to what's shown.
pub live place: Size = if @slip is some(slip) { slip.number - 1 } else { @shown.turns.size }

// Whether `go_to(count)` would show just what's showing. An exercise is none of the game's steps.
pub fn is_at_step(count: Size) -> Bool { @slip is none and @place == count }

// Shows the position after this many moves.
pub fn go_to(count: Size) {
  claim never uses Storage

  is_past = count < session.current.turns.size
  @showing = if is_past { :earlier(session.current.first_turns(count)) } else { :present }
}

pub fn go_to_latest() { go_to(session.current.turns.size) }

pub fn pose(slip: Slip, shows_best_moves: Bool = false) {
  claim never uses Storage

  game = session.current.first_turns(slip.number - 1)
  @showing = :exercise(Exercise { slip, game, shows_best_moves })
  hand.clear()
}

pub fn try_move(exercise: Exercise, move: Move) {
  claim never uses Storage

  before = exercise.game.now
  var game = copy exercise.game
  if not game.play(move) { return }
  reply = refutation(before, move).map(it => turn_for(game.now, it))
  @showing = :trial(Trial { slip: exercise.slip, game, move, fault: fault_of(before, move), reply })
}

task follow_game {
  restart on session.current

  go_to_latest()
}
