// The game that's being played, and the computer's part in it.
import worker
import ./computer { Level, choose_move }
import ./game { deal }
import ./position { Move }

// Who plays Coral.
pub table Opponent | title: Str         | level: Level? {
  pupil            | "Pupil (easy)"     | :pupil
  scholar          | "Scholar (fair)"   | :scholar
  professor        | "Professor (hard)" | :professor
  friend           | "A friend"         | none
}

pub var current = deal(4)
pub var opponent = Opponent.pupil

pub live outcome = @current.now.outcome()

pub live is_computers_turn =
  @opponent != :friend and @current.now.turn == :coral and @outcome is none

pub fn play(move: Move) { _ = @current.play(move) }
pub fn choose_opponent(choice: Opponent) { @opponent = choice }
pub fn start_again() { @current = deal(new_seed()) }

// Against the computer this takes back its reply too, or it would just play again.
pub fn undo() {
  last = @current.turns.find_last_where(turn => @opponent == :friend or turn.side == :azure)
  @current = @current.first_turns(last else return)
}

task reply {
  run while @is_computers_turn
  restart on @current, @opponent

  (now, seed) = (copy @current.now, new_seed())
  level = @opponent.level else return

  // The pause lets the player watch their own move land.
  await sleep(if @current.turns.last()?.captures.is_empty() == false { 1800ms } else { 700ms })
  chosen = await worker.run(() => choose_move(now, level, seed)) else choose_move(now, level, seed)
  if chosen is some(move) { play(move) }
}

fn new_seed() -> Int { Random.below(1 << 30) }
