// The game that's being played and the player's choices, which the browser keeps.
import storage
import ./computer { Level }
import ./dealing { deal, with_opener }
import ./game { Game }
import ./position { Move, Position, Side }
import ./saved_game { SavedGame }

// Who plays Coral.
pub table Opponent | title: Str         | level: Level? {
  pupil            | "Pupil (easy)"     | :pupil
  scholar          | "Scholar (fair)"   | :scholar
  professor        | "Professor (hard)" | :professor
  friend           | "A friend"         | none
}

// Everyone's first game is the same, and has the armies close enough for an early fight.
const first_game =
  Game.begin([74, 80, 24, 76, 44], [58, 64, 16, 60, 32]) else panic("it offers no capture")

live saved_game = storage.slot("game", SavedGame.of(first_game))
live saved_opponent = storage.slot<Text>("opponent", "pupil")
live saved_opener = storage.slot("opener", Side.azure)
live saved_hints = storage.slot("hints", true)

pub live current = @saved_game.value.replay() else first_game
pub live opponent = Opponent.from_name(@saved_opponent.value) else :pupil

// The side that's to open the next game. The current one may have been opened by the other.
pub live opener = @saved_opener.value

pub live shows_hints = @saved_hints.value
pub live outcome = @current.now.outcome()

pub live is_computers_turn =
  @opponent != :friend and @current.now.turn == :coral and @outcome is none

// Where the last turn that wasn't the computer's comes in the game.
live players_last_turn =
  @current.turns.find_last_where(turn => @opponent == :friend or turn.side == :azure)

pub live has_player_moved = @players_last_turn is not none

// The start that was dealt because the chosen side could have made a capture certain in the one
// before.
var replacement: Position? = none

pub live was_dealt_again = @replacement == @current.start and not @has_player_moved

pub fn play(move: Move) {
  var game = copy @current
  if game.play(move) { keep(game) }
}

pub fn choose_opponent(choice: Opponent) { @saved_opponent.set(choice.name) }
pub fn remember_opener(side: Side) { @saved_opener.set(side) }
pub fn set_hints(is_on: Bool) { @saved_hints.set(is_on) }
pub fn start_again() { keep(deal(new_seed(), @opener)) }

// A game that has a move stays as it is.
pub fn give_first_move(side: Side) {
  game = with_opener(@current, side, new_seed())
  @replacement = if game.start == @current.start.with_turn(game.start.turn) {
    none
  } else {
    some(game.start)
  }

  keep(game)
}

// Against the computer this takes back its reply too, or it would just play again.
pub fn undo() { keep(@current.first_turns(@players_last_turn else return)) }

// Drops the moves that came after this many.
pub fn play_on_from(count: Size) { keep(@current.first_turns(count)) }

// A tab that's frozen misses what the others save. If the game has gone on without this one, its
// change is dropped, and it catches up instead.
fn keep(game: Game) {
  shown = copy @saved_game.value
  @saved_game.change(saved => if saved == shown { saved = SavedGame.of(game) })
}

pub fn new_seed() -> Int { Random.below(1 << 30) }
