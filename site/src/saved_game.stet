// What the browser keeps of a game. It's replayed through the rules when it's read, so that nothing
// in storage can put the board in a state that they forbid.
import json { Json }
import ./game { Game, follow, replays }
import ./position { Move, Side }
import ./spiral { Square }

pub data SavedGame is Json {
  azure: List<Square>,
  coral: List<Square>,
  moves: List<(Square, Square)>,

  // Azure opened every game that was saved without this field.
  opener: Side = :azure,
}

spec fn SavedGame.records(self, game: Game) -> Bool {
  game.start.is_set_out_on(@azure, @coral, @opener)
    and @moves.size == game.turns.size
    and every i, turn in game.turns { @moves[i] == (turn.move.from, turn.move.to) }
}

pub fn SavedGame.of(game: Game) -> SavedGame {
  claim result.records(game)

  SavedGame {
    azure: game.start.army(:azure).map(piece => piece.square),
    coral: game.start.army(:coral).map(piece => piece.square),
    moves: game.turns.map(turn => (turn.move.from, turn.move.to)),
    opener: game.start.turn,
  }
}

// Returns none if the start is one that the rules forbid, and stops at the first illegal move.
pub fn SavedGame.replay(self) -> Game? {
  claim every original: Game {
    if @records(original) { result == original }
  }

  var game = try Game.begin(@azure, @coral, @opener)
  for at, (from, to) in @moves {
    invariant every original: Game {
      if @records(original) {
        game.start == original.start and game.turns == original.turns[..at]
      }
    }

    prove every original: Game {
      if @records(original) { follow(game.now, original.turns[at]) is not none }
    } by {
      replays(original.start, original.turns, at)
    }

    if not game.play(Move { from, to }) { break }
  }

  game
}

// Any game comes back from its save with the same start, turns and position.
pub proof fn reads_back(game: Game) { claim SavedGame.of(game).replay() == game }
