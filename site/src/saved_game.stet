// What the browser keeps of a game. It's replayed through the rules when it's read, so that nothing
// in storage can put the board in a state that they forbid.
import json { Json }
import ./game { Game }
import ./position { Move }
import ./spiral { Square }

pub data SavedGame is Json {
  azure: List<Square>,
  coral: List<Square>,
  moves: List<(Square, Square)>,
}

pub fn SavedGame.of(game: Game) -> SavedGame {
  SavedGame {
    azure: game.start.army(:azure).map(piece => piece.square),
    coral: game.start.army(:coral).map(piece => piece.square),
    moves: game.turns.map(turn => (turn.move.from, turn.move.to)),
  }
}

// Returns none if the start is one that the rules forbid, and stops at the first illegal move.
pub fn SavedGame.replay(self) -> Game? {
  var game = try Game.begin(@azure, @coral)
  for (from, to) in @moves {
    if not game.play(Move { from, to }) { break }
  }

  game
}
