// Deals new games, and keeps them fair whichever side is given the first move.
import random
import ./factors { is_shelter, recipes }
import ./game { Game }
import ./position { Move, Position, Side, army_size }
import ./spiral { Point, Square, last_square, point_of, square_at }
import ./threats { must_allow_capture }

// Deals Azure five squares in the south, and Coral the five that face them across the middle. The
// numbers differ, so a deal is only kept if there are as many ways to take one army as the other,
// give or take one.
pub fn deal(seed: Int, opener: Side = :azure) -> Game {
  claim result.turns.is_empty() and result.start.turn == opener

  // The other side may yet be given the first move.
  claim is_fair(result.start) and is_fair(result.start.passed())

  var rng = random.new(seed)
  loop {
    azure = rng.sample(southern_camp, army_size)
    coral = azure.map(opposite)
    if (exposure(azure) - exposure(coral)).abs() > 1 { continue }
    game = Game.begin(azure, coral, opener) else continue
    if not can_make_capture_certain(game.start)
        and not can_make_capture_certain(game.start.passed()) {
      return game
    }
  }
}

// Gives a side the first move, if that's still to be made. If it could then make a capture certain,
// a new game is dealt from the seed.
pub fn with_opener(game: Game, side: Side, seed: Int) -> Game {
  claim if not game.turns.is_empty() or side == game.start.turn { result == game }
  claim if game.turns.is_empty() { result.turns.is_empty() and result.now.turn == side }

  // The pieces stay wherever that's fair, and nobody is handed a certain capture.
  claim if is_fair(game.start.with_turn(side)) {
    every either: Side { result.now.army(either) == game.now.army(either) }
  }

  claim result == game or is_fair(result.start)

  if not game.turns.is_empty() or side == game.start.turn { return game }
  turned = game.with_other_opener()
  if can_make_capture_certain(turned.start) { deal(seed, side) } else { turned }
}

// Whatever the first move is, the other side can keep all of its pieces through the next turn.
spec fn is_fair(start: Position) -> Bool {
  every move: Move {
    if start.is_legal(move) { not must_allow_capture(start.after(move)) }
  }
}

// Some move leaves a capture after every reply. That's wider than `forces_capture` in forks.stet,
// since it counts even if a reply takes a piece first. Game.begin doesn't ask this, since puzzles
// and saved games may start with such a move.
fn can_make_capture_certain(start: Position) -> Bool {
  start.moves().any(move => must_allow_capture(start.after(move)))
}

// Three rows would give only 136 deals, and four give 539.
const southern_camp = find_southern_camp()

fn find_southern_camp() -> List<Square> {
  var camp = List<Square>()
  for square in 1..=last_square {
    if point_of(square).y >= 1 and not is_shelter(square) and not is_shelter(opposite(square)) {
      camp.push(square)
    }
  }

  camp
}

fn opposite(square: Square) -> Square {
  point = point_of(square)
  square_at(Point { x: -point.x, y: -point.y }) else panic("the board is symmetric")
}

fn exposure(army: [Square]) -> Int { army.sum(square => recipes(square).size) }
