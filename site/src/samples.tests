// The positions and games that the tests share.
import json
import random
import ./position { Move, Position, Side }
import ./saved_game { SavedGame }
import ./spiral { Square }

// Each move is written as the square that it leaves and the one that it lands on.
pub type Moves = List<(Square, Square)>

pub fn set_out(azure: [Square], coral: [Square], opener: Side = :azure) -> Position {
  Position.set_out(azure, coral, opener) else panic("the test's position is unsound")
}

pub fn move(from: Square, to: Square) -> Move { Move { from, to } }

pub fn after_moves(start: Position, moves: [(Square, Square)]) -> Position {
  var now = copy start
  for (from, to) in moves { now = now.after(move(from, to)) }
  now
}

pub const first_start = set_out([74, 80, 24, 76, 44], [58, 64, 16, 60, 32])

pub fn first_game_after(moves: [(Square, Square)]) -> Position { after_moves(first_start, moves) }

// How `steps.armies` reads the first game before any move.
pub const first_armies = "74 80 24 76 44 against 58 64 16 60 32"

// The text that the page would save after these moves.
pub fn save_of(moves: [(Square, Square)], start: Position = first_start) -> Text {
  (azure, coral) =
    (start.army(:azure).map(it => it.square), start.army(:coral).map(it => it.square))
  json.encode(SavedGame { azure, coral, moves, opener: start.turn })
}

// A save from before there was a choice of first move. Writing the same game again changes its
// text.
pub fn old_save_of(moves: [(Square, Square)], start: Position = first_start) -> Text {
  rest = save_of(moves, start: start).strip_suffix(`,"opener":"azure"}`)
  (rest else panic("Azure opened every such game")) + "}"
}

// A game that's dealt now could start here, with either side to move.
pub const fair_start = set_out([26, 42, 46, 74, 81], [38, 30, 34, 58, 65])

// If Azure steps from 72 to 73, and Coral follows onto 72, that piece has no way out of shelter.
pub const cramped_start = set_out([72, 74, 75, 76, 77], [21, 71, 63, 65, 69])

// The moves below are from the first game.

// Azure takes 60 with 6 × 10 and 16 with 2 × 8, and then lands on 4 to take both 32 and 64.
pub const quick_win: Moves = [
  (24, 6), (58, 57), (44, 8), (57, 58), (76, 10), (58, 57), (10, 2), (57, 58), (6, 4),
]

// Azure passes up a capture and then a win, before winning in the same way.
pub const slow_win: Moves = [
  (24, 6), (58, 57), (44, 8), (57, 58), (76, 10), (58, 57), (74, 75), (57, 58), (10, 2), (58, 57),
  (75, 74), (57, 58), (6, 4),
]

// Azure's piece on 73 is then due out next turn. After 76 → 77, Coral's 56 → 74 shuts it in.
pub const near_trap: Moves = [(74, 73), (32, 72), (44, 43), (58, 56)]

// These leave Azure on 74, 80, 4, 76 and 2, and Coral on 58, 64, 16, 60 and 12.
pub const melee: Moves = [(24, 6), (32, 31), (44, 2), (31, 3), (6, 4), (3, 12)]

// A position from the middle of a random game. Low squares are favored, since captures need them.
// Only one piece a side starts in shelter, because two would be due out together and jam the game.
pub fn random_position(seed: Int) -> Position {
  var rng = random.new(seed)
  loop {
    places: List<Square> = List.filled_by(10, i => 1 + rng.below(if i % 5 == 0 { 12 } else { 60 }))
    var now = Position.set_out(places[..5], places[5..]) else continue
    if [now.own, now.enemy].any(army => army.count(piece => piece.rested > 0) > 1) { continue }
    for _ in 0..rng.below(8) {
      moves = now.moves()
      now = now.after(rng.sample(moves, min(6, moves.size)).min_by(it => it.to) else break)
    }

    return now
  }
}
