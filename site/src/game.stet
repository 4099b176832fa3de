// A game is a calm starting position and the turns that have been taken since.
import ./factors { Recipe, is_recipe }
import ./position { Move, Position, Side, holds, recipe_held }
import ./spiral { Square }
import ./threats { is_calm, offers_no_capture }

pub data Capture { target: Square, factors: Recipe }
pub data Turn { side: Side, move: Move, captures: List<Capture> }

pub type Game {
  pub readonly start: Position,
  pub readonly turns: List<Turn>,
  pub readonly now: Position,
}
  claim @start.is_fresh()

  // Whichever side moved first, its move would take nothing.
  claim offers_no_capture(@start) and offers_no_capture(@start.passed())

  // The turns on record are legal, say what each took, and lead from the start to this position.
  claim position_after(@start, @turns) == @now

  // The captures on record are as many as the pieces that have left the board.
  claim every side: Side { tally(@turns, side) == @now.score(side) }

// Returns none if a turn is illegal, or isn't described as it happened.
pub spec fn position_after(start: Position, turns: [Turn]) -> Position? {
  last = turns.last() else return start
  follow(try position_after(start, turns[..turns.size - 1]), last)
}

pub spec fn follow(before: Position, turn: Turn) -> Position? {
  if not before.is_legal(turn.move) or turn != turn_for(before, turn.move) { return none }
  before.after(turn.move)
}

spec fn tally(turns: [Turn], side: Side) -> Int {
  turns.sum(turn => if turn.side == side { turn.captures.size } else { 0 })
}

// Returns none unless the pieces can be set out there with no capture available to either side.
pub fn Game.begin(azure: [Square], coral: [Square], opener: Side = :azure) -> Game? {
  claim if result is some(game) {
    game.start.is_set_out_on(azure, coral, opener) and game.turns.is_empty()
  }

  claim if Position.set_out(azure, coral, opener) is some(start) {
    (result is not none) == (offers_no_capture(start) and offers_no_capture(start.passed()))
  }

  start = try Position.set_out(azure, coral, opener)
  if not is_calm(start) or not is_calm(start.passed()) { return none }
  Game { start, turns: [], now: start }
}

// Returns false, and changes nothing, if the move is illegal.
pub fn Game.play(edit self, move: Move) -> Bool {
  claim result == old @now.is_legal(move)
  claim if result { @now == (old @now).after(move) } else { identical(self, old self) }
  claim if result {
    @start == old @start and @turns == old @turns + [turn_for(old @now, move)]
  }

  if not @now.is_legal(move) { return false }
  @turns.push(turn_for(@now, move))
  @now = @now.after(move)
  true
}

// The game as it was after this many turns.
pub fn Game.first_turns(self, count: Size) -> Game {
  claim result.start == @start and result.turns == @turns[..count]

  // So Undo brings back the very game that there was then, down to each piece's count of rests.
  claim every earlier: Game {
    if earlier.start == @start and earlier.turns == @turns[..count] { result == earlier }
  }

  var game = Game { start: @start, turns: [], now: @start }
  for at, turn in @turns[..count] {
    invariant game.start == @start and game.turns == @turns[..at]

    proof replays(@start, @turns, at)
    _ = game.play(turn.move)
  }

  game
}

// A game with no turns, from the same squares, that the other side opens.
pub fn Game.with_other_opener(self) -> Game {
  start = @start.passed()
  Game { start, turns: [], now: start }
}

pub fn Game.captures_by(self, side: Side) -> List<Capture> {
  claim result.size == @now.score(side)
  claim every turn in @turns {
    if turn.side == side {
      every capture in turn.captures { result.has(capture) }
    }
  }

  var captures = List<Capture>()
  for at, turn in @turns {
    invariant captures.size == tally(@turns[..at], side)

    if turn.side == side { captures.extend(turn.captures) }
  }

  captures
}

// Describes a legal move.
pub fn turn_for(now: Position, move: Move) -> Turn {
  require now.is_legal(move)
  claim result.side == now.turn and result.move == move

  // It names just the pieces that fall, once each, and a product that the mover then holds.
  claim result.captures.size == now.enemy.size - now.after(move).own.size
  claim every square: Square {
    result.captures.any(capture => capture.target == square)
      == (holds(now.enemy, square) and not holds(now.after(move).own, square))
  }

  claim every capture in result.captures {
    is_recipe(capture.factors, capture.target)
      and every factor in capture.factors { holds(now.after(move).enemy, factor) }
  }

  attackers = now.after(move).enemy
  captures = now.enemy.filter_map(
    piece => recipe_held(attackers, piece.square)
      .map(factors => Capture { target: piece.square, factors })
  )
  Turn { side: now.turn, move, captures }
}

// Each turn of a true record follows from the position that the earlier ones lead to.
pub proof fn replays(start: Position, turns: [Turn], at: Int) {
  require position_after(start, turns) is not none and 0 <= at < turns.size
  claim position_after(start, turns[..at]) is some(before) and follow(before, turns[at]) is not none

  if at < turns.size - 1 { replays(start, turns[..turns.size - 1], at) }
}
