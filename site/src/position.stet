// Where the pieces stand, which moves are legal, and what a move does.
import json { Json }
import ./factors { Recipe, is_prime, is_recipe, is_shelter, recipes }
import ./spiral { Square, crosses, is_beside, is_diagonal, rays }

pub const army_size = 5
pub const captures_to_win = 3

// A piece may end this many of its side's turns in a row on shelters.
pub const longest_rest = 3

pub table Side | title: Str {
  azure        | "Azure"
  coral        | "Coral"
}

pub Side is Json

pub fn Side.other(self) -> Side {
  if self == :azure { :coral } else { :azure }
}

// A piece is known by the square that it began on. `rested` counts the turns in a row that it has
// ended on shelters, so hopping from one prime to another buys it no time.
pub data Piece { key home: Square, square: Square, rested: Int }

pub data Move { from: Square, to: Square }

// A side wins by three captures, or by leaving the other with no legal move.
pub type Outcome = won(Side) | won_by_trap(Side)

pub type Refusal = game_over | not_your_piece | must_leave_shelter(Square) | out_of_reach | besieged

// `own` are the pieces of the side whose turn it is.
pub type Position {
  pub readonly turn: Side,
  pub readonly own: List<Piece>,
  pub readonly enemy: List<Piece>,
}
  claim is_orderly(@own) and is_orderly(@enemy)
  claim stands_clear(@own, @enemy)
  claim stands_clear(@enemy, @own)
  claim rests_just_in_shelter(@own) and rests_just_in_shelter(@enemy)
  claim @own.size <= 5 and @enemy.size <= 5

  // Both sides can't have lost.
  claim @own.size > 2 or @enemy.size > 2

spec fn rests_just_in_shelter(army: [Piece]) -> Bool {
  every piece in army { (piece.rested > 0) == is_shelter(piece.square) }
}

// Each piece has a square to itself, and none has overstayed in a shelter.
fn is_orderly(army: [Piece]) -> Bool {
  claim result == every i, piece in army {
    0 <= piece.rested <= 3 and every earlier in 0..i { army[earlier].square != piece.square }
  }

  for i, piece in army {
    if holds(army[..i], piece.square) or not (0 <= piece.rested <= longest_rest) { return false }
  }

  true
}

// No piece is on a square that the foes hold or besiege.
fn stands_clear(army: [Piece], foes: [Piece]) -> Bool {
  claim result == every piece in army {
    not besieges(foes, piece.square) and every foe in foes { foe.square != piece.square }
  }

  army.all(piece => not holds(foes, piece.square) and not besieges(foes, piece.square))
}

pub fn holds(army: [Piece], square: Square) -> Bool {
  claim result == any piece in army { piece.square == square }

  army.any(piece => piece.square == square)
}

// Whether the numbers under two or more of the army's pieces multiply to the target.
pub fn besieges(army: [Piece], target: Square) -> Bool {
  claim result == any factors: Recipe {
    is_recipe(factors, target) and factors.all(factor => holds(army, factor))
  }

  recipes(target).any(recipe => recipe.all(factor => holds(army, factor)))
}

// A product by which the army besieges the target. If there are several, it has the fewest factors.
pub fn recipe_held(army: [Piece], target: Square) -> Recipe? {
  claim (result is not none) == besieges(army, target)
  claim if result is some(factors) {
    is_recipe(factors, target) and factors.all(it => holds(army, it))
  }

  recipes(target).first_where(recipe => recipe.all(factor => holds(army, factor)))
}

// Sets out the pieces with the opener to move. Returns none if two share a square, or one is
// besieged.
pub fn Position.set_out(azure: [Square], coral: [Square], opener: Side = :azure) -> Position? {
  claim if result is some(start) { start.is_set_out_on(azure, coral, opener) }

  // Only an unsound start is refused.
  claim every start: Position {
    if start.is_set_out_on(azure, coral, opener) { result == start }
  }

  (own, enemy) = (azure.map(new_piece), coral.map(new_piece))
  if own.size != army_size or enemy.size != army_size { return none }
  if not is_orderly(own) or not is_orderly(enemy) { return none }
  if not stands_clear(own, enemy) or not stands_clear(enemy, own) { return none }
  Position { turn: :azure, own, enemy }.with_turn(opener)
}

// Each side has five pieces, and all of them are as they were put down.
pub spec fn Position.is_fresh(self) -> Bool { is_fresh_army(@own) and is_fresh_army(@enemy) }

pub spec fn Position.is_set_out_on(self, azure: [Square], coral: [Square], opener: Side) -> Bool {
  @is_fresh()
    and @turn == opener
    and @army(:azure).map(piece => piece.square) == azure
    and @army(:coral).map(piece => piece.square) == coral
}

spec fn is_fresh_army(army: [Piece]) -> Bool {
  army.size == 5 and every piece in army { piece.home == piece.square and piece.rested <= 1 }
}

fn new_piece(square: Square) -> Piece {
  Piece { home: square, square, rested: if is_shelter(square) { 1 } else { 0 } }
}

pub fn Position.army(self, side: Side) -> [Piece] {
  claim if side == @turn { result == @own } else { result == @enemy }

  if side == @turn { @own } else { @enemy }
}

pub fn Position.score(self, side: Side) -> Int {
  claim result == 5 - (if side == @turn { @enemy.size } else { @own.size })

  army_size - @army(side.other()).size
}

fn Position.winner_by_captures(self) -> Side? {
  claim match result {
    some(side) => @army(side.other()).size <= 2
    none => @own.size > 2 and @enemy.size > 2
  }

  claim every side: Side { (result == side) == (@score(side) >= 3) }

  Side.all.first_where(side => @score(side) >= captures_to_win)
}

// Nobody has three captures, and yet the side to move has no legal move.
pub spec fn Position.is_trapped(self) -> Bool {
  @own.size > 2 and @enemy.size > 2 and every move: Move { not @is_legal(move) }
}

// Returns none while the game goes on.
pub fn Position.outcome(self) -> Outcome? {
  claim every side: Side { (result == :won(side)) == (@score(side) >= 3) }
  claim every side: Side {
    (result == :won_by_trap(side)) == (side != @turn and @is_trapped())
  }

  claim (result is none) == any move: Move { @is_legal(move) }

  if @winner_by_captures() is some(side) { return :won(side) }
  if @has_legal_move() { none } else { :won_by_trap(@turn.other()) }
}

pub fn Position.winner(self) -> Side? {
  // No game ends without a winner. Short of three captures, that's the side that isn't stuck.
  claim (result is none) == any move: Move { @is_legal(move) }
  claim if result is some(side) { @score(side) >= 3 or (side != @turn and @score(@turn) < 3) }

  match try @outcome() {
    :won(side) | :won_by_trap(side) => side
  }
}

// The computer asks this of every position that it searches, so it stops at the first move.
fn Position.has_legal_move(self) -> Bool {
  claim result == any move: Move { @is_legal(move) }

  @own.any(piece => moves_on_empty_board(piece.square).any(move => @is_legal(move)))
}

pub fn Position.is_vacant(self, square: Square) -> Bool {
  not holds(@own, square) and not holds(@enemy, square)
}

// The move is one step sideways, or a slide along a diagonal that passes over no piece.
spec fn Position.is_step_or_slide(self, move: Move) -> Bool {
  (is_beside(move.from, move.to) or is_diagonal(move.from, move.to)) and every square: Square {
    if crosses(move.from, move.to, square) { not holds(@own, square) and not holds(@enemy, square) }
  }
}

// The piece has had its three turns in shelter, and the move doesn't bring it out.
spec fn overstays(piece: Piece, move: Move) -> Bool {
  piece.rested == 3 and (piece.square != move.from or is_shelter(move.to))
}

fn Position.has_clear_path(self, move: Move) -> Bool {
  claim result == @is_step_or_slide(move)

  rays(move.from)
    .any(ray => ray.find(move.to) is some(end) and ray[..end].all(square => @is_vacant(square)))
}

// Says why a move can't be made, or returns none if it can.
pub fn Position.refusal(self, move: Move) -> Refusal? {
  // The reason that the player is given is true.
  claim match result {
    some(:game_over) => @own.size <= 2 or @enemy.size <= 2
    some(:not_your_piece) => not holds(@own, move.from)
    some(:out_of_reach) => not @is_vacant(move.to) or not @is_step_or_slide(move)
    some(:must_leave_shelter(square)) => any piece in @own {
      piece.square == square and overstays(piece, move)
    }
    some(:besieged) => besieges(@enemy, move.to)
    none => true
  }

  if @winner_by_captures() is not none { return :game_over }
  if not holds(@own, move.from) { return :not_your_piece }
  if not @is_vacant(move.to) or not @has_clear_path(move) { return :out_of_reach }
  if @own.first_where(piece => piece.after(move).rested > longest_rest) is some(late) {
    return :must_leave_shelter(late.square)
  }

  if besieges(@enemy, move.to) { :besieged } else { none }
}

pub fn Position.is_legal(self, move: Move) -> Bool {
  claim result
    == (@own.size > 2
      and @enemy.size > 2
      and holds(@own, move.from)
      and not holds(@own, move.to)
      and not holds(@enemy, move.to)
      and @is_step_or_slide(move)
      and not besieges(@enemy, move.to)
      and every piece in @own { not overstays(piece, move) })

  @refusal(move) is none
}

pub fn Position.moves(self) -> List<Move> {
  claim every move: Move { result.has(move) == @is_legal(move) }

  candidates = @own.flat_map(piece => moves_on_empty_board(piece.square))

  // Other pieces can only rule a move out.
  prove every move: Move {
    if @is_legal(move) {
      moves_on_empty_board(move.from).has(move) and candidates.has(move)
    }
  }

  candidates.filter(move => @is_legal(move))
}

fn moves_on_empty_board(from: Square) -> List<Move> {
  claim every move: Move {
    if move.from == from and (is_beside(from, move.to) or is_diagonal(from, move.to)) {
      result.has(move)
    }
  }

  rays(from).flat_map(ray => ray.map(to => Move { from, to }))
}

fn Piece.after(self, move: Move) -> Piece {
  square = if @square == move.from { move.to } else { @square }
  Piece { home: @home, square, rested: if is_shelter(square) { @rested + 1 } else { 0 } }
}

// Makes a move and removes every enemy that it besieges. The turn passes, so the pieces that moved
// are the result's `enemy`.
pub fn Position.after(self, move: Move) -> Position {
  require @is_legal(move)
  claim result.turn != @turn and result.enemy.size == @own.size
  claim every square: Square {
    holds(result.enemy, square)
      == (square == move.to or (square != move.from and holds(@own, square)))
  }

  // An enemy falls exactly when different attackers multiply to its number.
  claim every piece in @enemy {
    result.own.has(piece) != besieges(result.enemy, piece.square)
  }

  claim every piece in result.own { @enemy.has(piece) }

  // A piece on a prime is never taken, but each turn there uses up some of its rest.
  claim every piece in @enemy {
    if is_prime(piece.square) { result.own.has(piece) }
  }

  claim every i, piece in result.enemy {
    if is_prime(piece.square) { @own[i].rested < piece.rested <= 3 }
  }

  // Only the one piece moves. Every kind of shelter uses up one turn of rest, even for a piece that
  // has hopped there from another, and only an ordinary square starts the count again.
  claim every i, piece in result.enemy {
    piece.home == @own[i].home
      and piece.square == (if @own[i].square == move.from { move.to } else { @own[i].square })
  }

  claim every i, piece in result.enemy {
    if is_prime(piece.square) or piece.square is 1 | 4 | 9 | 25 | 49 {
      piece.rested == @own[i].rested + 1 and piece.rested <= 3
    } else {
      piece.rested == 0
    }
  }

  moved = @own.map(piece => piece.after(move))
  survivors = @enemy.filter(piece => not besieges(moved, piece.square))

  // Losing pieces never gives a side a new product.
  prove every square: Square {
    if holds(survivors, square) { holds(@enemy, square) }
  }

  prove every square: Square {
    if besieges(survivors, square) { besieges(@enemy, square) }
  }

  Position { turn: @turn.other(), own: survivors, enemy: moved }
}

// The same board with the other side to move. Nobody may pass, but this shows what's threatened.
pub fn Position.passed(self) -> Position {
  claim result.turn != @turn and result.own == @enemy and result.enemy == @own

  Position { turn: @turn.other(), own: @enemy, enemy: @own }
}

pub fn Position.with_turn(self, side: Side) -> Position {
  claim result.turn == side and result.own == @army(side) and result.enemy == @army(side.other())
  claim every either: Side { result.army(either) == @army(either) }

  if side == @turn { self } else { @passed() }
}
