import ./model { squares }
import ./samples { after_moves, move, random_position, set_out }

test "a piece slides diagonally until it's blocked, or steps one square sideways" {
  start = set_out([10, 74, 75, 76, 77], [36, 62, 63, 65, 69])
  reached = start.moves().filter(it => it.from == 10).map(it => it.to).sorted()
  expect reached == [2, 4, 9, 11, 16, 24, 25, 26, 27, 28, 46, 50, 54]
  expect start.refusal(move(10, 64)) == :out_of_reach
  expect start.refusal(move(36, 16)) == :not_your_piece
}

test "an enemy falls to an exact product, and not to a multiple or a near miss" {
  now = set_out([6, 16, 74, 75, 76], [24, 48, 12, 26, 69]).after(move(16, 4))
  expect squares(now.army(:coral)) == [48, 12, 26, 69]
  expect (now.score(:azure), now.score(:coral), now.turn) == (1, 0, :coral)
}

test "one piece on 6 doesn't take 36" {
  expect set_out([20, 73, 74, 75, 76], [36, 62, 63, 65, 69]).after(move(20, 6)).score(:azure) == 0
}

test "one move can take several pieces, and the third capture ends the game" {
  now = set_out([2, 6, 16, 75, 76], [8, 24, 48, 65, 69]).after(move(16, 4))
  expect now.outcome() == :won(:azure)
  expect now.refusal(move(65, 64)) == :game_over
}

test "a piece may pass over a square that the enemy besieges, but can't stop there" {
  start = set_out([10, 74, 75, 76, 77], [4, 6, 63, 65, 69])
  expect start.refusal(move(10, 24)) == :besieged
  expect start.is_legal(move(10, 46))
}

test "after three turns in shelter a piece must leave, even if it has hopped between primes" {
  start = set_out([10, 74, 75, 76, 77], [60, 62, 63, 65, 69])
  now = after_moves(start, [(10, 11), (69, 70), (11, 3), (70, 69), (77, 78), (69, 70)])
  expect now.moves().map(it => (it.from, it.to)).sorted()
    == [(3, 12), (3, 14), (3, 15), (3, 21), (3, 27), (3, 35), (3, 51), (3, 57)]
  expect now.refusal(move(78, 77)) == :must_leave_shelter(3)
  expect now.refusal(move(3, 13)) == :must_leave_shelter(3)
  expect after_moves(now, [(3, 12), (70, 69)]).is_legal(move(12, 3))
}

test "1, 4, 9, 25 and 49 have the same time limit as a prime" {
  (door, shelter): (Square, Square) = each((8, 1), (15, 4), (10, 9), (24, 25), (48, 49))
  start = set_out([door, 74, 75, 76, 77], [60, 62, 63, 65, 69])
  second = after_moves(start, [(door, shelter), (69, 70), (77, 78), (70, 69)])
  expect second.is_legal(move(78, 77))
  third = after_moves(second, [(78, 77), (69, 70)])
  expect third.refusal(move(77, 78)) == :must_leave_shelter(shelter)
  expect third.is_legal(move(shelter, door))
}

test "a piece that must leave and can't loses the game, but isn't taken" {
  start = set_out([72, 74, 75, 76, 77], [21, 70, 63, 65, 69])
  now = after_moves(start, [(72, 73), (70, 71), (77, 78), (71, 72), (78, 77), (69, 70)])
  expect now.outcome() == :won_by_trap(:coral) and holds(now.own, 73)
}

test "pieces can't be set out on one square, under siege, or too few" {
  coral: List<Square> = [24, 62, 63, 65, 69]
  expect Position.set_out([10, 10, 75, 76, 77], coral) is none
  expect Position.set_out([24, 74, 75, 76, 77], coral) is none
  expect Position.set_out([4, 6, 75, 76, 77], coral) is none
  expect Position.set_out([75, 76, 77], coral) is none
}

test "moves and captures agree with the plain rules" (seed: u32) {
  now = random_position(seed)
  expect now.moves().sorted_by(it => (it.from, it.to)) == model.plain_moves(now)
  for made in now.moves() {
    attackers = model.squares_after(now, made)
    left = now.enemy.filter(piece => model.groups_making(piece.square, attackers).is_empty())
    expect now.after(made).own == left
  }
}
