import random
import ./model { plain_grade, plain_moves }
import ./samples {
  after_moves, first_game_after, first_start, move, near_trap, quick_win, random_position, set_out,
  slow_win,
}

fn grades_in(now: Position) -> List<Grade> { now.moves().map(it => grade_of(now, it)) }

test "a move wins or loses by captures, or by a trap" {
  expect grade_of(first_game_after(quick_win[..8]), move(6, 4)) == :wins
  expect grade_of(first_game_after(quick_win[..7]), move(57, 58)) == :loses
  expect grade_of(first_game_after(near_trap), move(76, 77)) == :loses
  expect grade_of(first_game_after(near_trap + [(76, 77)]), move(56, 74)) == :wins
}

test "a move gains by taking a piece safely, or by forcing a capture" {
  expect grade_of(first_game_after(quick_win[..6]), move(10, 2)) == :gains
  now = first_game_after(quick_win[..2])
  expect not takes_a_piece(now, move(44, 8)) and grade_of(now, move(44, 8)) == :gains
}

test "a move gives if a reply forces a capture, though none takes a piece" {
  expect is_calm(first_game_after([(74, 73)]))
  expect grade_of(first_start, move(74, 73)) == :gives
}

fn before_exchange() -> Position {
  start = set_out([76, 50, 78, 48, 24], [60, 66, 62, 36, 16])
  after_moves(start, [(50, 2), (66, 8), (78, 20), (16, 4)])
}

test "an exchange holds" {
  now = before_exchange()
  expect takes_a_piece(now, move(2, 3)) and not is_calm(now.after(move(2, 3)))
  expect grade_of(now, move(2, 3)) == :holds
}

test "every move may give, or lose" {
  expect grades_in(first_game_after(quick_win[..3])) == List.filled(42, Grade.gives)
  expect grades_in(first_game_after(slow_win[..9])) == List.filled(19, Grade.loses)
}

test "grades agree with the plain rules in random positions" {
  set_time_limit(120s)
  var rng = random.new(1)
  for seed in 0..30 {
    now = random_position(seed)
    moves = plain_moves(now)
    for made in rng.sample(moves, min(3, moves.size)) + moves.filter(it => it.to <= 4) {
      expect grade_of(now, made) == plain_grade(now, made)
    }
  }
}

// Random play seldom offers a win or a loss.
test "grades agree with the plain rules in two positions that have all five between them" {
  set_time_limit(120s)
  var seen = Set<Grade>()
  for now in [first_game_after(slow_win[..10]), before_exchange()] {
    for made in plain_moves(now) {
      expect grade_of(now, made) == plain_grade(now, made)
      seen.add(grade_of(now, made))
    }
  }

  expect seen.size == 5
}
