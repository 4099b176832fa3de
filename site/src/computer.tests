import ./position { Outcome }
import ./samples { after_moves, first_game_after, move, near_trap, random_position, set_out }

fn play_match(azure: Level, coral: Level, seed: Int) -> Outcome? {
  var now = set_out([80, 26, 50, 42, 44], [64, 38, 66, 30, 32])
  for turn in 0..200 {
    level = if now.turn == :azure { azure } else { coral }
    now = now.after(choose_move(now, level, seed + turn) else break)
  }

  now.outcome()
}

test "it finds a legal move whenever there is one" (seed: u32) {
  now = random_position(seed)
  chosen = choose_move(now, each(Level.pupil, Level.scholar), seed)
  expect (chosen is none) == now.moves().is_empty()
  if chosen is some(made) { expect now.is_legal(made) }
}

test "every level sees a win in one" {
  now = set_out([2, 6, 16, 75, 76], [8, 24, 48, 65, 69])
  expect choose_move(now, each(Level.all), 1) == move(16, 4)
  expect choose_move(now.after(move(16, 4)), :scholar, 1) is none
}

test "the scholar gets out of the way of a threat" {
  now = set_out([24, 62, 63, 65, 69], [6, 16, 74, 75, 76])
  chosen = choose_move(now, :scholar, each(0..10)) else panic("there are moves")
  expect find_threats(now.after(chosen)).is_empty()
}

// Coral is a piece up. 65 → 5 would take another, and leave Azure's piece on 2 with no way out.
test "every level sees a capture that traps" {
  now = after_moves(set_out([48, 74, 50, 42, 81], [36, 58, 66, 30, 65]), [
    (81, 1), (66, 6), (74, 2), (30, 31), (50, 49), (36, 4), (1, 8), (31, 30), (2, 10), (4, 2),
    (49, 50), (2, 12), (10, 2), (6, 1), (50, 10), (1, 4), (42, 20),
  ])
  expect now.after(move(65, 5)).outcome() == :won_by_trap(:coral)
  chosen = choose_move(now, each(Level.all), 1) else panic("there are moves")
  expect now.after(chosen).outcome() == :won_by_trap(:coral)
}

test "the scholar and the professor spring a trap" {
  now = first_game_after(near_trap + [(76, 77)])
  expect choose_move(now, each(Level.scholar, Level.professor), each(0..3)) == move(56, 74)
}

test "each level beats the one below it, even moving second" {
  set_time_limit(120s)
  expect play_match(:pupil, :scholar, 1) == :won(:coral)
  expect play_match(:scholar, :professor, 1) == :won(:coral)
}
