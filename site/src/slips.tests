import ./model { plain_labels }
import ./samples {
  first_game_after, first_start, move, near_trap, quick_win, random_position, slow_win,
}
import ./spiral { Square }

fn best_after(moves: [(Square, Square)]) -> Text {
  best_moves(first_game_after(moves)).map(it => "{it.from}→{it.to}").join(" ")
}

test "the best moves are all those with the best grade available" {
  expect best_after(quick_win[..1]) == "60→33 60→34 60→59 60→61"
  expect best_after(quick_win[..5]) == "16→4"
  expect best_after(quick_win[..7]) == "32→4 64→4"
  expect best_after(slow_win[..6]) == "6→4 10→2 10→4"
  expect best_after(slow_win[..10]) == "2→4 6→4"
  expect best_after(near_trap) == "43→3"
  expect best_after(quick_win) == ""
}

test "no move is a slip where all of them give, or all lose" {
  now = first_game_after(if each(true, false) { quick_win[..3] } else { slow_win[..9] })
  expect best_moves(now).size == now.moves().size
  expect now.moves().all(it => fault_of(now, it) is none)
}

test "a slip has the first label that fits" {
  expect fault_of(first_game_after(slow_win[..10]), move(75, 74)) == :missed_win
  expect fault_of(first_game_after(quick_win[..7]), move(57, 58)) == :allowed_win
  expect fault_of(first_game_after(quick_win[..1]), move(58, 57)) == :gave_piece
  expect fault_of(first_game_after(slow_win[..6]), move(74, 75)) == :missed_capture
}

test "a move that loses or gives is refuted, by a capture if there is one" {
  expect refutation(first_game_after(quick_win[..1]), move(16, 15)) == move(76, 10)
  expect refutation(first_start, move(74, 73)) == move(32, 6)
  expect refutation(first_game_after(near_trap), move(76, 77)) == move(56, 74)
  expect refutation(first_game_after(slow_win[..6]), move(74, 75)) is none
}

test "every move's label, and the best moves, agree with the plain rules" {
  set_time_limit(120s)
  now = random_position(each(0..4))
  labels = plain_labels(now)
  expect best_moves(now) == labels.filter(it => it.1 is none).map(it => it.0)
  for (made, label) in labels { expect fault_of(now, made)?.label == label }
}
