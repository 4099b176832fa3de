import ./model { plain_moves }

fn defended(start: Game, attempt: Move) -> Game {
  var game = copy start
  _ = game.play(attempt)
  if best_defense(game.now) is some(reply) { _ = game.play(reply) }
  game
}

test "the defense foils every move but one, and that leaves a capture whatever the reply" {
  start = compose(each(1..31))
  answers = plain_moves(start.now).filter(it => stage_of(defended(start, it)) != :foiled)
  expect answers.size == 1
  forked = start.now.after(answers[0])
  for reply in plain_moves(forked) {
    now = forked.after(reply)
    expect now.score(:coral) == 0 and plain_moves(now).any(it => now.after(it).score(:azure) > 0)
  }
}
