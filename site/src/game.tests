import ./samples { move }

test "a game can't begin with a capture open to either side" {
  (attackers, victims): (List<Square>, List<Square>) = ([6, 16, 74, 75, 76], [24, 62, 63, 65, 69])
  opener = each(Side.all)
  expect Game.begin(attackers, victims, opener) is none
  expect Game.begin(victims, attackers, opener) is none
}

test "a game records each turn with what it took, and ignores an illegal move" {
  var game = Game.begin([20, 16, 74, 75, 76], [24, 62, 63, 65, 69]) else panic("it's calm")
  expect game.play(move(20, 6)) and game.play(move(69, 70))
  expect not game.play(move(16, 3))
  expect game.play(move(16, 4))
  expect game.turns.map(turn => turn.side) == [:azure, :coral, :azure]
  expect game.turns.flat_map(turn => copy turn.captures)
    == [Capture { target: 24, factors: [4, 6] }]
}
