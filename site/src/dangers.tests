import ./model { plain_losses }
import ./samples { random_position }

test "each product that could take a piece has one tree, whose moves land together" (seed: u32) {
  now = random_position(seed)
  dangers = Dangers.of(now)
  listed = dangers.standing.map(it => copy it.threat) + dangers.opened.map(it => copy it.threat)
  var expected = plain_losses(now).map(loss => copy loss.factors).sorted()
  expected.dedup()
  expect listed.map(threat => copy threat.factors).sorted() == expected
  expect listed.all(threat => threat.moves.all(move => move.to == threat.landing()))
  for standing in dangers.standing {
    further = standing.further else continue
    expect further.moves.all(move => move.to == standing.threat.landing())
  }

  expect dangers.is_capture_certain == model.every_move_allows_capture(now)
}
