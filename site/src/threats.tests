import ./model
import ./samples { after_moves, move, random_position, set_out }

test "each product is a threat of its own, with every move that completes it" {
  now = set_out([2, 6, 16, 14, 76], [24, 48, 63, 65, 69])
  expect find_threats(now) == [
    Threat { target: 24, factors: [2, 12], moves: [move(14, 12)] },
    Threat { target: 24, factors: [4, 6], moves: [move(2, 4), move(16, 4), move(14, 4)] },
    Threat { target: 48, factors: [3, 16], moves: [move(2, 3), move(14, 3)] },
    Threat { target: 48, factors: [6, 8], moves: [move(2, 8)] },
    Threat { target: 48, factors: [2, 4, 6], moves: [move(16, 4), move(14, 4)] },
  ]
  expect targets_of(find_threats(now)) == [24, 48]
}

test "a piece can't count both where it was and where it lands" {
  expect find_threats(set_out([6, 72, 75, 77, 80], [24, 62, 63, 65, 69])).is_empty()
}

test "there's no threat when another piece has to leave its shelter" {
  start = set_out([6, 16, 73, 75, 77], [24, 62, 63, 65, 69])
  expect targets_of(find_threats(start)) == [24]
  expect find_threats(after_moves(start, [(77, 78), (69, 70), (78, 77), (70, 69)])).is_empty()
}

test "the threats are just the captures that trying every move finds" (seed: u32) {
  now = random_position(seed)
  listed = find_threats(now).flat_map(
    threat => threat.moves.map(it => (threat.target, copy threat.factors, it.from, it.to))
  )
  expect listed.sorted() == model.plain_captures(now).sorted()
}
