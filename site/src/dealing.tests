import ./model { squares }

test "a deal has five pieces a side in the open, and no first move takes any" (seed: u32) {
  start = deal(seed).start
  for now in [start, start.passed()] {
    expect now.own.size == 5 and now.own.all(piece => piece.rested == 0)
    expect now.outcome() is none
    for made in model.plain_moves(now) {
      attackers = model.squares_after(now, made)
      expect now.enemy.all(piece => model.groups_making(piece.square, attackers).is_empty())
    }
  }
}

test "a deal's armies are about as easy to take, and either side's first move can be answered" {
  start = deal(each(0..20), each(Side.all)).start
  expect (exposure(squares(start.own)) - exposure(squares(start.enemy))).abs() <= 1
  expect not model.can_make_capture_certain(start)
    and not model.can_make_capture_certain(start.passed())
}

test "a deal has Azure in the south and Coral in the north, whoever opens" (
  seed: u32,
  opener: Side,
) {
  start = deal(seed, opener).start
  expect start.turn == opener
  expect start.army(:azure).all(piece => point_of(piece.square).y > 0)
  expect start.army(:coral).all(piece => point_of(piece.square).y < 0)
}

// There, 26 → 2 forces the capture of 14 or 34.
test "Azure isn't dealt 22, 26, 42, 46 and 81" {
  expect squares(deal(each(0..100)).start.own).sorted() != [22, 26, 42, 46, 81]
}

test "deals differ, and there are at least 300" {
  set_time_limit(120s)
  armies = List.filled_by(1500, seed => squares(deal(seed).start.own).sorted())
  expect Set.of(armies[..20]).size >= 15
  expect Set.of(armies).size >= 300
}

test "a deal's pieces stay where they are when the other side is given the first move" (
  seed: u32,
  opener: Side,
) {
  dealt = deal(seed, opener)
  turned = with_opener(dealt, opener.other(), 0)
  expect turned.now == dealt.now.passed() and with_opener(turned, opener, 0) == dealt
}
