import ./model { groups_making, plain_moves, squares, squares_after }
import ./samples { move, random_position, set_out }

// The pieces that the side to move could take, found by trying every move.
fn plain_targets(now: Position) -> List<Square> {
  armies = plain_moves(now).map(made => squares_after(now, made))
  squares(now.enemy)
    .filter(target => armies.any(army => not groups_making(target, army).is_empty()))
    .sorted()
}

test "stepping onto 6 forks 12 and 24, since the piece on 16 can slide to 2 or 4" {
  forks = find_forks(set_out([20, 16, 74, 75, 76], [24, 12, 63, 65, 69]))
  fork = forks.first_where(it => it.move == move(20, 6)) else panic("the fork is missing")
  expect fork.threats.map(it => (it.target, copy it.factors)) == [(24, [4, 6]), (12, [2, 6])]
}

test "a threat that was there already doesn't make a fork" {
  forks = find_forks(set_out([6, 16, 74, 75, 76], [24, 12, 63, 65, 69]))
  expect not forks.any(it => it.move == move(76, 77))
}

test "forks and their prospects agree with trying every move" {
  set_time_limit(120s)
  var seen = Set<Prospect>()
  for seed in 0..60 {
    now = random_position(seed)
    (forks, already) = (find_forks(now), plain_targets(now))
    for made in plain_moves(now) {
      next = now.after(made)
      targets = plain_targets(next.passed()).filter(it => not already.has(it))
      found = forks.filter(it => it.move == made).map(it => (it.targets(), it.prospect))
      if targets.size < 2 or plain_moves(next).is_empty() {
        expect found.is_empty()
        continue
      }

      expect found == [(targets, plain_prospect(next))]
      seen.add(found[0].1)
    }
  }

  expect seen.size == 3
}

fn plain_prospect(forked: Position) -> Prospect {
  outcomes = plain_moves(forked).map(reply => forked.after(reply))
  if outcomes.any(it => it.own.size < forked.enemy.size) { return :risky }
  if outcomes.size > 0 and outcomes.all(it => plain_targets(it).size > 0) {
    :forcing
  } else {
    :parried
  }
}
