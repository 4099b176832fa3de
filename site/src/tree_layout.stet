// Lays out a factor tree: the target on top, the attackers below it, and their primes at the foot.
import ./spiral { Point, Square }

pub const tree_width = 170
pub const tree_height = 118

const attacker_room = 50
const prime_room = 22

pub table Tier | y: Int {
  target       | 19
  attacker     | 66
  prime        | 106
}

// The target is its own parent.
pub data Node { number: Int, tier: Tier, at: Point, parent: Point }

pub fn lay_out(target: Square, factors: [Square]) -> List<Node> {
  root = Point { x: tree_width / 2, y: Tier.target.y }
  var nodes: List<Node> = [Node { number: target, tier: :target, at: root, parent: root }]
  var left = root.x - factors.sum(room_for) / 2
  for factor in factors {
    at = Point { x: left + room_for(factor) / 2, y: Tier.attacker.y }
    nodes.push(Node { number: factor, tier: :attacker, at, parent: root })
    nodes.append(leaves_under(factor, at))
    left += room_for(factor)
  }

  nodes
}

fn room_for(factor: Square) -> Int { max(attacker_room, prime_room * prime_factors(factor).size) }

// An attacker that stands on a prime is already a leaf.
fn leaves_under(factor: Square, parent: Point) -> List<Node> {
  primes = prime_factors(factor)
  if primes.size < 2 { return [] }
  left = parent.x - prime_room * (primes.size - 1) / 2
  List.filled_by(primes.size, i => {
    at = Point { x: left + prime_room * i, y: Tier.prime.y }
    Node { number: primes[i], tier: :prime, at, parent }
  })
}

fn prime_factors(number: Square) -> List<Int> {
  var primes = List<Int>(), rest = Int(number)
  for divisor in 2..=number {
    while rest % divisor == 0 {
      primes.push(divisor)
      rest /= divisor
    }
  }

  primes
}
