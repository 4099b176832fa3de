import ./factors { is_prime, recipes }

test "in every tree, branches multiply to their parent and end in primes" {
  for target in 1..=81 {
    for nodes in recipes(target).map(factors => lay_out(target, factors)) {
      for node in nodes {
        var product = 1
        for child in nodes[1..].filter(it => it.parent == node.at) { product *= child.number }
        expect product == if is_prime(node.number) { 1 } else { node.number }
      }
    }
  }
}

test "every tree fits its frame, with no two numbers touching" {
  for target in 1..=81 {
    for nodes in recipes(target).map(factors => lay_out(target, factors)) {
      for i, node in nodes {
        radius = if node.tier == :prime { 10 } else { 18 }
        expect radius <= node.at.x <= tree_width - radius
        expect nodes[..i].all(it => it.tier != node.tier or node.at.x - it.at.x > 2 * radius)
      }
    }
  }
}
