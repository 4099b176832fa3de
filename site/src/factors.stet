// The arithmetic of a capture.
import ./spiral { Square, last_square }

// The squares that attackers stand on to take a target, smallest first.
pub type Recipe = List<Square>

pub spec fn product(numbers: [Square]) -> Int {
  claim result >= 1

  first = numbers.first() else return 1
  first * product(numbers[1..])
}

// There are two or more factors, and they multiply to exactly the target. Since they rise, none is
// used twice. A piece on 1 adds nothing to a product, so it's never counted as an attacker.
pub spec fn is_recipe(factors: [Square], target: Int) -> Bool {
  factors.size >= 2
    and factors[0] > 1
    and every i in 1..factors.size { factors[i - 1] < factors[i] }
    and product(factors) == target
}

pub fn is_prime(number: Square) -> Bool {
  claim result == (number > 1 and every divisor in 2..number { number % divisor != 0 })

  for divisor in 2..number {
    if number % divisor == 0 { return false }
  }

  number > 1
}

const recipe_book = List.filled_by(last_square, index => find_recipes(index + 1))

// Every way to take a piece that stands on the target.
pub fn recipes(target: Square) -> [Recipe] {
  claim every recipe in result { is_recipe(recipe, target) }
  claim every factors: Recipe {
    if is_recipe(factors, target) { result.has(factors) }
  }

  claim if is_prime(target) { result.is_empty() }

  prove every factors: Recipe {
    if is_recipe(factors, target) { recipe_book[target - 1].has(factors) }
  } by {
    is_in_book(factors, target)
  }

  recipe_book[target - 1]
}

// No product can reach a shelter. The primes are shelters, and so are 1, 4, 9, 25 and 49, since 7 ×
// 7 would need two pieces on one square.
pub fn is_shelter(square: Square) -> Bool {
  claim result == (is_prime(square) or square is 1 | 4 | 9 | 25 | 49)

  recipes(square).is_empty()
}

// Four different factors make at least 2 × 3 × 4 × 5 = 120, which is off the board.
fn find_recipes(target: Square) -> List<Recipe> {
  var pairs = List<Recipe>(), triples = List<Recipe>()
  for a in 2..target {
    for b in a + 1..=target / a {
      c = target / (a * b)
      if a * b == target { pairs.push([a, b]) }
      if c > b and a * b * c == target { triples.push([a, b, c]) }
    }
  }

  pairs + triples
}

// The book is complete. A fourth factor would overshoot, and the pairs and triples are few enough
// for the prover to go through them all.
proof fn is_in_book(factors: Recipe, target: Square) {
  claim if is_recipe(factors, target) { recipe_book[target - 1].has(factors) }

  if not is_recipe(factors, target) { return }
  (a, b) = (factors[0], factors[1])
  prove product(factors[1..]) == b * product(factors[2..])
  if factors.size == 2 {
    prove factors == [a, b] and a * b == target
    proof book_has_every_pair()
    return
  }

  c = factors[2]
  prove product(factors[2..]) == c * product(factors[3..])
  prove if factors.size > 3 { product(factors[3..]) >= 5 }
  prove factors == [a, b, c] and a * b * c == target
  proof book_has_every_triple()
}

proof fn book_has_every_pair() {
  claim every a in 2..=last_square {
    every b in a + 1..=last_square { a * b > last_square or recipe_book[a * b - 1].has([a, b]) }
  }
}

proof fn book_has_every_triple() {
  claim every a in 2..=last_square {
    every b in a + 1..=last_square {
      every c in b + 1..=last_square {
        a * b * c > last_square or recipe_book[a * b * c - 1].has([a, b, c])
      }
    }
  }
}
