fn squares_where(is_wanted: fn(Square) -> Bool) -> List<Square> {
  var found = List<Square>()
  for square in 1..=last_square {
    if is_wanted(square) { found.push(square) }
  }

  found
}

test "the board has 22 primes" {
  expect squares_where(is_prime)
    == [2, 3, 5, 7, 11, 13, 17, 19, 23, 29, 31, 37, 41, 43, 47, 53, 59, 61, 67, 71, 73, 79]
}

test "each recipe is listed once, with the pairs first" {
  expect recipes(6) == [[2, 3]]
  expect recipes(60)
    == [[2, 30], [3, 20], [4, 15], [5, 12], [6, 10], [2, 3, 10], [2, 5, 6], [3, 4, 5]]
}

test "no factor is used twice" {
  expect recipes(36) == [[2, 18], [3, 12], [4, 9], [2, 3, 6]]
  expect recipes(81) == [[3, 27]]
  expect recipes(49).is_empty()
}
